# Reviews

## 2027-01-09, at 5b35342

I found no wrong answer, and two kinds of input that take minutes where seconds would do.

### What I tried
All of it was from a separate program that imports the package, built with `stet build`.

- 5,000 random arrangements against a model of my own, each on 529 inputs. They had reused and empty
  tables, copies, odd text, and ranges and subnets at both ends of what's allowed. Outputs, origins
  and their order, hits, misses and the number of rows all agreed. Each fitted a limit of just its
  rows, and was refused at one less.
- The README's three examples, which print as shown. Malformed subnets, text that needs quotes,
  counts at the edge of 64 bits, 63 and 64 doubling stages, and each failure of `source_misses`.
- About 70 large shapes for time and memory: routing tables, firewalls, country lists, allow and
  block lists, broadcasts, and a chain of a million tables. All but the kinds below took 10 seconds
  or less.

### Bugs
README.md says that large tables finish in seconds, apart from those under Cost, and Cost describes
neither of these. The answers have the right number of rows. Both use
`fn names(prefix: Str, n: Int) -> List<Text> { List.filled_by(n, i => "{prefix}{i}") }`, and
`max_rows: 1_000_000`.

**1. A long allow list, composed with a large table on another field, can take over a minute.**

```stet
users = names("u", 100_000)
routes = rule_table("routes", names("p", 50_000).map(p => one_of("path", [p]).assign([("out", p)])))
staff = rule_table("staff", [one_of("user", users).pass()])
access = rule_table("access", [one_of("user", ["u0"]).drop(), one_of("user", users).pass()])
banned = rule_table("banned", [one_of("user", names("v", 100_000)).drop(), anything().pass()])
```

| Flattening | Flat rows | Took | With as many rows, this took 0.1 s or less |
|-|-|-|-|
| `access.then(routes)` | 50,002 | 54 s | The same, but dropping `u1` in place of `u0` |
| `staff.then(routes).then(staff)` | 50,001 | 82 s | `staff.then(staff).then(routes)` |
| `staff.then(routes).then(banned)` | 50,001 | 43 s | `staff.then(banned).then(routes)` |

Each should take about as long as its twin. Which user is suspended shouldn't make flattening 800
times slower, and nor should checking a list after routing. Cost's "long list" is about a later
table that narrows the list, and the memory for a copy in each row. Here no later table narrows it,
memory stays low, and `banned` is written as Cost advises. Time grows with the list times the
routes. The three lines may have different causes.

**2. One row with many copies, followed by an ordinary filter, takes minutes.**

```stet
all = rule_table("all", [anything().fan_out(names("s", 2_000).map(s => Record.of([("to", s)])))])
spam = rule_table("spam", names("x", 1_000).map(x => one_of("from", [x]).drop()) + [anything().pass()])
```

`all.then(spam)` took 163 s for 1,001 flat rows, which list 2,000 copies between them. It took 7 s
with 500 copies, and 27 s with 1,000. It should take a few seconds at most: running every flat row's
example through the original tables is 2 million lookups, and `spam.then(all)`, which has the same
outputs, took under 1 ms. Cost's "Many copies" is about a chain that multiplies the copies that rows
list, and nothing is multiplied here.

It's the same if each subscriber mutes one of 20 topics, by a row `to in [N] and topic in [T] =>
drop`, and a last row passes the rest. That's 21 flat rows, which took 30 s for 10,000 subscribers.
I stopped it after 190 s for 20,000.

### For the owner to decide
README.md or NOTES.md names each of these gaps, and each could hurt a user.

- **Counting misses can stop a `flatten` that used to work,** even if nobody asks for misses. I had
  two regions, each with a table that admits it and then the same 7,000 one-row fallbacks, in
  different orders. Under a memory limit of 1 GB, that gave its 14,002 rows before the misses ticket
  (20a29dd), and now runs out of memory. With 5,000 fallbacks, memory went from 20 MB to 685 MB, and
  asking for misses took 140 times as long as hits (59 ms). Cost mentions this shape, but the ticket
  asked for the same answers and failures as before, and for about the same time as hits.
- **`max_rows` doesn't protect memory.** Twenty stages that each make two different copies fit
  `max_rows: 1`, and took 5 GB.
- **Deep nesting ends the program,** and isn't a `FlattenError`. That took 100,000 levels of `then`
  and `or_else` in turn. 20,000 worked.
- **Another spelling gets past a drop.** With rows that drop `10.9.0.0/16` and ports 0-1023, and
  then pass the rest, `10.9.0.01`, `::ffff:10.9.0.1` and port `022` all pass. Your system has to
  make its values plain first.
- **`unmatched: 0` hides misses without warning,** if some inputs did match no flat row. That's the
  open question in NOTES.md.
- **`none_of` rows cost more than Cost suggests.** 5,000 rows of `u in [N]`, followed by a table of
  5,000 rows of `u not in [N]`, took 83 s, and 2,000 of each took 5 s.
- **So do two tables of long lists on one field.** Dealing 500,000 subnets at random into 200 rows,
  once for each of two tables in sequence, took 27 s for 40,001 flat rows.
