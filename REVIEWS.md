# Reviews

## 2027-01-09, at 5b35342

I found no wrong answer, and two kinds of input that take minutes where seconds would do.

### What I tried
All of it was from a separate program that imports the package, built with `stet build`.

- 5,000 random arrangements against a model of my own, each on 529 inputs. They had reused and empty
  tables, copies, odd text, and ranges and subnets at both ends of what's allowed. Outputs, origins
  and their order, hits, misses and the number of rows all agreed. Each fitted a limit of just its
  rows, and was refused at one less.
- The README's three examples, which print as shown. Malformed subnets, text that needs quotes,
  counts at the edge of 64 bits, 63 and 64 doubling stages, and each failure of `source_misses`.
- About 70 large shapes for time and memory: routing tables, firewalls, country lists, allow and
  block lists, broadcasts, and a chain of a million tables. All but the kinds below took 10 seconds
  or less.

### Bugs
README.md says that large tables finish in seconds, apart from those under Cost, and Cost describes
neither of these. The answers have the right number of rows. Both use
`fn names(prefix: Str, n: Int) -> List<Text> { List.filled_by(n, i => "{prefix}{i}") }`, and
`max_rows: 1_000_000`.

**1. A long allow list, composed with a large table on another field, can take over a minute.**

```stet
users = names("u", 100_000)
routes = rule_table("routes", names("p", 50_000).map(p => one_of("path", [p]).assign([("out", p)])))
staff = rule_table("staff", [one_of("user", users).pass()])
access = rule_table("access", [one_of("user", ["u0"]).drop(), one_of("user", users).pass()])
banned = rule_table("banned", [one_of("user", names("v", 100_000)).drop(), anything().pass()])
```

| Flattening | Flat rows | Took | With as many rows, this took 0.1 s or less |
|-|-|-|-|
| `access.then(routes)` | 50,002 | 54 s | The same, but dropping `u1` in place of `u0` |
| `staff.then(routes).then(staff)` | 50,001 | 82 s | `staff.then(staff).then(routes)` |
| `staff.then(routes).then(banned)` | 50,001 | 43 s | `staff.then(banned).then(routes)` |

Each should take about as long as its twin. Which user is suspended shouldn't make flattening 800
times slower, and nor should checking a list after routing. Cost's "long list" is about a later
table that narrows the list, and the memory for a copy in each row. Here no later table narrows it,
memory stays low, and `banned` is written as Cost advises. Time grows with the list times the
routes. The three lines may have different causes.

**2. One row with many copies, followed by an ordinary filter, takes minutes.**

```stet
all = rule_table("all", [anything().fan_out(names("s", 2_000).map(s => Record.of([("to", s)])))])
spam = rule_table("spam", names("x", 1_000).map(x => one_of("from", [x]).drop()) + [anything().pass()])
```

`all.then(spam)` took 163 s for 1,001 flat rows, which list 2,000 copies between them. It took 7 s
with 500 copies, and 27 s with 1,000. It should take a few seconds at most: running every flat row's
example through the original tables is 2 million lookups, and `spam.then(all)`, which has the same
outputs, took under 1 ms. Cost's "Many copies" is about a chain that multiplies the copies that rows
list, and nothing is multiplied here.

It's the same if each subscriber mutes one of 20 topics, by a row `to in [N] and topic in [T] =>
drop`, and a last row passes the rest. That's 21 flat rows, which took 30 s for 10,000 subscribers.
I stopped it after 190 s for 20,000.

### For the owner to decide
README.md or NOTES.md names each of these gaps, and each could hurt a user.

- **Counting misses can stop a `flatten` that used to work,** even if nobody asks for misses. I had
  two regions, each with a table that admits it and then the same 7,000 one-row fallbacks, in
  different orders. Under a memory limit of 1 GB, that gave its 14,002 rows before the misses ticket
  (20a29dd), and now runs out of memory. With 5,000 fallbacks, memory went from 20 MB to 685 MB, and
  asking for misses took 140 times as long as hits (59 ms). Cost mentions this shape, but the ticket
  asked for the same answers and failures as before, and for about the same time as hits.
- **`max_rows` doesn't protect memory.** Twenty stages that each make two different copies fit
  `max_rows: 1`, and took 5 GB.
- **Deep nesting ends the program,** and isn't a `FlattenError`. That took 100,000 levels of `then`
  and `or_else` in turn. 20,000 worked.
- **Another spelling gets past a drop.** With rows that drop `10.9.0.0/16` and ports 0-1023, and
  then pass the rest, `10.9.0.01`, `::ffff:10.9.0.1` and port `022` all pass. Your system has to
  make its values plain first.
- **`unmatched: 0` hides misses without warning,** if some inputs did match no flat row. That's the
  open question in NOTES.md.
- **`none_of` rows cost more than Cost suggests.** 5,000 rows of `u in [N]`, followed by a table of
  5,000 rows of `u not in [N]`, took 83 s, and 2,000 of each took 5 s.
- **So do two tables of long lists on one field.** Dealing 500,000 subnets at random into 200 rows,
  once for each of two tables in sequence, took 27 s for 40,001 flat rows.

## 2027-01-09, a second review, at 1b9fb18

I found no wrong answer either, and four more kinds of input that take a minute or more where
seconds would do. The code hasn't changed since the review above, so its two bugs are still open.

### What I tried
I used separate programs that import the package, and kept to what that review doesn't list.

- Handing the table to another system. A Python program parsed the printed rows and ran them, for
  17,500 random arrangements with 150 inputs each. Tables had up to 300 rows, lists of over 32
  values, ranges or subnets, and up to 45 fields. Outputs, examples, origins and their order, hits
  and misses all agreed with its own run of the originals. Ranges and subnets were always the fewest.
- Using a flat table as a source, in 2,700 of those. There I compared just outputs and examples.
- Tasks. Forty flattened one arrangement on several cores, and all got the same answer. CPU and
  memory limits stopped runaway work promptly, and 20,000 levels of nesting worked inside a task.
- The demo, and `stet release` of the package, which passes.
- About 40 large shapes, timing lookups in the flat table as well as flattening.

### Bugs
README.md says that large tables finish in seconds, apart from those under Cost, and Cost doesn't
account for these. Each has the right number of rows, and should take about as long as the twin
that's given with it. They use `names` from above, `max_rows: 1_000_000`, and this:

```stet
fn paths(n: Int) -> List<Row> { names("p", n).map(p => one_of("path", [p]).assign([("out", p)])) }
```

**1. Blocking users, with a row for each, and then routing takes nearly two minutes.**

```stet
users = names("u", 10_000)
routes = rule_table("routes", paths(20_000))
tagging = rule_table("tagging", users.map(u => one_of("user", [u]).assign([("tier", "blocked")]))
  + [anything().assign([("tier", "ok")])])
stop = one_of("tier", ["blocked"]).drop()
banned = rule_table("banned", users.map(u => one_of("user", [u]).drop()) + [anything().pass()])
```

| Flattening | Flat rows | Took | With the same outputs, this took under 0.1 s |
|-|-|-|-|
| `tagging.then(rule_table("routing", [stop] + paths(20_000)))` | 30,001 | 105 s | `tagging.then(rule_table("stop", [stop]).or_else(routes))` |
| `banned.then(routes).then(banned)` | 30,001 | 108 s | `banned.then(banned).then(routes)` |

The first line is the spec's own use: one team tags, and another's table starts with a row for that
tag. Time grows with the users times the routes, though the flat table only has their sum. Subnets
in place of users and paths are slow too: 5,000 of each took 33 s. Unlike the earlier review's first
bug, no row has a long list. The two lines may have different causes.

**2. One table whose rows share a long list takes a minute, with nothing to compose.**

```stet
staff = one_of("user", names("u", 100_000))
one = rule_table("one", names("p", 50_000).map(p => staff.one_of("path", [p]).pass()))
two = rule_table("staff", [staff.pass()]).then(rule_table("routes", paths(50_000)))
```

`one` took 53 s for its 50,000 rows, while `two` makes the same conditions in 0.1 s. The package
can't quickly take back its own answer, either: `rule_table("again", flatten(two,
1_000_000).table.rows)` took 63 s to flatten. Each row has a path of its own, so these aren't Cost's
rows that the index can't tell apart, and nothing narrows the list.

**3. Rows that test different choices of optional fields take minutes, even if none overlap.**

```stet
customers = rule_table("customers", List.filled_by(100_000, i => {
  var own = one_of("user", ["u{i}"])
  for f in 0..14 { if (i >> f) % 2 == 1 { own = own.one_of("f{f}", ["yes"]) } }
  own.pass()
}))
```

This took 149 s to flatten, and then 149 s more for a `first_match` of each of its 100,000 examples.
Without the `if`, so that every row tests all 14 fields, those took 1.6 s and 0.3 s. With 12 optional
fields it took 32 s to flatten, and with 8 it took 2. Cost's 14 flags look like this, but are put
down to `none_of`. Here there's only `one_of`, and `user` alone tells every row apart.

**4. Giving each of 500 tenants a 33rd row makes flattening 20 times slower.**

```stet
var all = rule_table("none", [])
for t in names("t", 500) {
  own = one_of("tenant", [t])
  all = all.beside(rule_table(t, names("p", 33).map(p => own.one_of("path", [p]).pass())))
}
```

This took 84 s for 16,500 flat rows. With 32 rows each, it took 4 s for 16,000. Cost says that time
grows with flat rows times tables, which would add 3% for that row, and make 500 tenants four times
as slow as 250. They were nine times as slow. A chain of `then`, whose tables end in a row that
passes the rest, has a step at the same size: from 14 s to over 40, when I stopped it.

### For the owner to decide
These add to the list above.

- **Lookups in a flat table can be slow, though flattening was quick.** 1,000 teams of 33 users,
  then 100 routes, flatten in 0.2 s. A `first_match` for each of the 101,000 examples then took 18 s,
  against 0.2 s for teams of 32. Cost names the index's limit, but doesn't say that it slows lookups.
- **Each use of a table costs time for all its rows,** however few are reached. 5,000 fallbacks that
  each pick one route from the same table of 100,000 took 37 s. With that table named once, after
  them all, they took 3 s. Cost's "Many tables" only goes by flat rows, and there are 5,000 in both.
