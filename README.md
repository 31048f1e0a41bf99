# ruletables

This package turns several rule tables into one. Use it when separate teams write tables for
tagging, rewriting and routing, and the system that runs them takes only one.

A table is a list of rows, and an input *hits* the first row that matches it. You say how your
tables are arranged: in sequence, side by side or as fallbacks. `flatten` then makes one *flat
table*, which gives every input the same outputs as they would. When your system has counted the
hits on the flat table's rows, `source_hits` translates those into counts for the original rows.

## A first example
Add the package to a Stet program with `stet add PATH local/ruletables`, where PATH is this folder.
This program tags each user with a tier, routes by that tier, and falls back on a slow queue.

```stet
import local/ruletables { Record, anything, flatten, one_of, rule_table }

fn main() {
  tagging = rule_table("tagging", [
    one_of("user", ["eve"]).drop(),
    one_of("user", ["ann", "bo"]).assign([("tier", "gold")]),
    anything().assign([("tier", "free")]),
  ])
  routing = rule_table("routing", [one_of("tier", ["gold"]).assign([("queue", "fast")])])
  slow = rule_table("slow", [anything().assign([("queue", "slow")])])

  flat = flatten(tagging.then(routing.or_else(slow)), max_rows: 100)
  for row in flat.table.rows { Console.print("{row}") }

  Console.print("{flat.table.run(Record.of([("user", "bo")])).keys()}")

  // Your system counted these hits on the three flat rows.
  for name, counts in flat.source_hits([1, 20, 300]) { Console.print("{name}: {counts}") }
}
```
```text
user in [eve] => drop
user in [ann, bo] => {queue=fast, tier=gold}
anything => {queue=slow, tier=free}
[{queue=fast, tier=gold, user=bo}]
tagging: [1, 20, 300]
routing: [20]
slow: [300]
```

The first three lines are the flat table, and the next is what it yields for one input. The rest are
the translated hits, with a count for each row of each original table.

demo/main.stet goes further. Build it with `stet build demo/main.stet -o tmp/demo`.

## Tables
A `Record` has named fields with text values. A row is a condition and what it yields. The first row
that matches an input decides, and if none does, the table yields nothing.

| Call | Meaning |
|-|-|
| `anything()` | Matches every record. |
| `one_of(field, values, ranges, subnets)` | The field has one of the values, or is in one of the ranges or subnets. Any of the three lists may be left out. |
| `none_of(field, values, ranges, subnets)` | The field is in none of them, or is absent. |
| `condition.one_of(…)`, `condition.none_of(…)` | Adds another test. All have to pass. |
| `condition.drop()` | A row that yields nothing. |
| `condition.pass()` | A row that yields the input. |
| `condition.assign([(field, value)])` | A row that yields the input with some fields assigned. |
| `condition.fan_out(records)` | A row that yields a copy for each record, with its fields assigned. |
| `rule_table(name, rows)` | An arrangement of one table. It may be used more than once. |

When a row or a record is printed, text that could be misread is put in quotes:
`city in ["", "Paris, TX", Rome]`.

## Ranges and subnets
Here's a small gateway.

```stet
import local/ruletables { Range, Record, Subnet, anything, flatten, one_of, rule_table }

fn main() {
  acl = rule_table("acl", [
    one_of("src", subnets: [Subnet("10.9.0.0/16")]).drop(),
    one_of("port", ["22"], ranges: [Range(8000, 8999)]).pass(),
  ])
  nat = rule_table("nat", [
    one_of("dst", ["203.0.113.7"]).assign([("dst", "10.1.2.3")]),
    anything().pass(),
  ])
  routes = rule_table("routes", [
    one_of("dst", subnets: [Subnet("10.1.0.0/16")]).assign([("out", "a")]),
    anything().assign([("out", "up")]),
  ])

  flat = flatten(acl.then(nat).then(routes), max_rows: 100)
  for row in flat.table.rows { Console.print("{row}") }

  packet = Record.of([("src", "10.8.0.1"), ("dst", "203.0.113.7"), ("port", "8080")])
  Console.print("{flat.table.run(packet).keys()}")

  ports = flat.table.rows[1].condition.tests["port"].listing()
  for range in ports.ranges() { Console.print("ports {range.first} to {range.last}") }

  _ = Subnet("10.0.0.1/8") catch problem { Console.print("{problem}") }
}
```
```text
src in [10.9.0.0/16] => drop
dst in [203.0.113.7] and port in [22, 8000-8999] => {dst=10.1.2.3, out=a}
dst in [10.1.0.0/16] and port in [22, 8000-8999] => {out=a}
port in [22, 8000-8999] => {out=up}
[{dst=10.1.2.3, out=a, port=8080, src=10.8.0.1}]
ports 8000 to 8999
the subnet "10.0.0.1/8" has bits set beyond its length
```

| Call | What it holds | Fails with a `ListError` |
|-|-|-|
| `Range(first, last)` | The numbers from `first` to `last`, including both, in plain decimal: no sign, space or leading zero. Each end is a u64. | `:backward_range(first, last)` |
| `Subnet("10.16.0.0/12")` | Its IPv4 addresses, written as four plain decimal numbers with dots between. The length is from 0 to 32. | `:malformed_subnet(text)`, `:bits_beyond_length(text)` |

Any other value, or an absent field, is in no range or subnet, and so passes `none_of`. An exact
value stays exact text, even if it looks like a range or a subnet, and a test then prints it in
quotes: `q in ["1-5"]`. The first matching row still decides, so a longer subnet doesn't beat an
earlier row. **IPv6 and prefixes of text aren't supported.**

A condition has at most one test for a field, which is `:one_of(listing)` or `:none_of(listing)`.
`test.listing()` gives the listing of either kind.

| Member | What it is |
|-|-|
| `listing.values` | The set of exact values. |
| `listing.ranges()` | The fewest ranges, in rising order. Each has `first` and `last`. |
| `listing.subnets()` | The fewest subnets, in rising order. Each has `address`, which is a u32, and `length`. |

## Arrangements
| Call | Outputs | Matches an input if |
|-|-|-|
| `a.then(b)` | What `b` yields for each output of `a` | `a` does |
| `a.beside(b)` | What `a` and `b` each yield for the input | either does |
| `a.or_else(b)` | What `a` yields if it matches, and otherwise what `b` does | either does |

A row that drops an input has matched it, so no fallback revives it. In `a.then(b).or_else(c)`, `c`
only gets what `a` doesn't match. To catch what `b` doesn't, write `a.then(b.or_else(c))`.

## The flat table
`flatten(arrangement, max_rows)` returns a `Flat`. It has one row for each way that some matched
input really goes through the tables. Two inputs go the same way if each of their copies hits the
same row, or none, in each table that it reaches. An input that a sequence matches and then loses
gets a row that drops it, so that its hit is still counted. An input that the arrangement doesn't
match gets no row. Rows are counted from 0.

| Member | What it is |
|-|-|
| `table.rows` | The rows, in order. Each has `condition.tests` and `copies`, to hand to your system. |
| `table.first_match(input)`, `table.run(input)` | The row that an input hits, and its set of outputs. |
| `origins[i]` | The source rows behind row i: each one's `table`, `row`, and the `times` that one input hits it. |
| `examples[i]` | An input that hits row i. |
| `sources[name]` | An original table. |
| `source_hits(hits)` | Turns a count for each flat row into a count for each row of each source table. |
| `source_misses(hits, unmatched)` | Turns those counts, and the number of inputs that matched no flat row, into each source table's misses. |

A row may list two copies that come out equal for some inputs, as when one assigns a value that the
input already has. They are one output, but each counts as a hit. A table that's used in several
places has one set of counts, which adds up all its uses.

`flatten` fails, and returns no part of a table, with `:too_many_rows` if the finished table would
have more than `max_rows` rows, with `:name_reused` if two different tables have one name, and with
`:too_many_copies` if a count of one input's copies doesn't fit in 64 bits. Equal copies count, so
64 stages that each pass an input on twice are refused, however small the table. `source_hits` fails
with `:wrong_length`, or with `:too_many_hits` if a total doesn't fit in 64 bits.

## Misses
When traffic vanishes, ask which table had no row for it.

```stet
import local/ruletables { anything, flatten, one_of, rule_table }

fn main() {
  tagging = rule_table("tagging", [
    one_of("user", ["eve"]).drop(),
    one_of("user", ["ann", "bo"]).assign([("tier", "gold")]),
    one_of("user", ["cy"]).assign([("tier", "free")]),
  ])
  routing = rule_table("routing", [one_of("tier", ["gold"]).assign([("queue", "fast")])])

  flat = flatten(tagging.then(routing), max_rows: 100)
  for row in flat.table.rows { Console.print("{row}") }

  // Your system counted these hits on the three rows, and 7 inputs that matched none of them.
  for name, misses in flat.source_misses([1, 20, 300], unmatched: 7) {
    Console.print("{name} missed {misses}")
  }

  // If it only counts hits, a last fallback gives the unmatched inputs a row of their own.
  rest = rule_table("rest", [anything().drop()])
  complete = flatten(tagging.then(routing).or_else(rest), max_rows: 100)
  Console.print("{complete.source_misses([1, 20, 300, 7], unmatched: 0)}")
}
```
```text
user in [eve] => drop
user in [ann, bo] => {queue=fast, tier=gold}
user in [cy] => drop
tagging missed 7
routing missed 300
Map { "tagging": 7, "routing": 300, "rest": 0 }
```

A miss is an input, or a copy of one, that reaches a table and matches none of its rows, even if a
fallback then takes it or a table beside it matches. Equal copies each count. A row that drops an
input is a hit, and never a miss. Every source table gets one number, which adds up all its uses.

An input that matches no flat row is in none of the rows' counts, so you have to give `unmatched`
too. If you give 0 when there were some, their misses are left out.

`source_misses` fails with a `MissesError`, and returns no part of an answer. That's `:wrong_length`
if there isn't one count for each flat row, `:too_many_misses` if a table's misses don't fit in 64
bits, and `:none_can_be_unmatched` if `unmatched` isn't 0 though every input has a flat row.

## Cost
Most arrangements are quick, and take 1 to 5 seconds and 1 to 2.5 GB for each million flat rows.
That includes tables of 100,000 rows, long lists of users, and gateways with a row for every port or
subnet. The width of a range or a subnet costs nothing. A lookup in the flat table usually takes a
few microseconds, and asking for misses takes about as long as translating hits.

The row limit only bounds rows, and a table that's over it may take as long to refuse as to flatten.
So give tables from strangers a CPU and memory limit, as test/timing.stet does. Flattening takes
somewhat longer under such limits.

These kinds cost far more than their flat rows suggest. A list is long if it has over 32 values,
ranges and subnets.

| What's slow | For example | What to do instead |
|-|-|-|
| Rows overlap heavily. | 2,000 random rows on 20 fields take a minute. | Keep rows apart by some field, and give a value that many rows share a row of its own. |
| Two tables of nested ranges test the same fields. | 1,250 rows on two fields, applied twice, take over 15 s. | Write the ranges so that they don't overlap. |
| Rows differ only in `none_of` tests, or in long lists that over 32 rows share. | All 16,384 combinations of 14 flags take 30 s. | Tell rows apart by `one_of` a few values, such as `yes` or `no`. |
| Rows test many different choices of fields. | 20,000 rows with some of 14 optional fields take 30 s. | Have every row test the same fields. |
| A table of many long lists is followed by a large one on the same field. | 500,000 subnets in 200 rows of each take 20 s. | Have the first table assign a tag for the second to test. Or put first a table with a row for each subnet. |
| Many rows of one table have the same long list, as a flat table's may if you flatten it again. | 50,000 rows that share 100,000 users take a minute. | Test the list once, in an earlier table. |
| Many rows each narrow a long list. | 100,000 users, then 200 routes that each leave one out, take 1.1 GB. | If the rows leave out the same values, do that in a table of its own. |
| One table has both routes and many users, and a later one checks the users again. | 5,000 banned users and 10,000 routes take 20 s. | Put the routes in a table of their own. |
| An access list drops most ports by `one_of`, ahead of routes and a row for each port. | With 50 banned hosts and 2,000 routes, that takes 30 s. | Drop what's `none_of` the allowed ports. |
| An access list for one protocol allows thousands of subnets that a later row closes again. | 4,096 closed subnets and 2,000 routes take 12 s. | Leave the closed subnets out of the access list. |
| Many tables each ban a range on a field of their own for one protocol, ahead of routes for it and another large table. | 300 bans and 10,000 routes take about 1 s and over 300 MB. | Put the bans in one table, which takes 0.1 s and 30 MB. |
| There are many tables, since time and often memory grow with flat rows times tables. | 10,000 fallbacks take 10 s, and 500 tables side by side take 4 s and 400 MB. | Put the rows of small tables together in one. |
| A large table is used many times. | 2,000 fallbacks that each use the same 100,000 routes take 12 s. | Use it once, after them all. |
| A table tests a field in which many copies differ, or a chain of tables each fan out. | 3,000 copies, through a table that drops 3,000 senders and one recipient, take 20 s and 2.3 GB. | Test that field in a table of its own, and fan out as late as you can. |
| Joins are nested very deeply. | A chain of 100,000 takes 15 s to build from its far end. 100,000 levels of mixed joins overflow the stack, though 20,000 work. | Build a chain from its start, and nest less. |

Two things can still be slow after `flatten` has returned:

- A lookup by `first_match` or `run` can take a millisecond if the flat rows differ only in
  `none_of` tests or shared long lists, or test many choices of fields. That can be so of a table
  that was quick to make, such as 1,000 teams of 33 users followed by 100 routes. Split such lists
  into rows of 32 values or fewer.
- Asking for misses can take far longer than translating hits if the same tables are used again in
  another order. It takes 25 times as long for 1,500 fallbacks beside the same ones shuffled. Use
  the tables in the same order each time.

## What's proved
core/meaning.stet defines what running the original tables means. The main claims are on `flatten`
and `Flat`, and proved.stet has the laws about several calls.

**Tables**
- `Record.of` and `condition.assign` keep just the fields that they're given, each with its last
  value. A condition matches just the records that pass its tests, and a row keeps its condition and
  copies.
- A test lists just the values that it's given, and those in its ranges and subnets as they're
  described above. So no range or subnet holds empty text, text with a sign or a space, or text that
  starts with an extra zero, such as `007`.
- `Range` refuses just a start that's above its end. `Subnet` accepts just the plain spellings of
  subnets with no bits set beyond their length. Each failure holds what was given.
- A listing's `values`, `ranges()` and `subnets()` together hold just what it lists.

**Outputs**
- For every input, the flat table gives exactly the set of outputs that the original tables do as
  they were arranged, and has a matching row just when they match. It's a set, so copies that come
  out equal are one output.
- So an input that a table drops stays dropped, whatever follows that table or backs it up, and a
  table that runs beside yours takes none of your outputs.
- Regrouping a chain of `then`, of `beside` or of `or_else` gives the very same arrangement, and so
  the same rows, origins, counts and failures.

**Tracing**
- The origins of the row that an input hits are the source rows that the original tables hit for it.
  Each is named once, with the right `times`. An input that has no flat row hits no source row.
- `sources` has each original table under its name, and no others.
- `source_hits` gives each source row the sum of the flat rows' counts, each multiplied by the
  `times` that its origins give for that row. So if the counts come from running any inputs through
  the flat table, the answer is what the original tables would have counted. It names no other
  table.
- If the counts and `unmatched` come from running any inputs through the flat table,
  `source_misses` gives the misses that the original tables would have counted. It names every
  source table, and no other.
- So if the first table drops all of those inputs, it has no misses, and nor has any table that
  follows it or backs it up.

**Rows and failures**
- Every flat row is hit by its example. Two matched inputs share a row just if they go the same way.
- A flat table that's returned is within the row limit. `:too_many_rows` only comes when matched
  inputs go more ways than that, so the limit never refuses a table that would fit.
- `:name_reused` only comes for a name that two different tables have. `:too_many_copies` only
  comes if one input makes 2^64 copies or more, counting a copy at each table that it reaches, and
  again if it comes out.
- `source_hits` fails with `:wrong_length` just when the length is wrong, and with `:too_many_hits`
  only when a total doesn't fit.
- `source_misses` fails with `:wrong_length` just when the length is wrong, and otherwise with
  `:none_can_be_unmatched` just when `unmatched` isn't 0 and every input has a flat row. It fails
  with `:too_many_misses` only when a table's total doesn't fit.
- `flatten`, `source_hits` and `source_misses` always come to an end.

**Where the proofs stop.** They don't bound time, memory or the stack (see Cost). Unless they run
out of memory or stack, those three calls can't panic, with one exception: `flatten` adds up the
sizes of some lists, and checks at run time that the sum fits in 64 bits. The proofs take the claims
of Stet's own library as given. Your own system has to read the rows as `table.first_match` and
`table.run` do, and count each input once.

## What's only tested
- A row's origins are listed in the order that they're first hit, table by table.
- Ranges and subnets are read back as the fewest, in rising order, and a refused subnet gets the
  right one of its two failures.
- Tables of ranges and subnets have the same origins, in the same order of rows, as the same tables
  with every value listed.
- Values and failures print as shown here, and different rows never print alike.
- Large tables finish in seconds, apart from those under Cost. The scripts in test/ run some of
  100,000 rows, some of thousands of tables, and gateways with a row for every port or subnet, under
  limits on CPU time and memory.
- Asking for misses takes about as long as translating hits, apart from the case under Cost, and
  gives the tables in the same order. Keeping them adds little to the memory that flattening needs.

The tests also compare random arrangements with a plain version of the spec that shares nothing with
the proofs, on every kind of input. Those have large sets, ranges and subnets, and tables that
are used several times.
