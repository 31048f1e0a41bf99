# ruletables

Combines first-match tables in sequence, side by side or as fallbacks into one flat table, with
every row traceable to the rows that produced it. Use it when separate teams write tables for
tagging, rewriting and routing, and the system that runs them takes only one.

Add it to a Stet program with `stet add PATH local/ruletables`, where PATH is this folder.

```stet
import local/ruletables { Record, anything, flatten, one_of, rule_table }

fn main() {
  tagging = rule_table("tagging", [
    one_of("user", ["eve"]).drop(),
    one_of("user", ["ann", "bo"]).assign([("tier", "gold")]),
    anything().assign([("tier", "free")]),
  ])
  routing = rule_table("routing", [one_of("tier", ["gold"]).assign([("queue", "fast")])])
  slow = rule_table("slow", [anything().assign([("queue", "slow")])])

  flat = flatten(tagging.then(routing.or_else(slow)), max_rows: 100)
  for row in flat.table.rows { Console.print("{row}") }

  Console.print("{flat.table.run(Record.of([("user", "bo")])).keys()}")
  for name, counts in flat.source_hits([1, 20, 300]) { Console.print("{name}: {counts}") }
}
```
```text
user in [eve] => drop
user in [ann, bo] => {queue=fast, tier=gold}
anything => {queue=slow, tier=free}
[{queue=fast, tier=gold, user=bo}]
tagging: [1, 20, 300]
routing: [20]
slow: [300]
```

demo/main.stet goes further. Build it with `stet build demo/main.stet -o tmp/demo`.

## Tables
A `Record` has named fields with text values. A row is a condition and what it yields. The first row
that matches an input decides, and if none does, the table yields nothing.

| Call | Meaning |
|-|-|
| `anything()` | Matches every record. |
| `one_of(field, values)` | The field has one of the values. |
| `none_of(field, values)` | The field has none of them, or is absent. |
| `condition.one_of(…)`, `condition.none_of(…)` | Adds another test. All have to pass. |
| `condition.drop()` | A row that yields nothing. |
| `condition.pass()` | A row that yields the input. |
| `condition.assign([(field, value)])` | A row that yields the input with some fields assigned. |
| `condition.fan_out(records)` | A row that yields a copy for each record, with its fields assigned. |
| `rule_table(name, rows)` | An arrangement of one table. It may be used more than once. |

When a row or a record is printed, text that could be misread is put in quotes:
`city in ["", "Paris, TX", Rome]`.

## Arrangements
| Call | Outputs | Matches an input if |
|-|-|-|
| `a.then(b)` | What `b` yields for each output of `a` | `a` does |
| `a.beside(b)` | What `a` and `b` each yield for the input | either does |
| `a.or_else(b)` | What `a` yields if it matches, and otherwise what `b` does | either does |

A row that drops an input has matched it, so no fallback revives it. In `a.then(b).or_else(c)`, `c`
only gets what `a` doesn't match. To catch what `b` doesn't, write `a.then(b.or_else(c))`.

## The flat table
`flatten(arrangement, max_rows)` returns a `Flat`. It has one row for each way that some matched
input really goes through the tables. Two inputs go the same way if each of their copies hits the
same row, or none, in each table that it reaches. Rows are counted from 0.

| Member | What it is |
|-|-|
| `table.rows` | The rows, in order. Each has `condition.tests` and `copies`, to hand to your system. |
| `table.first_match(input)`, `table.run(input)` | The row that an input hits, and its set of outputs. |
| `origins[i]` | The source rows behind row i: each one's `table`, `row`, and the `times` that one input hits it. |
| `examples[i]` | An input that hits row i. |
| `sources[name]` | An original table. |
| `source_hits(hits)` | Turns a count for each flat row into a count for each row of each source table. |

`flatten` fails, and returns no part of a table, with `:too_many_rows` if the finished table would
have more than `max_rows` rows, with `:name_reused` if two different tables have one name, and with
`:too_many_copies` if a count of one input's copies doesn't fit in 64 bits. Equal copies count, so
64 stages that each pass an input on twice are refused, however small the table. `source_hits` fails
with `:wrong_length`, or with `:too_many_hits` if a total doesn't fit in 64 bits.

## Cost
Flattening takes 1 to 5 seconds and 1 to 2.5 GB for each million flat rows, on tables like those in
test/large.stet, and somewhat longer in a task that has limits. The row limit only bounds rows, and
a table that's over it may take as long to refuse as to flatten. So give tables from strangers a CPU
and memory limit, as test/timing.stet does. These cost far more than their rows suggest:

- **Rows that overlap heavily.** Deciding whether any input reaches a row is a satisfiability
  problem. 2,000 random rows on 20 fields took about a minute. Two tables of 2,000 large teams, with
  one user in every team, took 20 seconds.
- **Rows that the index can't tell apart,** which are each compared with all the others. It doesn't
  go by `none_of`, or by a set of over 32 values that's in over 32 rows. All 16,384 combinations of
  14 flags, each tested by `one_of` or `none_of`, took half a minute.
- **A long list, when a later table narrows it.** Each flat row then gets its own copy. `none_of`
  100,000 users, then 200 routes, then `none_of` one more user took 1.4 GB. Written as a row that
  drops those users, and then one that passes anything, the flat table has the list once.
- **Many tables.** Time grows with flat rows times tables: 10,000 fallbacks of one row took 7
  seconds, and a chain of 3,000 tables that each need a field of their own took 12.
- **Many copies.** A row lists every distinct copy, and a chain of tables that each fan out
  multiplies those.
- **Deep nesting.** A chain can be any length, though building one of 100,000 from its far end took
  15 seconds. Different kinds of join can't be nested without end: 20,000 levels work, and 100,000
  overflow the stack.

## What's proved
core/meaning.stet defines what running the original tables means. The main claims are on `flatten`
and `Flat`, and proved.stet has the laws about several calls.

**Tables**
- `Record.of` and `condition.assign` keep just the fields that they're given, each with its last
  value. A condition matches just the records that pass its tests, and a row keeps its condition and
  copies.

**Outputs**
- For every input, the flat table gives exactly the set of outputs that the original tables do as
  they were arranged, and has a matching row just when they match.
- So an input that a table drops stays dropped, whatever follows that table or backs it up, and a
  table that runs beside yours takes none of your outputs.
- Regrouping a chain of `then`, of `beside` or of `or_else` gives the very same arrangement, and so
  the same rows, origins, counts and failures.

**Tracing**
- The origins of the row that an input hits are the source rows that the original tables hit for it.
  Each is named once, with the right `times`. An input that has no flat row hits no source row.
- `sources` has each original table under its name, and no others.
- `source_hits` gives each source row the sum of the flat rows' counts, each multiplied by the
  `times` that its origins give for that row. So if the counts come from running any inputs through
  the flat table, the answer is what the original tables would have counted. It names no other
  table.

**Rows and failures**
- Every flat row is hit by its example. Two matched inputs share a row just if they go the same way.
- A flat table that's returned is within the row limit. `:too_many_rows` only comes when matched
  inputs go more ways than that, so the limit never refuses a table that would fit.
- `:name_reused` only comes for a name that two different tables have. `:too_many_copies` only
  comes if some input's copies that reach a table or come out number 2^64 or more in all.
- `source_hits` fails with `:wrong_length` just when the length is wrong, and with `:too_many_hits`
  only when a total doesn't fit.
- `flatten` and `source_hits` always come to an end.

**Where the proofs stop.** They don't bound time, memory or the stack (see Cost). Apart from running
out of those, neither `flatten` nor `source_hits` can panic, with one exception that's checked at
run time: the index's sum of the sizes of some lists has to fit in 64 bits. Your own system has to
read the rows as `table.first_match` and `table.run` do, and count each input once.

## What's only tested
- A row's origins are listed in the order that they're first hit, table by table.
- Values and failures print as shown here, and different rows never print alike.
- Large tables finish in seconds, apart from those under Cost. The scripts in test/ run some of
  100,000 rows, and some of thousands of tables, under limits on CPU time and memory.

The tests also compare random arrangements with a plain version of the spec that shares nothing with
the proofs, on every kind of input. Those have large sets, and tables that are used several times.
