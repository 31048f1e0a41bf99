# ruletables

Combines first-match tables in sequence, side by side or as fallbacks into one flat table, with
every row traceable to the rows that produced it. Use it when separate teams write tables for
tagging, rewriting and routing, and the system that runs them takes only one.

Add it to a Stet program with `stet add PATH local/ruletables`, where PATH is this folder.

```stet
import local/ruletables { Record, anything, flatten, one_of, rule_table }

fn main() {
  tagging = rule_table("tagging", [
    one_of("user", ["eve"]).drop(),
    one_of("user", ["ann", "bo"]).assign([("tier", "gold")]),
    anything().assign([("tier", "free")]),
  ])
  routing = rule_table("routing", [one_of("tier", ["gold"]).assign([("queue", "fast")])])
  slow = rule_table("slow", [anything().assign([("queue", "slow")])])

  flat = flatten(tagging.then(routing.or_else(slow)), max_rows: 100)
  for row in flat.table.rows { Console.print("{row}") }

  Console.print("{flat.table.run(Record.of([("user", "bo")])).keys()}")
  for name, counts in flat.source_hits([1, 20, 300]) { Console.print("{name}: {counts}") }
}
```
```text
user in [eve] => drop
user in [ann, bo] => {queue=fast, tier=gold}
anything => {queue=slow, tier=free}
[{queue=fast, tier=gold, user=bo}]
tagging: [1, 20, 300]
routing: [20]
slow: [300]
```

demo/main.stet goes further. Build it with `stet build demo/main.stet -o tmp/demo`.

## Tables
A `Record` has named fields with text values. A row is a condition and what it yields. The first row
that matches an input decides, and if none does, the table yields nothing.

| Call | Meaning |
|-|-|
| `anything()` | Matches every record. |
| `one_of(field, values)` | The field has one of the values. |
| `none_of(field, values)` | The field has none of them, or is absent. |
| `condition.one_of(…)`, `condition.none_of(…)` | Adds another test. All have to pass. |
| `condition.drop()` | A row that yields nothing. |
| `condition.pass()` | A row that yields the input. |
| `condition.assign([(field, value)])` | A row that yields the input with some fields assigned. |
| `condition.fan_out(records)` | A row that yields a copy for each record, with its fields assigned. |
| `rule_table(name, rows)` | An arrangement of one table. It may be used more than once. |

## Arrangements
| Call | Outputs | Matches an input if |
|-|-|-|
| `a.then(b)` | What `b` yields for each output of `a` | `a` does |
| `a.beside(b)` | What `a` and `b` each yield for the input | either does |
| `a.or_else(b)` | What `a` yields if it matches, and otherwise what `b` does | either does |

A row that drops an input has matched it, so no fallback revives it. In `a.then(b).or_else(c)`, `c`
only gets what `a` doesn't match. To catch what `b` doesn't, write `a.then(b.or_else(c))`.

## The flat table
`flatten(arrangement, max_rows)` returns a `Flat`. It has one row for each combination of source
rows that some input really hits. Rows are counted from 0.

| Member | What it is |
|-|-|
| `table.rows` | The rows, in order. Each has `condition.tests` and `copies`, to hand to your system. |
| `table.first_match(input)`, `table.run(input)` | The row that an input hits, and its set of outputs. |
| `origins[i]` | The source rows behind row i: each one's `table`, `row`, and the `times` that one input hits it. |
| `examples[i]` | An input that hits row i. |
| `sources[name]` | An original table. |
| `source_hits(hits)` | Turns a count for each flat row into a count for each row of each source table. |

`flatten` fails, and returns no part of a table, with `:too_many_rows` if the finished table would
have more than `max_rows` rows, with `:name_reused` if two different tables have one name, and with
`:too_many_copies` if a count of one input's copies doesn't fit in 64 bits. `source_hits` fails with
`:wrong_length`, or with `:too_many_hits` if a total doesn't fit in 64 bits.

## Cost
Flattening takes 1 to 5 seconds and about 1.5 GB for each million flat rows, on tables like those in
test/large.stet. The row limit only bounds rows, so give tables from strangers a CPU and memory limit.

- Deciding whether any input reaches a row is a satisfiability problem. 2,000 random rows that
  overlap heavily on 20 fields took half a minute.
- A row lists every distinct copy, and a chain of tables that each fan out multiplies those.
- Time grows with the square of how many tables and distinct copies one input goes through, which
  matters from about 10,000.
- A chain can be any length, but different kinds of join can't be nested without end: 20,000 levels
  work, and 100,000 overflow the stack.

## What's proved
These hold for every call that returns. core/meaning.stet defines what running the original tables
means, and proved.stet has the laws about several calls.

- For every input, the flat table gives exactly the set of outputs that the original tables do as
  they were arranged, and has a matching row just when they match.
- So an input that a table drops stays dropped, whatever follows that table or backs it up, and a
  table that runs beside yours takes none of your outputs.
- Regrouping a chain of `then`, of `beside` or of `or_else` gives the very same arrangement, and so
  the same rows, origins, counts and failures.
- A flat table that's returned is within the row limit.
- `source_hits` gives each source row the sum of the flat rows' counts, each multiplied by the
  `times` that its origins give for that row.

## What's only tested
The tests compare random arrangements with a plain version of the spec, on every kind of input.

- The origins are the rows that the original tables use, and so the translated counts are the ones
  that those tables would keep.
- Every flat row is hit by its example.
- `flatten` and `source_hits` finish, and only fail for the reasons above. A table that fits the
  limit isn't refused.
- The calls that build records and rows keep what they're given, and values print as shown here.
