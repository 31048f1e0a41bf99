# Notes

## Open questions about the spec
- **When does a fallback take over?** Only when no row matches. A row that yields no copies is a
  deliberate drop, and a fallback doesn't undo it. Otherwise a default route would let blocked
  inputs through.
- **What if a sequence's first table matches, and a later one doesn't?** That copy is lost, and a
  fallback around the whole sequence isn't tried. To catch it, give the later table the fallback.
- **How often is a row hit when two equal copies reach it?** Twice, as its own counter would show.
  Equal copies only become one in the set of outputs.
- **May a small table be refused because its counts are too large?** It is, with `:too_many_copies`,
  when 64 stages each pass an input on twice, though one flat row would do. If equal copies counted
  as one, that would flatten, but hit counts would be lower than the tables' own counters.
- **Should the row limit also bound time and memory?** It doesn't, and nothing else does. README.md
  lists the tables that are costly, and the depth of nesting that overflows the stack. A limit on
  work or depth would give a clean failure, but refuse some tables that fit.
- **What is the row limit?** The caller gives it. It applies to the finished table, and not to any
  part of the arrangement.
- **When would a table fit?** When it has room for a row for each way that matched inputs go through
  the tables. A cleverer table with the same outputs may be smaller, but none is looked for.
- **What are fields and values?** Both are text, compared exactly. There are no ranges or prefixes.

## Rules that must always hold
1. The flat table gives every input exactly the outputs that my tables would, as I arranged them.
2. Regrouping a chain never changes the outputs, the hit counts, or whether it fits the limit.
3. I get the whole table within my row limit, or a failure. The limit never refuses a table that
   would fit.
4. Each flat row names the source rows that an input goes through when it hits that row.
5. Translated hit counts are the ones that my own tables would have counted.
6. No room is spent on a row that no input can reach.

## Other rules that a user would notice
- An input that a sequence matches and then loses gets a flat row that drops it, so that its hit is
  still counted. An input that the arrangement doesn't match gets no row.
- Flat rows are never merged, and each counts against the limit. Two may have the same outputs, and
  even the same origins, as when a different copy hits the same source row.
- A flat row's origins are in the order that they're first hit, if each table takes all the copies
  that reach it before the next takes any, in the order that they were yielded.
- A flat row may list two copies that come out equal for some inputs, as when one assigns a value
  that the input already has. They are one output.
- A table that's used in several places has one set of counts, which adds up all its uses.
- If a list of assignments gives a field twice, the last value is kept.
