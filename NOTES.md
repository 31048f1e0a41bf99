# Notes

## Open questions about the spec
None.

## Rules that must always hold
1. The flat table gives every input exactly the outputs that my tables would, as I arranged them.
2. Regrouping a chain never changes the outputs, the hit counts, or whether it fits the limit.
3. I get the whole table within my row limit, or a failure. The limit never refuses a table that
   would fit.
4. Each flat row names the source rows that an input goes through when it hits that row.
5. Translated hit counts are the ones that my own tables would have counted.
6. No room is spent on a row that no input can reach.
7. A range or subnet behaves exactly as the list of all its values would: the same outputs, number
   of flat rows, origins and hit counts.
8. A row that drops an input is a hit and never a miss, and a table that nothing reached has no
   misses.
9. Counting misses changes no answer or failure of any other call, and flattening needs about as
   much memory as it would without them.

## Other rules that a user would notice
- An input that a sequence matches and then loses gets a flat row that drops it, so that its hit is
  still counted. An input that the arrangement doesn't match gets no row.
- Flat rows are never merged, and each counts against the limit. Two may have the same outputs, and
  even the same origins, as when a different copy hits the same source row.
- A flat row's origins are in the order that they're first hit, if each table takes all the copies
  that reach it before the next takes any, in the order that they were yielded.
- A flat row may list two copies that come out equal for some inputs, as when one assigns a value
  that the input already has. They are one output.
- A table that's used in several places has one set of counts, which adds up all its uses.
- If a list of assignments gives a field twice, the last value is kept.
- A fallback only takes over when no row matches. It doesn't undo a drop, and isn't tried when a
  sequence's first table matches and a later one doesn't.
- Equal copies each count as a hit, and a table whose counts don't fit in 64 bits is refused.
- The row limit applies to the finished table, which needs a row for each way that matched inputs go
  through the tables. Nothing limits work or depth.
- A list gives its ranges and subnets as the fewest that hold the same values, so those that overlap
  or touch are joined, even as first written. A piece of one value stays a range or a subnet, as in
  `8-8` or `10.0.0.1/32`.
- In a test, an exact value is quoted if it has the shape of a range or a subnet, even one that
  would be refused, such as `"9-8"` or `"10.0.0.1/8"`.
- A table written with `1-3` isn't the same table as one written with `1`, `2` and `3`, so giving
  both one name fails with `:name_reused`.
- Exact values are never joined into a range or a subnet, even beside or inside one. So what `1-100`
  and the values `50` and `51` have in common is those two values.
- Misses that don't fit in 64 bits only make asking for misses fail, and only if the counts that are
  given lead to them. Hits that don't fit don't make it fail.
- Inputs that match no flat row are misses of each table that they reach, so their number has to be
  given with the hits. If it isn't 0 though the flat table matches every input, asking fails.
