# Notes

## Open questions about the spec
None.

## Rules that must always hold
1. The flat table gives every input exactly the outputs that my tables would, as I arranged them.
2. Regrouping a chain never changes the outputs, the hit counts, or whether it fits the limit.
3. I get the whole table within my row limit, or a failure. The limit never refuses a table that
   would fit.
4. Each flat row names the source rows that an input goes through when it hits that row.
5. Translated hit counts are the ones that my own tables would have counted.
6. No room is spent on a row that no input can reach.
7. A range or subnet behaves exactly as the list of all its values would: the same outputs, number
   of flat rows, origins and hit counts.
8. A row that drops an input is a hit and never a miss, and a table that nothing reached has no
   misses.
9. Flattening needs about as much memory as it would if misses weren't counted.

## Other rules that a user would notice
- Flat rows are never merged, and each counts against the limit. Two may have the same outputs, and
  even the same origins, as when a different copy hits the same source row.
- A flat row's origins are in the order that they're first hit, if each table takes all the copies
  that reach it before the next takes any, in the order that they were yielded.
- A list keeps its exact values apart from its ranges and subnets. Those are joined wherever they
  overlap or touch, even as first written, and a piece of one value stays a range or a subnet, as in
  `8-8` or `10.0.0.1/32`. Exact values are never joined to anything. So what `1-100` and the values
  `50` and `51` have in common is those two values, and a table written with `1-3` can't share a
  name with one written with `1`, `2` and `3`.
- A test quotes an exact value that has the shape of a range or a subnet even if that would be
  refused, as with `"9-8"` or `"10.0.0.1/8"`.
- Misses that don't fit in 64 bits never make `flatten` or `source_hits` fail.
