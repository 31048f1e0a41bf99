import ./conditions { Condition }
import ./tables { Table }

fn by_lane() -> Source {
  Source { name: "lanes", table: Table([Condition {}.one_of("lane", ["a"]).pass()]) }
}

fn sent(to: Str, lane: Str) -> Record { Record.of([("to", to), ("lane", lane)]) }

test "copies go together if they only differ in fields that the table doesn't test" {
  copies: Copies =
    Map.of_pairs([(sent("ann", "b"), 1), (sent("bo", "a"), 20), (sent("cy", "b"), 3)])
  batches = batches_of(copies, by_lane())
  expect batches.all.map((changes, count) => "{count} of {changes}")
    == ["4 of \{lane=b}", "20 of \{lane=a}"]
  expect batches.places == [0, 1, 0]
}

test "copies stay apart if they're too many to count together" {
  copies: Copies = Map.of_pairs([(sent("ann", "a"), u64.max_value()), (sent("bo", "a"), 1)])
  batches = batches_of(copies, by_lane())
  expect batches.all == copies and batches.places == [0, 1]
}
