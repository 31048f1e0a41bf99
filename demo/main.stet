// Three teams write a table each, for a message broker that only takes one.

import ruletables { Record, anything, flatten, none_of, one_of, rule_table }

fn main() {
  tagging = rule_table("tagging", [
    one_of("user", ["eve"]).drop(),
    one_of("user", ["ann", "bo"]).assign([("tier", "gold")]),
    anything().assign([("tier", "free")]),
  ])

  routing = rule_table("routing", [
    one_of("tier", ["gold"]).assign([("queue", "fast")]),
    one_of("tier", ["trial"]).assign([("queue", "sandbox")]),
  ])

  slow = rule_table("slow", [anything().assign([("queue", "slow")])])
  audit = rule_table("audit", [none_of("topic", ["chat"]).assign([("queue", "audit")])])

  flat = flatten(tagging.then(routing.or_else(slow).beside(audit)), max_rows: 100)
  for at, row in flat.table.rows {
    Console.print("{row}")
    Console.print(
      "    from {flat.origins[at].map(origin => "{origin.table} {origin.row}").join(", ")}"
    )
  }

  // The broker runs the flat table, and counts how often each of its rows is hit.
  var hits = List.filled(flat.table.rows.size, u64(0))
  for (user, topic) in [("ann", "chat"), ("bo", "pay"), ("cy", "chat"), ("eve", "pay")] {
    message = Record.of([("user", user), ("topic", topic)])
    if flat.table.first_match(message) is some(at) { hits[at] += 1 }
    Console.print("{message} yields {flat.table.run(message).keys()}")
  }

  for name, counts in flat.source_hits(hits) { Console.print("{name} was hit {counts}") }
}
