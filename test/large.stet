// Times some large arrangements, and checks how many rows each needs.

import ruletables { Arrangement, anything, none_of, one_of, rule_table }
import ./parts { each_value, numbered }
import ./timing { measure }

// How many rows a large source table has.
const size = 100_000

// A table with a row for each of `count` values of one field, and a last row for other inputs.
fn lookup(tested: Str, assigned: Str, count: Int) -> Arrangement {
  rows = numbered(each_value(tested, "", count), assigned)
  rule_table("{tested} to {assigned}", rows + [anything().pass()])
}

fn main() {
  side = size.isqrt()
  users = List.filled_by(size, n => "{n}")
  by_user = lookup("user", "tag", size)
  measure("pipeline", by_user.then(lookup("tag", "to", size)), 2 * size + 1)
  measure("same field", by_user.beside(lookup("user", "to", size)), size + 1)
  measure("product", lookup("a", "x", side).beside(lookup("b", "y", side)), (side + 1).pow(2))
  measure("allow list", rule_table("allow", [one_of("user", users).pass()]).then(by_user), size)
  measure("block list", rule_table("block", [none_of("user", users).pass()]).then(by_user), 1)

  staff = rule_table("staff", [one_of("user", users[..20_000]).pass()])
  measure("same list twice", staff.then(lookup("path", "to", 2_000)).then(staff), 2_001)

  mixed = ["from", "to"].flat_map(field => numbered(each_value(field, "", size), "tag"))
  measure("two fields", rule_table("mixed", mixed), 2 * size)

  cells = List.filled_by(size, n => {
    var condition = anything()
    for at, digit in n.zero_pad(5).char_list() {
      condition = condition.one_of("f{at}", ["{digit}"])
    }

    condition.assign([("rate", "{n}")])
  })

  measure("every combination", rule_table("rates", cells), size)

  teams = List.filled_by(size / 2, n => one_of("user", List.filled_by(33, m => "{n}.{m}")).pass())
  measure("teams of 33", rule_table("teams", teams), teams.size)

  var chain = rule_table("empty", [])
  for n in 0..3_000 {
    chain = chain.or_else(rule_table("t{n}", [one_of("a", ["{n}"]).pass()]))
  }

  measure("many fallbacks", chain, 3_000)

  var checks = rule_table("open", [anything().pass()])
  for n in 0..side {
    rows = [none_of("f{n}", ["1"]).drop(), anything().assign([("checked {n}", "yes")])]
    checks = checks.then(rule_table("t{n}", rows))
  }

  measure("many checks", checks, side + 1)

  // The first table drops everything, so this only tries the length of the chain.
  var long = rule_table("closed", [anything().drop()])
  for n in 0..size { long = long.then(rule_table("t{n}", [anything().pass()])) }
  measure("long chain", long, 1)
}
