// Large tables that are looked up by exact values, alone or composed. The index should find each
// row's few partners, so that time follows the flat rows.

import random
import ruletables { Condition, anything, one_of, rule_table }
import ./parts { each_value, lookup, names, numbered }
import ./timing { measure }

// How many rows a large source table has.
const size = 100_000

fn composed() {
  side = size.isqrt()
  by_user = lookup("user", "tag", size)
  measure("pipeline", by_user.then(lookup("tag", "to", size)), 2 * size + 1)
  measure("same field", by_user.beside(lookup("user", "to", size)), size + 1)
  measure("product", lookup("a", "x", side).beside(lookup("b", "y", side)), (side + 1).pow(2))
}

fn two_fields() {
  mixed = ["from", "to"].flat_map(field => numbered(each_value(field, "", size), "tag"))
  measure("two fields", rule_table("mixed", mixed), 2 * size)
}

fn combinations() {
  cells = List.filled_by(size, n => {
    var condition = anything()
    for at, digit in n.zero_pad(5).char_list() {
      condition = condition.one_of("f{at}", ["{digit}"])
    }

    condition.assign([("rate", "{n}")])
  })

  measure("every combination", rule_table("rates", cells), size)
}

// A row for every combination of some fields that each have few values. Some rows take two values
// of a field, and the same table is applied again in another order.
fn drawn_combinations(seed: Int) {
  var rng = random.new(seed)
  var cells: List<Condition> = [anything()], fields = 0
  while cells.size < 15_000 {
    field = "field {fields}"
    most_values = if fields < 2 { 2 } else { 1 }
    sets = names("", 2 + rng.below(3)).map(value => names("{value}.", 1 + rng.below(most_values)))
    cells = cells.flat_map(cell => sets.map(set => cell.one_of(field, set)))
    fields += 1
  }

  first = rule_table("first", cells.map(cell => cell.pass()))
  rng.shuffle(edit cells)
  second = rule_table("second", cells.map(cell => cell.drop()))
  measure("combinations of {fields} fields", first.then(second), cells.size)
}

fn teams() {
  rows = List.filled_by(size / 2, n => one_of("user", List.filled_by(33, m => "{n}.{m}")).pass())
  measure("teams of 33", rule_table("teams", rows), rows.size)
}

// Many users are dealt into teams of any size, and every row may share one long list of sites.
// Another table has the same teams, or else it assigns users, and then the teams may have one in
// common.
fn drawn_teams(seed: Int) {
  var rng = random.new(seed)
  users = names("user ", 500_000)
  team_size = 20 + rng.below(50 << rng.below(4))
  is_twice = rng.below(2) == 0
  admins = names("admin ", if is_twice { 0 } else { rng.below(2) })
  members = users.chunks(team_size).map(team => copy admins + team)
  start = if rng.below(2) == 0 { one_of("site", names("site ", 10_000)) } else { anything() }
  by_team = rule_table("teams", members.map(team => start.one_of("user", team).pass()))

  if is_twice {
    other = rule_table("other", members.reversed().map(team => one_of("user", team).drop()))
    measure("teams of {team_size}, twice", by_team.then(other), members.size)
  } else {
    logins = List.filled_by(100_000, n => {
      one_of("login", ["{n}"]).assign([("user", users[rng.below(users.size)])])
    })

    // A login is lost if its site isn't listed.
    ways = logins.size * (1 + start.tests.size)
    measure("teams of {team_size}, assigned", rule_table("logins", logins).then(by_team), ways)
  }
}

fn main() {
  composed()
  two_fields()
  combinations()
  teams()

  for seed in 6..10 { drawn_teams(seed) }
  for seed in 0..4 { drawn_combinations(seed) }
}
