// Draws large arrangements of the kinds that should be quick, and whose number of rows is known.

import random
import ruletables { Condition, Join, Row, anything, none_of, one_of, rule_table }
import ./parts { all_joined, names }
import ./timing { measure }

// A long list of users, nearly all of whom have a few rows of their own that take all their inputs.
fn used_up_list(edit rng: random.Rng) {
  var users = names("user ", 60_000 + rng.below(10_000))
  paths = names("/", rng.below(3))
  left_out = rng.below(2)

  var rows = List<Row>()
  for user in users[left_out..] {
    own = one_of("user", [user])
    rows.extend(paths.map(path => own.one_of("path", [path]).drop()))
    rows.push(own.none_of("path", paths).pass())
  }

  rng.shuffle(edit users)
  listed = one_of("user", users).pass()
  arrangement = match rng.below(3) {
    0 => rule_table("all", rows + [listed])
    1 => rule_table("own", rows).or_else(rule_table("list", [listed]))
    else => rule_table("list", [listed]).then(rule_table("own", rows))
  }

  measure("used-up list", arrangement, rows.size + left_out)
}

// Many users are dealt into teams of any size, and every row may share one long list of sites.
// Another table has the same teams, or else it assigns users, and then the teams may have one in
// common.
fn teams(edit rng: random.Rng) {
  users = names("user ", 500_000)
  size = 20 + rng.below(50 << rng.below(4))
  is_twice = rng.below(2) == 0
  admins = names("admin ", if is_twice { 0 } else { rng.below(2) })
  members = users.chunks(size).map(team => copy admins + team)
  start = if rng.below(2) == 0 { one_of("site", names("site ", 10_000)) } else { anything() }
  by_team = rule_table("teams", members.map(team => start.one_of("user", team).pass()))

  if is_twice {
    other = rule_table("other", members.reversed().map(team => one_of("user", team).drop()))
    measure("teams of {size}, twice", by_team.then(other), members.size)
  } else {
    logins = List.filled_by(100_000, n => {
      one_of("login", ["{n}"]).assign([("user", users[rng.below(users.size)])])
    })

    // A login is lost if its site isn't listed.
    ways = logins.size * (1 + start.tests.size)
    measure("teams of {size}, assigned", rule_table("logins", logins).then(by_team), ways)
  }
}

// Each of many tenants has a small table, and one join holds them all, in runs of any length.
fn many_tables(edit rng: random.Rng, join: Join) {
  tenants = names("tenant ", 1_500 + rng.below(200))
  tables = tenants.map(tenant => {
    own = one_of("tenant", [tenant])
    row = if rng.below(2) == 0 { own.drop() } else { own.assign([("seen", "yes")]) }
    rule_table(tenant, if join == :sequence { [row, anything().pass()] } else { [row] })
  })

  runs = tables.chunks(1 + rng.below(100)).map(run => all_joined(join, run))
  ways = tenants.size + if join == :sequence { 1 } else { 0 }
  measure("many tables, {join.name}", all_joined(join, runs), ways)
}

// Many checks that each need one of their own fields to be right, for one of a few kinds of input.
// They're in tables of any size, which may mark what they let through.
fn many_checks(edit rng: random.Rng) {
  kinds = names("kind ", rng.below(3))
  most_fields = 1 + rng.below(2)
  checks = names("check ", 800 + rng.below(100)).map(check => {
    var condition = if rng.choice(kinds) is some(kind) {
      one_of("kind", [kind])
    } else {
      anything()
    }

    for field in names("{check}.", 1 + rng.below(most_fields)) {
      condition = condition.none_of(field, ["ok"])
    }

    condition.drop()
  })

  marks = names("mark ", rng.below(2))
  tables = checks.chunks(1 << rng.below(11)).map(rows => {
    name = "{rows[0]}"
    rule_table(name, rows + [anything().assign(marks.map(mark => ("{mark} {name}", "yes")))])
  })

  measure("many checks, in {tables.size} tables", all_joined(:sequence, tables), checks.size + 1)
}

// Two long lists, on either side of many routes. Whoever passes the strict one passes the other.
fn nested_lists(edit rng: random.Rng) {
  var users = names("user ", 30_000)
  rng.shuffle(edit users)
  cut = 10_000 + rng.below(2) * 100
  (strict, loose) = match rng.below(3) {
    0 => (one_of("user", users[..10_000]), one_of("user", users[..cut].reversed()))
    1 => (none_of("user", users[..cut]), none_of("user", users[..10_000].reversed()))
    else => (one_of("user", users[..10_000]), none_of("user", users[20_000..]))
  }

  routes = names("/", 2_000).map(path => one_of("path", [path]).pass())
  is_strict_first = rng.below(2) == 0
  (first, last) = if is_strict_first { (strict, loose) } else { (loose, strict) }
  all = rule_table("first", [first.pass()])
    .then(rule_table("routes", routes))
    .then(rule_table("last", [last.pass()]))

  // An input is lost if it has no route, or if the last list is the first to refuse it.
  loses_some = not is_strict_first and strict != loose
  measure("nested lists", all, 1 + routes.size * if loses_some { 2 } else { 1 })
}

// A row for every combination of some fields that each have few values. Some rows take two values
// of a field, and the same table is applied again in another order.
fn combinations(edit rng: random.Rng) {
  var cells: List<Condition> = [anything()], fields = 0
  while cells.size < 15_000 {
    field = "field {fields}"
    most_values = if fields < 2 { 2 } else { 1 }
    sets = names("", 2 + rng.below(3)).map(value => names("{value}.", 1 + rng.below(most_values)))
    cells = cells.flat_map(cell => sets.map(set => cell.one_of(field, set)))
    fields += 1
  }

  first = rule_table("first", cells.map(cell => cell.pass()))
  rng.shuffle(edit cells)
  second = rule_table("second", cells.map(cell => cell.drop()))
  measure("combinations of {fields} fields", first.then(second), cells.size)
}

fn main() {
  for seed in 0..4 {
    var rng = random.new(seed)
    used_up_list(edit rng)
    teams(edit rng)
    many_tables(edit rng, Join.all[seed % 3])
    many_checks(edit rng)
    nested_lists(edit rng)
    combinations(edit rng)
  }
}
