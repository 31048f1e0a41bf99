// Rows that list tens of thousands of users, composed with large tables. A list should be read a
// few times in all, and not once for each flat row.

import random
import ruletables { Arrangement, Condition, Row, none_of, one_of, rule_table }
import ./parts { Routing, apart, drawn_routing, each_value, filter, lookup, names, routes }
import ./timing { examine, measure, outputs }

fn staff() -> Row { one_of("user", names("u", 100_000)).pass() }

fn many_routes() -> Arrangement {
  rule_table("routes", routes(each_value("path", "p", 50_000)))
}

// A list, and then a row for each of its users.
fn listed_then_looked_up() {
  users = names("", 100_000)
  by_user = lookup("user", "tag", users.size)
  allow = rule_table("allow", [one_of("user", users).pass()])
  block = rule_table("block", [none_of("user", users).pass()])
  measure("allow list", allow.then(by_user), users.size)
  measure("block list", block.then(by_user), 1)
}

// A long list of users, nearly all of whom have a few rows of their own that take all their inputs.
fn drawn_used_up_list(seed: Int) {
  var rng = random.new(seed)
  var users = names("user ", 60_000 + rng.below(10_000))
  paths = names("/", rng.below(3))
  left_out = rng.below(2)

  var rows = List<Row>()
  for user in users[left_out..] {
    own = one_of("user", [user])
    rows.extend(paths.map(path => own.one_of("path", [path]).drop()))
    rows.push(own.none_of("path", paths).pass())
  }

  rng.shuffle(edit users)
  listed = one_of("user", users).pass()
  arrangement = match rng.below(3) {
    0 => rule_table("all", rows + [listed])
    1 => rule_table("own", rows).or_else(rule_table("list", [listed]))
    else => rule_table("list", [listed]).then(rule_table("own", rows))
  }

  measure("used-up list", arrangement, rows.size + left_out)
}

fn suspended() {
  access = rule_table("access", [one_of("user", ["u0"]).drop(), staff()])
  examine("suspended", access.then(many_routes()), 50_002, flat => {
    outputs(flat, [("path", "p5"), ("user", "u0")]).is_empty()
      and outputs(flat, [("path", "p5"), ("user", "u1")]) == ["\{out=p5, path=p5, user=u1}"]
  })
}

// Some of a long list of users are suspended, by a list or by a row for each, and there are many
// routes. The rows that suspend them may be in either table.
fn drawn_suspended(seed: Int, way: Int) {
  var rng = random.new(seed)
  users = names("user ", 60_000 + rng.below(40_000))
  allowed: List<Row> = [one_of("user", users).pass()]
  paths = routes(apart(edit rng, "path", 40_000 + rng.below(10_000)))
  stops: List<Condition> = match way {
    0 => [one_of("user", users[..users.size - 1 - rng.below(3)])]
    1 => [one_of("user", users[..1 + rng.below(users.size / 2)])]
    else => each_value("user", "user ", 1 + rng.below(1_000))
  }

  dropped = stops.map(stop => stop.drop())
  (access, routing) = if way % 2 == 0 {
    (dropped + allowed, paths)
  } else {
    (allowed, dropped + paths)
  }

  arrangement = rule_table("access", access).then(rule_table("routing", routing))
  measure("suspended by {stops.size} rows", arrangement, stops.size + paths.size + 1)
}

fn listed_twice() {
  allowed = rule_table("staff", [staff()])
  banned = filter("banned", [one_of("user", names("v", 100_000))])
  measure("staff twice", allowed.then(many_routes()).then(allowed), 50_001)
  measure("staff, and not banned", allowed.then(many_routes()).then(banned), 50_001)

  shorter = rule_table("staff", [one_of("user", names("", 20_000)).pass()])
  measure("same list twice", shorter.then(lookup("path", "to", 2_000)).then(shorter), 2_001)
}

// Each side of the routes has a long list. The later table sorts the users into `ways` kinds.
fn drawn_listed_twice(seed: Int, kind: Int) {
  var rng = random.new(seed)
  var users = names("user ", 60_000 + rng.below(40_000))
  staff = one_of("user", users)
  rng.shuffle(edit users)
  (again, others) = (one_of("user", users), names("other ", users.size))
  allowed = rule_table("before", [staff.pass()])
  (before, after, stopped, ways) = match kind {
    0 => (allowed, rule_table("after", [again.pass()]), 0, 1)
    1 => (allowed, filter("after", [one_of("user", others)]), 0, 1)
    2 => (allowed, filter("after", [one_of("user", others + users[..1_000])]), 0, 2)
    3 => (allowed, rule_table("after", [one_of("user", users[1_000..]).pass()]), 0, 2)
    4 => (allowed, filter("after", [one_of("user", ["user 0", "user 1"])]), 0, 2)
    5 => (filter("before", [none_of("user", users)]), filter("after", [staff]), 1, 1)
    6 => (filter("before", [one_of("user", ["user 1"])]), filter("after", [staff]), 1, 2)
    else =>
      (filter("before", [one_of("user", others)]), filter("after", [one_of("user", others)]), 1, 1)
  }

  Routing { tables, through, lost } = drawn_routing(edit rng)
  measure("lists of kind {kind}", before.then(tables).then(after), stopped + ways * through + lost)
}

// Two long lists, on either side of many routes. Whoever passes the strict one passes the other.
fn drawn_nested_lists(seed: Int) {
  var rng = random.new(seed)
  var users = names("user ", 30_000)
  rng.shuffle(edit users)
  cut = 10_000 + rng.below(2) * 100
  (strict, loose) = match rng.below(3) {
    0 => (one_of("user", users[..10_000]), one_of("user", users[..cut].reversed()))
    1 => (none_of("user", users[..cut]), none_of("user", users[..10_000].reversed()))
    else => (one_of("user", users[..10_000]), none_of("user", users[20_000..]))
  }

  routes = names("/", 2_000).map(path => one_of("path", [path]).pass())
  is_strict_first = rng.below(2) == 0
  (first, last) = if is_strict_first { (strict, loose) } else { (loose, strict) }
  all = rule_table("first", [first.pass()])
    .then(rule_table("routes", routes))
    .then(rule_table("last", [last.pass()]))

  // An input is lost if it has no route, or if the last list is the first to refuse it.
  loses_some = not is_strict_first and strict != loose
  measure("nested lists", all, 1 + routes.size * if loses_some { 2 } else { 1 })
}

fn main() {
  listed_then_looked_up()
  suspended()
  listed_twice()

  for seed in 0..4 { drawn_used_up_list(seed) }
  for seed in 0..4 { drawn_suspended(seed, way: seed) }
  for seed in 0..8 { drawn_listed_twice(seed, kind: seed) }
  for seed in 6..10 { drawn_nested_lists(seed) }
}
