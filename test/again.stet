// Draws arrangements that check users after routing. What a table does with users doesn't depend on
// their route, so the time should follow the sum of the users and routes, and not their product.

import random
import ruletables { Arrangement, Row, anything, none_of, one_of, rule_table }
import ./parts { all_joined, apart, filter, names, routes }
import ./timing { measure }

// Many routes, which may come after a row for one user, and be followed by some other tables. Each
// way through them either gets to the end or is lost.
data Routing { tables: Arrangement, through: Size, lost: Size }

fn routing(edit rng: random.Rng) -> Routing {
  paths = routes(apart(edit rng, "path", 30_000 + rng.below(5_000)))
  own: List<Row> = names("user ", rng.below(2)).map(user => one_of("user", [user]).drop())
  others = names("other ", rng.below(4)).map(name => rule_table(name, [anything().pass()]))
  tables = all_joined(:sequence, [rule_table("routes", own + paths)] + others)
  Routing { tables, through: paths.size, lost: own.size + 1 }
}

// The later table bans the same users or most of them, in any order, and may have a fallback.
fn banned_twice(edit rng: random.Rng) {
  var users = apart(edit rng, "user", 10_000 + rng.below(5_000))
  before = filter("before", users)
  count = users.size

  rng.shuffle(edit users)
  users.truncate(count - rng.below(2) * 100)
  after = if rng.below(2) == 0 {
    filter("after", users)
  } else {
    rule_table("after", users.map(user => user.drop())).or_else(filter("rest", []))
  }

  Routing { tables, through, lost } = routing(edit rng)
  measure("banned twice", before.then(tables).then(after), count + through + lost)
}

// Each side of the routes has a long list. The later table sorts the users into `ways` kinds.
fn listed_twice(edit rng: random.Rng, kind: Int) {
  var users = names("user ", 60_000 + rng.below(40_000))
  staff = one_of("user", users)
  rng.shuffle(edit users)
  (again, others) = (one_of("user", users), names("other ", users.size))
  allowed = rule_table("before", [staff.pass()])
  (before, after, stopped, ways) = match kind {
    0 => (allowed, rule_table("after", [again.pass()]), 0, 1)
    1 => (allowed, filter("after", [one_of("user", others)]), 0, 1)
    2 => (allowed, filter("after", [one_of("user", others + users[..1_000])]), 0, 2)
    3 => (allowed, rule_table("after", [one_of("user", users[1_000..]).pass()]), 0, 2)
    4 => (allowed, filter("after", [one_of("user", ["user 0", "user 1"])]), 0, 2)
    5 => (filter("before", [none_of("user", users)]), filter("after", [staff]), 1, 1)
    6 => (filter("before", [one_of("user", ["user 1"])]), filter("after", [staff]), 1, 2)
    else =>
      (filter("before", [one_of("user", others)]), filter("after", [one_of("user", others)]), 1, 1)
  }

  Routing { tables, through, lost } = routing(edit rng)
  measure("lists of kind {kind}", before.then(tables).then(after), stopped + ways * through + lost)
}

// The routes are closed to blocked users, though no one row is sure to stop them.
fn blocked_in_parts(edit rng: random.Rng) {
  users = apart(edit rng, "user", 10_000 + rng.below(5_000))
  tagged = users.map(user => user.assign([("tier", "blocked")]))
  tagging = rule_table("tagging", tagged + [anything().assign([("tier", "ok")])])

  paths = apart(edit rng, "path", 20_000 + rng.below(5_000))
  blocked = one_of("tier", ["blocked"])
  stops = [blocked.one_of("vpn", ["yes"]).drop(), blocked.none_of("vpn", ["yes"]).drop()]
  arrangement = tagging.then(rule_table("routing", stops + routes(paths)))
  measure("blocked in parts", arrangement, 2 * users.size + paths.size + 1)
}

fn main() {
  for seed in 0..4 {
    var rng = random.new(seed)
    banned_twice(edit rng)
    listed_twice(edit rng, seed)
    listed_twice(edit rng, seed + 4)
    blocked_in_parts(edit rng)
  }
}
