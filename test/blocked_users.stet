// Many users who are each blocked by a row of their own, and many routes. What happens to a user
// doesn't depend on the route, so time should follow their sum, and not their product.

import random
import ruletables { Condition, anything, none_of, one_of, rule_table }
import ./parts { Routing, apart, drawn_routing, each_subnet, each_value, filter, names, routes }
import ./timing { examine, hits, measure, misses }

fn tagged(shape: Str, users: [Condition], paths: [Condition]) {
  blocked = users.map(user => user.assign([("tier", "blocked")]))
  tagging = rule_table("tagging", blocked + [anything().assign([("tier", "ok")])])
  routing = rule_table("routing", [one_of("tier", ["blocked"]).drop()] + routes(paths))
  examine(shape, tagging.then(routing), users.size + paths.size + 1, flat => {
    hits(flat)["tagging"][users.size] == paths.size + 1
      and hits(flat)["routing"][0] == users.size
      and misses(flat)["routing"] == 1
  })
}

// Many users are each given a tag, and the next table stops them all after at most two of its
// routes.
fn drawn_stopped_early(seed: Int, way: Int) {
  var rng = random.new(seed)
  users = apart(edit rng, "user", 20_000 + rng.below(5_000))
  tags = names("tag ", users.size)
  tagged = List.filled_by(users.size, n => users[n].assign([("tag", tags[n])]))
  stops: List<Condition> = match way {
    0 => [one_of("tag", tags)]
    1 => [none_of("tag", ["ok"])]
    2 => copy users
    else => tags.chunks(1 + rng.below(100)).map(few => one_of("tag", few))
  }

  all = routes(apart(edit rng, "path", 20_000 + rng.below(5_000)))
  ahead = rng.below(3)
  routing = copy all[..ahead] + stops.map(stop => stop.drop()) + all[ahead..]
  tagging = rule_table("tagging", tagged + [anything().assign([("tag", "ok")])])
  ways = users.size * (ahead + 1) + all.size + 1
  measure("stopped by {stops.size} rows", tagging.then(rule_table("routing", routing)), ways)
}

// The routes are closed to blocked users, though no one row is sure to stop them.
fn drawn_blocked_in_parts(seed: Int) {
  var rng = random.new(seed)
  users = apart(edit rng, "user", 10_000 + rng.below(5_000))
  tagged = users.map(user => user.assign([("tier", "blocked")]))
  tagging = rule_table("tagging", tagged + [anything().assign([("tier", "ok")])])

  paths = apart(edit rng, "path", 20_000 + rng.below(5_000))
  blocked = one_of("tier", ["blocked"])
  stops = [blocked.one_of("vpn", ["yes"]).drop(), blocked.none_of("vpn", ["yes"]).drop()]
  arrangement = tagging.then(rule_table("routing", stops + routes(paths)))
  measure("blocked in parts", arrangement, 2 * users.size + paths.size + 1)
}

fn banned_twice() {
  banned = filter("banned", each_value("user", "u", 10_000))
  routing = rule_table("routes", routes(each_value("path", "p", 20_000)))
  examine("banned twice", banned.then(routing).then(banned), 30_001, flat => {
    hits(flat)["banned"][10_000] == 40_001 and misses(flat)["routes"] == 1
  })
}

// The later table bans the same users or most of them, in any order, and may have a fallback.
fn drawn_banned_twice(seed: Int) {
  var rng = random.new(seed)
  var users = apart(edit rng, "user", 10_000 + rng.below(5_000))
  before = filter("before", users)
  count = users.size

  rng.shuffle(edit users)
  users.truncate(count - rng.below(2) * 100)
  after = if rng.below(2) == 0 {
    filter("after", users)
  } else {
    rule_table("after", users.map(user => user.drop())).or_else(filter("rest", []))
  }

  Routing { tables, through, lost } = drawn_routing(edit rng)
  measure("banned twice", before.then(tables).then(after), count + through + lost)
}

fn main() {
  tagged("tagged users", each_value("user", "u", 10_000), each_value("path", "p", 20_000))
  tagged("tagged subnets", each_subnet("src", 5_000), each_subnet("dst", 5_000, first: 10 << 16))
  banned_twice()

  for seed in 4..8 { drawn_stopped_early(seed, way: seed % 4) }
  for seed in 4..8 { drawn_blocked_in_parts(seed) }
  for seed in 0..4 { drawn_banned_twice(seed) }
}
