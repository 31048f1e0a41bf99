// Draws compositions whose time should follow their flat rows, and not the product of their parts.

import random
import ruletables { Condition, Join, Record, Row, anything, none_of, one_of, rule_table }
import ./parts { all_joined, apart, broadcast, each_value, filter, names, routes }
import ./timing { measure }

// Each of many tenants has a table of any size, and one join holds them all.
fn tenants(edit rng: random.Rng, join: Join) {
  paths = apart(edit rng, "path", 2 + rng.below(60))
  tables = names("tenant ", (2_000_000 / paths.size).isqrt()).map(name => {
    rows = paths.map(path => path.one_of("tenant", [name]).pass())
    rule_table(name, if join == :sequence { rows + [anything().pass()] } else { rows })
  })

  ways = tables.size * paths.size + if join == :sequence { 1 } else { 0 }
  measure("tenants of {paths.size} rows, {join.name}", all_joined(join, tables), ways)
}

// Many users are each given a tag, and the next table stops them all after at most two of its
// routes.
fn stopped_early(edit rng: random.Rng, way: Int) {
  users = apart(edit rng, "user", 20_000 + rng.below(5_000))
  tags = names("tag ", users.size)
  tagged = List.filled_by(users.size, n => users[n].assign([("tag", tags[n])]))
  stops: List<Condition> = match way {
    0 => [one_of("tag", tags)]
    1 => [none_of("tag", ["ok"])]
    2 => copy users
    else => tags.chunks(1 + rng.below(100)).map(few => one_of("tag", few))
  }

  all = routes(apart(edit rng, "path", 20_000 + rng.below(5_000)))
  ahead = rng.below(3)
  routing = copy all[..ahead] + stops.map(stop => stop.drop()) + all[ahead..]
  tagging = rule_table("tagging", tagged + [anything().assign([("tag", "ok")])])
  ways = users.size * (ahead + 1) + all.size + 1
  measure("stopped by {stops.size} rows", tagging.then(rule_table("routing", routing)), ways)
}

// A broadcast's copies go by a few channels, in any order. A filter drops some senders on them all,
// and may close the first channel.
fn filtered(edit rng: random.Rng) {
  channels = names("channel ", 1 + rng.below(4))
  copies = names("s", 5_000 + rng.below(10_000)).map(name => {
    Record.of([("to", name), ("channel", channels[rng.below(channels.size)])])
  })

  senders = apart(edit rng, "from", 5_000 + rng.below(10_000))
  closed = each_value("channel", "channel ", rng.below(2))
  all = rule_table("all", [anything().fan_out(copies)])
  measure("{copies.size} copies", all.then(filter("spam", senders + closed)), senders.size + 1)
}

// Each subscriber to a broadcast mutes one of a few topics.
fn mutes(edit rng: random.Rng) {
  topics = apart(edit rng, "topic", 5 + rng.below(20))
  subscribers = names("s", 15_000 + rng.below(5_000))
  muted = subscribers.map(name => topics[rng.below(topics.size)].one_of("to", [name]))
  arrangement = broadcast(subscribers.size).then(filter("mutes", muted))
  measure("mutes of {topics.size} topics", arrangement, topics.size + 1)
}

// Some of a long list of users are suspended, by a list or by a row for each, and there are many
// routes. The rows that suspend them may be in either table.
fn suspended(edit rng: random.Rng, way: Int) {
  users = names("user ", 60_000 + rng.below(40_000))
  allowed: List<Row> = [one_of("user", users).pass()]
  paths = routes(apart(edit rng, "path", 40_000 + rng.below(10_000)))
  stops: List<Condition> = match way {
    0 => [one_of("user", users[..users.size - 1 - rng.below(3)])]
    1 => [one_of("user", users[..1 + rng.below(users.size / 2)])]
    else => each_value("user", "user ", 1 + rng.below(1_000))
  }

  dropped = stops.map(stop => stop.drop())
  (access, routing) = if way % 2 == 0 {
    (dropped + allowed, paths)
  } else {
    (allowed, dropped + paths)
  }

  arrangement = rule_table("access", access).then(rule_table("routing", routing))
  measure("suspended by {stops.size} rows", arrangement, stops.size + paths.size + 1)
}

fn main() {
  for seed in 0..4 {
    var rng = random.new(seed)
    tenants(edit rng, Join.all[seed % 3])
    stopped_early(edit rng, seed)
    filtered(edit rng)
    mutes(edit rng)
    suspended(edit rng, seed)
  }
}
