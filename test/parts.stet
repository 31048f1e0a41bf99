// Parts that the scripts build their large arrangements from.

import random
import ruletables {
  Arrangement, Condition, Join, Range, Record, Row, Subnet, anything, one_of, rule_table,
}

pub fn names(prefix: Str, count: Int) -> List<Text> { List.filled_by(count, n => "{prefix}{n}") }

// A condition for each of some numbered values of a field.
pub fn each_value(field: Str, prefix: Str, count: Int) -> List<Condition> {
  names(prefix, count).map(value => one_of(field, [value]))
}

pub fn range(first: Int, last: Int) -> Range { Range(u64(first), u64(last)) }

// An address, counted from 10.0.0.0.
pub fn host(n: Int) -> Text {
  "{10 + (n >> 24)}.{(n >> 16) % 256}.{(n >> 8) % 256}.{n % 256}"
}

// A subnet, counted from 10.0.0.0 among those of its length.
pub fn subnet(n: Int, length: Int) -> Subnet { Subnet("{host(n << (32 - length))}/{length}") }

// Requires a field to be in that subnet.
pub fn in_subnet(field: Str, n: Int, length: Int) -> Condition {
  one_of(field, subnets: [subnet(n, length)])
}

// A condition for each of some /24 subnets that follow one another.
pub fn each_subnet(field: Str, count: Int, first: Int = 0) -> List<Condition> {
  List.filled_by(count, n => in_subnet(field, first + n, 24))
}

// Conditions on one field that don't overlap. They list either exact values or subnets.
pub fn apart(edit rng: random.Rng, field: Str, count: Int) -> List<Condition> {
  if rng.below(2) == 0 { each_value(field, field, count) } else { each_subnet(field, count) }
}

pub fn all_joined(join: Join, parts: [Arrangement]) -> Arrangement {
  :chain(join, Frozen.of(parts[0]), parts[1..])
}

// A table that drops what matches any of these, and passes the rest.
pub fn filter(name: Str, unwanted: [Condition]) -> Arrangement {
  rule_table(name, unwanted.map(condition => condition.drop()) + [anything().pass()])
}

// A table that sends a copy of every input to each subscriber.
pub fn broadcast(subscribers: Int) -> Arrangement {
  copies = names("s", subscribers).map(name => Record.of([("to", name)]))
  rule_table("all", [anything().fan_out(copies)])
}

// A table that only matches inputs from the region that it's named for.
pub fn region(name: Str) -> Arrangement { rule_table(name, [one_of("region", [name]).pass()]) }

// A row for each of these, which gives a field the row's number after a prefix.
pub fn numbered(conditions: [Condition], field: Str, prefix: Str = "") -> List<Row> {
  List.filled_by(conditions.size, n => conditions[n].assign([(field, "{prefix}{n}")]))
}

pub fn routes(paths: [Condition]) -> List<Row> { numbered(paths, "out", "p") }

// A table with a row for each of `count` values of one field, and a last row for other inputs.
pub fn lookup(tested: Str, assigned: Str, count: Int) -> Arrangement {
  rows = numbered(each_value(tested, "", count), assigned)
  rule_table("{tested} to {assigned}", rows + [anything().pass()])
}

// Many routes, which may come after a row for one user, and be followed by some other tables. Each
// way through them either gets to the end or is lost.
pub data Routing { tables: Arrangement, through: Size, lost: Size }

pub fn drawn_routing(edit rng: random.Rng) -> Routing {
  paths = routes(apart(edit rng, "path", 30_000 + rng.below(5_000)))
  own: List<Row> = names("user ", rng.below(2)).map(user => one_of("user", [user]).drop())
  others = names("other ", rng.below(4)).map(name => rule_table(name, [anything().pass()]))
  tables = all_joined(:sequence, [rule_table("routes", own + paths)] + others)
  Routing { tables, through: paths.size, lost: own.size + 1 }
}
