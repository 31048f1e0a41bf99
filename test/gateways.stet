// Draws gateways. An access list only lets in a few ports or subnets, some routing follows, and the
// last table has a row for every one. Its rows for the others should cost next to nothing, so the
// gateway has to be quick, and have as many flat rows as it would without them.

import random
import ruletables {
  Arrangement, Condition, Range, Record, Row, Subnet, anything, flatten, one_of, rule_table,
}
import ./parts { all_joined, apart, each_value, filter, names, numbered, range, routes, subnet }
import ./timing { measure }

const places = 65_536

// What the last table has a row for: each port, each range of ten ports, or each /24.
type Kind = ports | ranges | subnets

// Requires the field "to" to be at one of some places, or with `is_outside` at none of them.
fn at_places(
  base: Condition,
  kind: Kind,
  some_places: [Int],
  is_outside: Bool = false,
) -> Condition {
  var ranges = List<Range>(), subnets = List<Subnet>()
  for n in some_places {
    match kind {
      :ports => ranges.push(range(n, n))
      :ranges => ranges.push(range(10 * n, 10 * n + 9))
      :subnets => subnets.push(subnet(n, 24))
    }
  }

  if is_outside {
    base.none_of("to", [], ranges, subnets)
  } else {
    base.one_of("to", [], ranges, subnets)
  }
}

// The last table's rows, which each send one place to a queue.
fn rows_for(kind: Kind) -> List<Row> {
  conditions = if kind == :ports {
    each_value("to", "", places)
  } else {
    List.filled_by(places, n => at_places(anything(), kind, [n]))
  }

  numbered(conditions, "queue", "q")
}

// Routes that each test for `protocol`, or a staff list and then a row for each of its users.
fn routing(edit rng: random.Rng, protocol: Condition) -> List<Arrangement> {
  count = 500 + rng.below(500)
  if not protocol.tests.is_empty() or rng.below(3) == 0 {
    paths = names("p", count).map(path => protocol.one_of("path", [path]))
    return [rule_table("routes", routes(paths))]
  }

  staff = rule_table("staff", [one_of("user", names("u", count)).pass()])
  [staff, rule_table("accounts", routes(each_value("user", "u", count)))]
}

// A table that tags, filters or copies. It may single out the inputs that match `favored`.
fn small_table(edit rng: random.Rng, name: Str, favored: Condition) -> Arrangement {
  match rng.below(5) {
    0 => rule_table(name, [anything().assign([(name, "seen")])])
    1 => rule_table(name, [anything().fan_out(names("", 2).map(n => Record.of([(name, n)])))])
    2 => rule_table(name, [favored.assign([(name, "favored")]), anything().pass()])
    3 => rule_table(name, [one_of("proto", ["tcp", "udp"]).pass()])
    else => filter(name, apart(edit rng, name, 1 + rng.below(50)))
  }
}

// Drops what has the protocol and isn't at an allowed place, and bans some hosts. If it's plain,
// the hosts come first, and the places are given as ranges or subnets.
fn access_list(
  edit rng: random.Rng,
  protocol: Condition,
  kind: Kind,
  allowed: [Int],
  is_plain: Bool,
) -> Arrangement {
  var unwanted = apart(edit rng, "host", rng.below(50))
  outside = if kind == :ports and not is_plain and rng.below(2) == 0 {
    protocol.none_of("to", allowed.map(n => "{n}"))
  } else {
    at_places(protocol, kind, allowed, is_outside: true)
  }

  unwanted.insert(if is_plain { unwanted.size } else { rng.below(unwanted.size + 1) }, outside)
  filter("acl", unwanted)
}

// The access list allows some places that are open, and `closed_count` more. Those are dropped by
// the last table's first row, or else by a row for each in a table on the way. Unless the gateway
// is plain, its places are apart, and it may have a long list of sites. It's only for one protocol
// if few are closed, as README.md says under Cost.
fn gateway(
  edit rng: random.Rng,
  kind: Kind,
  all_rows: [Row],
  closed_count: Int,
  is_plain: Bool = true,
) {
  (count, gap) = if is_plain { (1 + rng.below(12), 1) } else { (1 + rng.below(60), 2) }
  first = rng.below(places - gap * (closed_count + count))
  allowed = List.filled_by(closed_count + count, n => first + gap * n)
  (closed, open) = (allowed[..closed_count], allowed[closed_count..])
  protocol = if closed.size < 1_000 and rng.below(2) == 0 {
    one_of("proto", ["tcp"])
  } else {
    anything()
  }

  acl = access_list(edit rng, protocol, kind, allowed, is_plain)

  var between = routing(edit rng, protocol), closing = List<Row>()
  if closed.size > 100 or (not closed.is_empty() and rng.below(2) == 0) {
    closing.push(at_places(anything(), kind, closed).drop())
  } else if not closed.is_empty() {
    between.insert(0, filter("closed", closed.map(n => all_rows[n].condition)))
  }

  if not is_plain and rng.below(2) == 0 {
    sites = rule_table("sites", [one_of("site", names("site ", 1_000)).pass()])
    between.insert(rng.below(between.size + 1), sites)
  }

  for name in names("small ", rng.below(4)) {
    small = small_table(edit rng, name, at_places(anything(), kind, open[..1]))
    between.insert(rng.below(between.size + 1), small)
  }

  front = all_joined(:sequence, [acl] + between)
  short = rule_table("last", copy closing + open.map(n => all_rows[n]))
  ways = flatten(front.then(short), 1_000_000).table.rows.size
  shape = "{open.size} of {allowed.size} {kind.name}, {between.size} tables between"
  measure(shape, front.then(rule_table("last", closing + all_rows)), ways)
}

fn main() {
  var rng = random.new(0)
  for kind in Kind.all {
    all_rows = rows_for(kind)
    for _ in 0..8 { gateway(edit rng, kind, all_rows, 0) }
    for scale in 3..8 {
      gateway(edit rng, kind, all_rows, (1 << scale) + rng.below(1 << scale))
    }

    for _ in 0..2 {
      gateway(edit rng, kind, all_rows, 30_000 + rng.below(30_000))
    }

    for _ in 0..6 {
      gateway(edit rng, kind, all_rows, rng.below(2) * 20, is_plain: false)
    }
  }
}
