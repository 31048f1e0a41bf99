// Gateways. An access list only lets in a few ports or subnets, some routing follows, and the last
// table has a row for every one. Its rows for the others should cost next to nothing, so the
// gateway has to be quick, and have as many flat rows as it would without them.

import random
import ruletables {
  Arrangement, Condition, Range, Record, Row, Subnet, anything, flatten, none_of, one_of,
  rule_table,
}
import tasks
import ./parts {
  all_joined, apart, each_subnet, each_value, filter, names, numbered, range, routes, subnet,
}
import ./timing { examine, hits, measure, misses, outputs, tight_limits, usual_limits }

fn ports() -> List<Row> { numbered(each_value("port", "", 65_536), "queue", "q") }

// The hits of a table of 65,536 rows, of which just a few in a run have 2,000 each.
fn only_hit(first: Int, last: Int) -> List<u64> {
  List.filled_by(65_536, at => if first <= at <= last { u64(2_000) } else { u64(0) })
}

fn tcp_routes(count: Int) -> Arrangement {
  rule_table("routes", routes(names("p", count).map(path => tcp().one_of("path", [path]))))
}

fn tcp() -> Condition { one_of("proto", ["tcp"]) }

fn tcp_ports() {
  acl = filter("acl", [tcp().none_of("port", ranges: [Range(8000, 8009)])])
  queues = rule_table("ports", ports())
  gateway = acl.then(tcp_routes(2_000)).then(queues)
  examine("TCP throughout", gateway, 20_002, limits: tight_limits, is_right: flat => {
    (hit, missed) = (hits(flat), misses(flat))
    hit["acl"] == [1, 20_001]
      and hit["routes"] == List.filled(2_000, u64(10))
      and hit["ports"] == only_hit(8000, 8009)
      and (missed["routes"], missed["ports"]) == (1, 0)
      and outputs(flat, [("path", "p5"), ("port", "8003"), ("proto", "tcp")])
        == ["\{out=p5, path=p5, port=8003, proto=tcp, queue=q8003}"]
      and outputs(flat, [("path", "p5"), ("port", "8010"), ("proto", "tcp")]).is_empty()
      and is_refused(gateway, 20_001)
  })

  // These take a few milliseconds.
  limits = tasks.Limits { ..usual_limits, cpu: :total(500ms) }
  measure("32 routes", acl.then(tcp_routes(32)).then(queues), 322, limits)
  measure("33 routes", acl.then(tcp_routes(33)).then(queues), 332, limits)
}

fn is_refused(arrangement: Arrangement, max_rows: Size) -> Bool {
  _ = flatten(arrangement, max_rows) catch problem { return problem == :too_many_rows(max_rows) }
  false
}

fn tcp_subnets() {
  acl = filter("acl", [tcp().none_of("dst", subnets: [Subnet("10.1.0.0/21")])])
  zones = rule_table("zones", numbered(each_subnet("dst", 65_536), "zone", "z"))
  gateway = acl.then(tcp_routes(2_000)).then(zones)
  examine("TCP subnets", gateway, 16_002, limits: tight_limits, is_right: flat => {
    hits(flat)["routes"] == List.filled(2_000, u64(8))
      and hits(flat)["zones"] == only_hit(256, 263)
      and outputs(flat, [("dst", "10.1.7.9"), ("path", "p5"), ("proto", "tcp")])
        == ["\{dst=10.1.7.9, out=p5, path=p5, proto=tcp, zone=z263}"]
  })
}

// An access list that bans five hosts, and only allows a range of ports.
fn hosts_and_ports(allowed: Range) -> Arrangement {
  filter("acl", each_value("host", "h", 5) + [none_of("port", ranges: [allowed])])
}

fn accounts() {
  gateway = hosts_and_ports(Range(8000, 8009))
    .then(rule_table("staff", [one_of("user", names("u", 2_000)).pass()]))
    .then(rule_table("accounts", each_value("user", "u", 2_000).map(user => user.pass())))
    .then(rule_table("ports", ports()))
  examine("staff and accounts", gateway, 20_007, limits: tight_limits, is_right: flat => {
    (hit, missed) = (hits(flat), misses(flat))
    hit["staff"] == [20_000]
      and hit["accounts"] == List.filled(2_000, u64(10))
      and (missed["staff"], missed["accounts"], missed["ports"]) == (1, 0, 0)
      and outputs(flat, [("port", "8009"), ("user", "u7")])
        == ["\{port=8009, queue=q8009, user=u7}"]
  })
}

fn closed_ports() {
  closed = one_of("port", ranges: [Range(8000, 8019)]).drop()
  gateway = hosts_and_ports(Range(8000, 8029))
    .then(rule_table("routes", routes(each_value("path", "p", 2_000))))
    .then(rule_table("services", [closed] + ports()))
  examine("closed ports", gateway, 22_007, limits: tight_limits, is_right: flat => {
    hits(flat)["routes"] == List.filled(2_000, u64(11))
      and misses(flat)["routes"] == 1
      and hits(flat)["services"] == [u64(2_000)] + only_hit(8020, 8029)
      and outputs(flat, [("path", "p5"), ("port", "8019")]).is_empty()
      and outputs(flat, [("path", "p5"), ("port", "8020")])
        == ["\{out=p5, path=p5, port=8020, queue=q8020}"]
  })

  most = one_of("port", ranges: [Range(1024, 65_525)]).drop()
  wider = hosts_and_ports(Range(1024, 65_535))
    .then(rule_table("routes", routes(each_value("path", "p", 10_000))))
    .then(rule_table("services", [most] + ports()))
  measure("most ports closed", wider, 110_007, tight_limits)
}

// The same gateways, with allowed ports that aren't one range, or with a long list that stays.
fn other_lists() {
  queues = rule_table("ports", ports())
  scattered = List.filled_by(33, n => Range(u64(10 * n), u64(10 * n + 1)))
  (by_values, by_ranges) =
    (tcp().none_of("port", ["80", "443"]), tcp().none_of("port", ranges: scattered))
  routed = tcp_routes(500).then(queues)
  measure("exact ports", filter("acl", [by_values]).then(routed), 1_002, tight_limits)
  measure("33 ranges", filter("acl", [by_ranges]).then(routed), 33_002, tight_limits)

  staff = rule_table("staff", [one_of("user", names("u", 100_000)).pass()])
  staffed = hosts_and_ports(Range(8000, 8009)).then(staff)
  measure("staff and routes", staffed.then(routed), 5_008, tight_limits)
}

const places = 65_536

// What the last table has a row for: each port, each range of ten ports, or each /24.
type Kind = ports | ranges | subnets

// Requires the field "to" to be at one of some places, or with `is_outside` at none of them.
fn at_places(
  base: Condition,
  kind: Kind,
  some_places: [Int],
  is_outside: Bool = false,
) -> Condition {
  var ranges = List<Range>(), subnets = List<Subnet>()
  for n in some_places {
    match kind {
      :ports => ranges.push(range(n, n))
      :ranges => ranges.push(range(10 * n, 10 * n + 9))
      :subnets => subnets.push(subnet(n, 24))
    }
  }

  if is_outside {
    base.none_of("to", [], ranges, subnets)
  } else {
    base.one_of("to", [], ranges, subnets)
  }
}

// The last table's rows, which each send one place to a queue.
fn rows_for(kind: Kind) -> List<Row> {
  conditions = if kind == :ports {
    each_value("to", "", places)
  } else {
    List.filled_by(places, n => at_places(anything(), kind, [n]))
  }

  numbered(conditions, "queue", "q")
}

// Routes that each test for `protocol`, or a staff list and then a row for each of its users.
fn routing(edit rng: random.Rng, protocol: Condition) -> List<Arrangement> {
  count = 500 + rng.below(500)
  if not protocol.tests.is_empty() or rng.below(3) == 0 {
    paths = names("p", count).map(path => protocol.one_of("path", [path]))
    return [rule_table("routes", routes(paths))]
  }

  staff = rule_table("staff", [one_of("user", names("u", count)).pass()])
  [staff, rule_table("accounts", routes(each_value("user", "u", count)))]
}

// A table that tags, filters or copies. It may single out the inputs that match `favored`.
fn small_table(edit rng: random.Rng, name: Str, favored: Condition) -> Arrangement {
  match rng.below(5) {
    0 => rule_table(name, [anything().assign([(name, "seen")])])
    1 => rule_table(name, [anything().fan_out(names("", 2).map(n => Record.of([(name, n)])))])
    2 => rule_table(name, [favored.assign([(name, "favored")]), anything().pass()])
    3 => rule_table(name, [one_of("proto", ["tcp", "udp"]).pass()])
    else => filter(name, apart(edit rng, name, 1 + rng.below(50)))
  }
}

// Drops what has the protocol and isn't at an allowed place, and bans some hosts. If it's plain,
// the hosts come first, and the places are given as ranges or subnets.
fn access_list(
  edit rng: random.Rng,
  protocol: Condition,
  kind: Kind,
  allowed: [Int],
  is_plain: Bool,
) -> Arrangement {
  var unwanted = apart(edit rng, "host", rng.below(50))
  outside = if kind == :ports and not is_plain and rng.below(2) == 0 {
    protocol.none_of("to", allowed.map(n => "{n}"))
  } else {
    at_places(protocol, kind, allowed, is_outside: true)
  }

  unwanted.insert(if is_plain { unwanted.size } else { rng.below(unwanted.size + 1) }, outside)
  filter("acl", unwanted)
}

// The access list allows some places that are open, and `closed_count` more. Those are dropped by
// the last table's first row, or else by a row for each in a table on the way. Unless the gateway
// is plain, its places are apart, and it may have a long list of sites. It's only for one protocol
// if few are closed, as README.md says under Cost.
fn drawn_gateway(
  edit rng: random.Rng,
  kind: Kind,
  all_rows: [Row],
  closed_count: Int,
  is_plain: Bool = true,
) {
  (count, gap) = if is_plain { (1 + rng.below(12), 1) } else { (1 + rng.below(60), 2) }
  first = rng.below(places - gap * (closed_count + count))
  allowed = List.filled_by(closed_count + count, n => first + gap * n)
  (closed, open) = (allowed[..closed_count], allowed[closed_count..])
  protocol = if closed.size < 1_000 and rng.below(2) == 0 {
    one_of("proto", ["tcp"])
  } else {
    anything()
  }

  acl = access_list(edit rng, protocol, kind, allowed, is_plain)

  var between = routing(edit rng, protocol), closing = List<Row>()
  if closed.size > 100 or (not closed.is_empty() and rng.below(2) == 0) {
    closing.push(at_places(anything(), kind, closed).drop())
  } else if not closed.is_empty() {
    between.insert(0, filter("closed", closed.map(n => all_rows[n].condition)))
  }

  if not is_plain and rng.below(2) == 0 {
    sites = rule_table("sites", [one_of("site", names("site ", 1_000)).pass()])
    between.insert(rng.below(between.size + 1), sites)
  }

  for name in names("small ", rng.below(4)) {
    small = small_table(edit rng, name, at_places(anything(), kind, open[..1]))
    between.insert(rng.below(between.size + 1), small)
  }

  front = all_joined(:sequence, [acl] + between)
  short = rule_table("last", copy closing + open.map(n => all_rows[n]))
  ways = flatten(front.then(short), 1_000_000).table.rows.size
  shape = "{open.size} of {allowed.size} {kind.name}, {between.size} tables between"
  measure(shape, front.then(rule_table("last", closing + all_rows)), ways)
}

fn drawn_gateways() {
  var rng = random.new(0)
  for kind in Kind.all {
    all_rows = rows_for(kind)
    for _ in 0..8 { drawn_gateway(edit rng, kind, all_rows, 0) }
    for scale in 3..8 {
      drawn_gateway(edit rng, kind, all_rows, (1 << scale) + rng.below(1 << scale))
    }

    for _ in 0..2 {
      drawn_gateway(edit rng, kind, all_rows, 30_000 + rng.below(30_000))
    }

    for _ in 0..6 {
      drawn_gateway(edit rng, kind, all_rows, rng.below(2) * 20, is_plain: false)
    }
  }
}

fn main() {
  tcp_ports()
  tcp_subnets()
  accounts()
  closed_ports()
  other_lists()
  drawn_gateways()
}
