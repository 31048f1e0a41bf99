// Times some large arrangements that owners have met, and checks their outputs, hits and misses.

import ruletables {
  Arrangement, Condition, Flat, Range, Record, Row, Subnet, anything, flatten, none_of, one_of,
  rule_table,
}
import tasks
import ./parts {
  all_joined, broadcast, each_subnet, each_value, filter, names, numbered, region, routes,
}
import ./timing { examine, measure, tight_limits, usual_limits }

// The source rows' hits, if every flat row has one.
fn hits(flat: Flat) -> Map<Text, List<u64>> {
  flat.source_hits(List.filled(flat.table.rows.size, u64(1))) catch _ { Map() }
}

fn misses(flat: Flat) -> Map<Text, u64> {
  flat.source_misses(List.filled(flat.table.rows.size, u64(1)), unmatched: 0) catch _ { Map() }
}

fn outputs(flat: Flat, input: [(Text, Text)]) -> List<Text> {
  flat.table.run(Record.of(input)).map(output => "{output}")
}

fn tagged(shape: Str, users: [Condition], paths: [Condition]) {
  blocked = users.map(user => user.assign([("tier", "blocked")]))
  tagging = rule_table("tagging", blocked + [anything().assign([("tier", "ok")])])
  routing = rule_table("routing", [one_of("tier", ["blocked"]).drop()] + routes(paths))
  examine(shape, tagging.then(routing), users.size + paths.size + 1, flat => {
    hits(flat)["tagging"][users.size] == paths.size + 1
      and hits(flat)["routing"][0] == users.size
      and misses(flat)["routing"] == 1
  })
}

fn banned_twice() {
  banned = filter("banned", each_value("user", "u", 10_000))
  routing = rule_table("routes", routes(each_value("path", "p", 20_000)))
  examine("banned twice", banned.then(routing).then(banned), 30_001, flat => {
    hits(flat)["banned"][10_000] == 40_001 and misses(flat)["routes"] == 1
  })
}

fn spam() {
  senders = each_value("from", "x", 1_000)
  examine("spam", broadcast(2_000).then(filter("spam", senders)), 1_001, flat => {
    outputs(flat, [("from", "x7")]).is_empty()
      and outputs(flat, [("from", "ann")]).size == 2_000
      and hits(flat)["spam"] == List.filled(1_001, u64(2_000))
  })

  more = each_value("from", "x", 10_000)
  measure("more spam", broadcast(10_000).then(filter("spam", more)), 10_001)
}

fn mutes() {
  muted = List.filled_by(10_000, n => one_of("to", ["s{n}"]).one_of("topic", ["t{n % 20}"]))
  examine("mutes", broadcast(10_000).then(filter("mutes", muted)), 21, flat => {
    outputs(flat, [("topic", "t3")]).size == 9_500
      and outputs(flat, [("topic", "news")]).size == 10_000
      and hits(flat)["mutes"][10_000] == 200_000
  })
}

fn staff() -> Row { one_of("user", names("u", 100_000)).pass() }

fn many_routes() -> Arrangement {
  rule_table("routes", routes(each_value("path", "p", 50_000)))
}

fn suspended() {
  access = rule_table("access", [one_of("user", ["u0"]).drop(), staff()])
  examine("suspended", access.then(many_routes()), 50_002, flat => {
    outputs(flat, [("path", "p5"), ("user", "u0")]).is_empty()
      and outputs(flat, [("path", "p5"), ("user", "u1")]) == ["\{out=p5, path=p5, user=u1}"]
  })
}

fn listed_twice() {
  allowed = rule_table("staff", [staff()])
  banned = filter("banned", [one_of("user", names("v", 100_000))])
  measure("staff twice", allowed.then(many_routes()).then(allowed), 50_001)
  measure("staff, and not banned", allowed.then(many_routes()).then(banned), 50_001)
}

fn two_regions() {
  tables = List.filled_by(3_000, n => rule_table("f{n}", [one_of("key", ["k{n}"]).pass()]))
  east = region("east").then(all_joined(:fallback, tables))
  west = region("west").then(all_joined(:fallback, tables.reversed()))

  limits = tasks.Limits { cpu: :total(60s), memory: 24 << 20 }
  examine("two regions", east.or_else(west), 6_002, limits: limits, is_right: flat => {
    (hit, missed) = (hits(flat), misses(flat))
    names("f", 3_000).all(name => hit[name] == [2] and missed[name] == 3_001)
      and missed["east"] == 3_001
      and missed["west"] == 0
  })
}

fn tenants() {
  tables = names("t", 500).map(name => {
    rule_table(name, each_value("path", "p", 33).map(path => path.one_of("tenant", [name]).pass()))
  })

  // Under limits, this takes over ten seconds, just as it does with 32 rows each.
  limits = tasks.Limits { ..usual_limits, cpu: :total(60s) }
  examine("tenants", all_joined(:side_by_side, tables), 16_500, limits: limits, is_right: flat => {
    hits(flat).values() == List.filled(500, List.filled(33, u64(1)))
      and misses(flat).values() == List.filled(500, u64(16_467))
  })
}

fn ports() -> List<Row> { numbered(each_value("port", "", 65_536), "queue", "q") }

// The hits of a table of 65,536 rows, of which just a few in a run have 2,000 each.
fn only_hit(first: Int, last: Int) -> List<u64> {
  List.filled_by(65_536, at => if first <= at <= last { u64(2_000) } else { u64(0) })
}

fn tcp_routes(count: Int) -> Arrangement {
  rule_table("routes", routes(names("p", count).map(path => tcp().one_of("path", [path]))))
}

fn tcp() -> Condition { one_of("proto", ["tcp"]) }

fn tcp_ports() {
  acl = filter("acl", [tcp().none_of("port", ranges: [Range(8000, 8009)])])
  queues = rule_table("ports", ports())
  gateway = acl.then(tcp_routes(2_000)).then(queues)
  examine("TCP throughout", gateway, 20_002, limits: tight_limits, is_right: flat => {
    (hit, missed) = (hits(flat), misses(flat))
    hit["acl"] == [1, 20_001]
      and hit["routes"] == List.filled(2_000, u64(10))
      and hit["ports"] == only_hit(8000, 8009)
      and (missed["routes"], missed["ports"]) == (1, 0)
      and outputs(flat, [("path", "p5"), ("port", "8003"), ("proto", "tcp")])
        == ["\{out=p5, path=p5, port=8003, proto=tcp, queue=q8003}"]
      and outputs(flat, [("path", "p5"), ("port", "8010"), ("proto", "tcp")]).is_empty()
      and is_refused(gateway, 20_001)
  })

  // These take a few milliseconds.
  limits = tasks.Limits { ..usual_limits, cpu: :total(500ms) }
  measure("32 routes", acl.then(tcp_routes(32)).then(queues), 322, limits)
  measure("33 routes", acl.then(tcp_routes(33)).then(queues), 332, limits)
}

fn is_refused(arrangement: Arrangement, max_rows: Size) -> Bool {
  _ = flatten(arrangement, max_rows) catch problem { return problem == :too_many_rows(max_rows) }
  false
}

fn tcp_subnets() {
  acl = filter("acl", [tcp().none_of("dst", subnets: [Subnet("10.1.0.0/21")])])
  zones = rule_table("zones", numbered(each_subnet("dst", 65_536), "zone", "z"))
  gateway = acl.then(tcp_routes(2_000)).then(zones)
  examine("TCP subnets", gateway, 16_002, limits: tight_limits, is_right: flat => {
    hits(flat)["routes"] == List.filled(2_000, u64(8))
      and hits(flat)["zones"] == only_hit(256, 263)
      and outputs(flat, [("dst", "10.1.7.9"), ("path", "p5"), ("proto", "tcp")])
        == ["\{dst=10.1.7.9, out=p5, path=p5, proto=tcp, zone=z263}"]
  })
}

// An access list that bans five hosts, and only allows a range of ports.
fn hosts_and_ports(allowed: Range) -> Arrangement {
  filter("acl", each_value("host", "h", 5) + [none_of("port", ranges: [allowed])])
}

fn accounts() {
  gateway = hosts_and_ports(Range(8000, 8009))
    .then(rule_table("staff", [one_of("user", names("u", 2_000)).pass()]))
    .then(rule_table("accounts", each_value("user", "u", 2_000).map(user => user.pass())))
    .then(rule_table("ports", ports()))
  examine("staff and accounts", gateway, 20_007, limits: tight_limits, is_right: flat => {
    (hit, missed) = (hits(flat), misses(flat))
    hit["staff"] == [20_000]
      and hit["accounts"] == List.filled(2_000, u64(10))
      and (missed["staff"], missed["accounts"], missed["ports"]) == (1, 0, 0)
      and outputs(flat, [("port", "8009"), ("user", "u7")])
        == ["\{port=8009, queue=q8009, user=u7}"]
  })
}

fn closed_ports() {
  closed = one_of("port", ranges: [Range(8000, 8019)]).drop()
  gateway = hosts_and_ports(Range(8000, 8029))
    .then(rule_table("routes", routes(each_value("path", "p", 2_000))))
    .then(rule_table("services", [closed] + ports()))
  examine("closed ports", gateway, 22_007, limits: tight_limits, is_right: flat => {
    hits(flat)["routes"] == List.filled(2_000, u64(11))
      and misses(flat)["routes"] == 1
      and hits(flat)["services"] == [u64(2_000)] + only_hit(8020, 8029)
      and outputs(flat, [("path", "p5"), ("port", "8019")]).is_empty()
      and outputs(flat, [("path", "p5"), ("port", "8020")])
        == ["\{out=p5, path=p5, port=8020, queue=q8020}"]
  })

  most = one_of("port", ranges: [Range(1024, 65_525)]).drop()
  wider = hosts_and_ports(Range(1024, 65_535))
    .then(rule_table("routes", routes(each_value("path", "p", 10_000))))
    .then(rule_table("services", [most] + ports()))
  measure("most ports closed", wider, 110_007, tight_limits)
}

// The same gateways, with allowed ports that aren't one range, or with a long list that stays.
fn other_lists() {
  queues = rule_table("ports", ports())
  scattered = List.filled_by(33, n => Range(u64(10 * n), u64(10 * n + 1)))
  (by_values, by_ranges) =
    (tcp().none_of("port", ["80", "443"]), tcp().none_of("port", ranges: scattered))
  routed = tcp_routes(500).then(queues)
  measure("exact ports", filter("acl", [by_values]).then(routed), 1_002, tight_limits)
  measure("33 ranges", filter("acl", [by_ranges]).then(routed), 33_002, tight_limits)

  staffed = hosts_and_ports(Range(8000, 8009)).then(rule_table("staff", [staff()]))
  measure("staff and routes", staffed.then(routed), 5_008, tight_limits)
}

fn main() {
  tcp_ports()
  tcp_subnets()
  accounts()
  closed_ports()
  other_lists()
  tagged("tagged users", each_value("user", "u", 10_000), each_value("path", "p", 20_000))
  tagged("tagged subnets", each_subnet("src", 5_000), each_subnet("dst", 5_000, first: 10 << 16))
  banned_twice()
  spam()
  mutes()
  suspended()
  listed_twice()
  two_regions()
  tenants()
}
