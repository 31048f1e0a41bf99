// Ranges and subnets, as a caller uses them. core/ranges.tests has the ones that are refused.

import ruletables {
  Arrangement, Condition, Flat, Origin, Range, Record, Row, Subnet, anything, flatten, none_of,
  one_of, rule_table,
}
import ./checks { printed }
import ./model { roomy }

fn between(field: Str, first: u64, last: u64) -> Condition {
  one_of(field, ranges: [Range(first, last)])
}

fn within(field: Str, subnet: Str) -> Condition { one_of(field, subnets: [Subnet(subnet)]) }

// A record with this one field, or with none.
fn having(field: Str, value: Str?) -> Record {
  Record.of([(field, value else return Record.of([]))])
}

fn paths(flat: Flat) -> List<Text> {
  flat.origins.map(origins => origins.map(origin => "{origin.table} {origin.row}").join(", "))
}

fn passing(conditions: [Condition]) -> Arrangement {
  rule_table("{conditions}", conditions.map(condition => condition.pass()))
}

test "a range holds both its ends, and only numbers in plain decimal" {
  (high, other) = (between("port", 1024, 65535), none_of("port", ranges: [Range(1024, 65535)]))
  inside = having("port", each("1024", "65535"))
  expect high.matches(inside) and not other.matches(inside)

  outside = having("port", each(none, "1023", "65536", "01024", "+1024", " 1024", ""))
  expect other.matches(outside) and not high.matches(outside)
}

test "the widest range holds every number that fits in 64 bits, and no address" {
  all = between("n", 0, u64.max_value())
  expect all.matches(having("n", each("0", "18446744073709551615")))
  expect not all.matches(having("n", each("18446744073709551616", "0.0.0.0")))
}

test "a subnet holds both its ends, and only addresses in plain decimal" {
  part = within("dst", "10.16.0.0/12")
  expect part.matches(having("dst", each("10.16.0.0", "10.31.255.255")))
  expect not part.matches(
    having("dst", each("10.15.255.255", "10.32.0.0", "10.016.0.1", "10.16.0.0/12"))
  )
}

test "the widest subnet holds every address, and no number" {
  all = within("dst", "0.0.0.0/0")
  expect all.matches(having("dst", "255.255.255.255"))
  expect not all.matches(having("dst", each(none, "256.0.0.0", "7")))
}

fn gateway() -> Arrangement {
  acl = rule_table("acl", [
    within("src", "10.9.0.0/16").drop(),
    one_of("port", ["22"], [Range(8000, 8999)]).pass(),
  ])

  nat = rule_table("nat", [
    one_of("dst", ["203.0.113.7"]).assign([("dst", "10.1.2.3")]),
    anything().pass(),
  ])

  routes = rule_table("routes", [
    within("dst", "10.1.0.0/16").assign([("out", "a")]),
    within("dst", "10.0.0.0/8").assign([("out", "b")]),
    within("dst", "10.1.2.0/24").assign([("out", "c")]),
  ])

  acl.then(nat).then(routes.or_else(rule_table("up", [anything().assign([("out", "up")])])))
}

test "a gateway needs just five rows, and a longer subnet doesn't beat an earlier row" {
  expect flatten(gateway(), 4) fails :too_many_rows(4)
  expect paths(flatten(gateway(), 5)) == [
    "acl 0",
    "acl 1, nat 0, routes 0",
    "acl 1, nat 1, routes 0",
    "acl 1, nat 1, routes 1",
    "acl 1, nat 1, up 0",
  ]
}

test "a gateway routes by the address that it has assigned" {
  input = Record.of([("dst", "203.0.113.7"), ("port", "8080"), ("src", "10.8.0.1")])
  expect flatten(gateway(), 5).table.run(input).map(output => "{output}")
    == [`{dst=10.1.2.3, out=a, port=8080, src=10.8.0.1}`]
}

test "a gateway's hits are counted for its own tables" {
  hits = flatten(gateway(), 5).source_hits([1, 10, 100, 1000, 10000])
  expect hits["acl"] == [1, 11110] and hits["nat"] == [10, 11100]
  expect hits["routes"] == [110, 1000, 0] and hits["up"] == [10000]
}

fn ports_around(middle: [Text]) -> Arrangement {
  passing([
    between("port", 1, 5),
    one_of("port", middle),
    between("port", 8, 10),
    between("port", 1, 10),
  ])
}

test "ranges and values cover a row between them" {
  expect flatten(ports_around(["6", "7"]), 3).table.rows.size == 3

  flat = flatten(ports_around(["6"]), roomy)
  expect flat.table.rows.size == 4 and flat.examples[3].get("port") == "7"
}

test "two halves cover a subnet" {
  subnets = ["10.0.0.0/25", "10.0.0.128/25", "10.0.0.0/24"]
  expect flatten(passing(subnets.map(subnet => within("dst", subnet))), 2).table.rows.size == 2
}

test "what's left of a subnet is the fewest subnets" {
  second = passing([none_of("dst", subnets: [Subnet("10.0.0.0/26")])])
  expect printed(flatten(passing([within("dst", "10.0.0.0/24")]).then(second), roomy))
    == [`dst in [10.0.0.64/26, 10.0.0.128/25] => {}`, "dst in [10.0.0.0/24] => drop"]
}

test "what's left of a range is the fewest ranges, which a program can read" {
  flat = flatten(passing([between("port", 1, 100)]).then(passing([none_of("port", ["50"])])), roomy)
  expect printed(flat) == [`port in [1-49, 51-100] => {}`, "port in [1-100] => drop"]

  :one_of(listing) = flat.table.rows[0].condition.tests["port"] else panic("it lists what's left")
  expect listing.ranges().map(range => (range.first, range.last)) == [(1, 49), (51, 100)]
  expect listing.values.is_empty() and listing.subnets().is_empty()
}

test "every address but one is 32 subnets" {
  others = within("dst", "0.0.0.0/0").none_of("dst", ["10.0.0.1"])
  listing = flatten(passing([others]), roomy).table.rows[0].condition.tests["dst"].listing()
  expect listing.values.is_empty() and listing.ranges().is_empty()

  subnets = listing.subnets().map(subnet => "{subnet}")
  expect subnets.size == 32
  expect [subnets[0], subnets[2], subnets[31]] == ["0.0.0.0/5", "10.0.0.0/32", "128.0.0.0/1"]
}

test "exact values stay exact inside a range" {
  marking = rule_table("marking", [one_of("n", ["50", "51"]).assign([("hit", "yes")])])
  expect printed(flatten(passing([between("n", 1, 100)]).then(marking), roomy))
    == [`n in [50, 51] => {hit=yes}`, "n in [1-100] => drop"]
}

test "a range is the same table as its parts, but not as its exact values" {
  whole = rule_table("ports", [between("port", 1, 3).pass()])
  exact = rule_table("ports", [one_of("port", ["1", "2", "3"]).pass()])
  expect flatten(whole.beside(exact), roomy) fails :name_reused("ports")

  parts = rule_table("ports", [one_of("port", ranges: [Range(1, 2), Range(3, 3)]).pass()])
  flat = flatten(whole.beside(parts), roomy)
  expect printed(flat) == [`port in [1-3] => {}`]
  expect flat.origins == [[Origin { table: "ports", row: 0, times: 2 }]]
}

test "text that looks like a range or a subnet stays exact" {
  alike = one_of("q", ["1-5", "10.0.0.0/8"])
  expect "{alike.assign([("z", "1-5")])}" == `q in ["1-5", "10.0.0.0/8"] => {z=1-5}`
  expect alike.matches(having("q", each("1-5", "10.0.0.0/8")))
  expect not alike.matches(having("q", each("3", "10.0.0.1")))
}
