// Times some large tables of ranges and subnets, and checks how many rows each needs.

import random
import ruletables {
  Arrangement, Condition, Record, Subnet, anything, flatten, none_of, one_of, rule_table,
}
import ./parts { each_subnet, host, in_subnet, numbered, range, subnet }
import ./timing { WrongAnswer, measure }

// How many rows a large source table has.
const size = 40_000

fn between(field: Str, first: Int, last: Int) -> Condition {
  one_of(field, ranges: [range(first, last)])
}

// A table whose rows each assign their own number to the field that it's named for.
fn numbering(name: Str, conditions: [Condition]) -> Arrangement {
  rule_table(name, numbered(conditions, name))
}

fn shuffled(take conditions: List<Condition>) -> List<Condition> {
  var rng = random.new(1), all = conditions
  rng.shuffle(edit all)
  all
}

// One address is rewritten, and then every /24 of 10.0.0.0/8 has a route.
fn gateway() {
  nat = rule_table("nat", [
    one_of("dst", ["203.0.113.7"]).assign([("dst", "10.1.2.3")]),
    anything().pass(),
  ])

  routes = each_subnet("dst", 65_536)
  last = [in_subnet("dst", 0, 8), one_of("dst", subnets: [Subnet("0.0.0.0/0")])]
  measure("gateway", nat.then(numbering("out", routes + last)), 65_539)
  measure("gateway, shuffled", nat.then(numbering("out", shuffled(routes) + last)), 65_539)

  flat = flatten(nat.then(numbering("out", routes + last)), 65_539)
  is_right = flat.origins[0].map(origin => "{origin.table} {origin.row}") == ["nat 0", "out 258"]
    and flat.source_hits(List.filled(65_539, u64(1)))["out"][65_536] == 0
    and flat.table.first_match(Record.of([("dst", "nowhere")])) == 65_538
    and flat.table.rows[65_538].copies.is_empty()
  if not is_right { fail WrongAnswer { shape: "gateway" } }
}

// Tables of one field, whose rows overlap in different ways.
fn overlaps() {
  thin = List.filled_by(size, n => between("n", 10 * n, 10 * n + 9))
  measure(
    "covered by ranges",
    numbering("a", shuffled(thin) + [between("n", 0, 10 * size - 1)]),
    size,
  )

  exact = List.filled_by(size, n => one_of("n", ["{n}"]))
  measure("covered by values", numbering("a", exact + [between("n", 0, size - 1)]), size)

  growing = List.filled_by(size, n => between("n", size - n, size + n))
  measure("growing", numbering("a", growing), size)
  measure("shrinking", numbering("a", growing.reversed()), 1)
  measure("sliding", numbering("a", List.filled_by(size, n => between("n", n, size + n))), size)

  wide = List.filled_by(size, n => between("n", 0, 10 * size + n))
  measure("thin, then wide", numbering("a", thin + wide), 2 * size)
  measure("values, then wide", numbering("a", exact + wide), 2 * size)

  outside = List.filled_by(size, n => none_of("n", ranges: [range(n, 2 * size - n)]))
  measure("outside", numbering("a", outside), size)

  // Each subnet comes after its lower half, which comes after its own lower half, and so on.
  nested = [28, 26, 24, 22].flat_map(
    length => List.filled_by(size / 4, n => in_subnet("dst", n << (length - 22), length))
  )
  measure("longest first", numbering("a", nested), size)
}

// Large tables that are composed on one field.
fn composed() {
  routes = numbering("out", shuffled(each_subnet("dst", size)) + [anything()])
  halves = numbering("zone", List.filled_by(2 * size, n => in_subnet("dst", n, 25)))
  measure("subnets, then halves", routes.then(halves), 2 * size + 1)
  measure("halves, then subnets", halves.then(routes), 2 * size)

  hosts = numbering("user", List.filled_by(size, n => one_of("dst", [host(256 * n + 7)])))
  measure("hosts, then subnets", hosts.then(routes), size)
  measure("subnets, then hosts", routes.then(hosts), 2 * size + 1)

  growing = numbering("a", List.filled_by(size, n => between("n", 0, n)))
  sliding = numbering("b", List.filled_by(size, n => between("n", n, size + n)))
  values = numbering("c", List.filled_by(size, n => one_of("n", ["{n}"])))
  assigned = numbering("n", List.filled_by(size, n => one_of("m", ["{n}"])))
  measure("assigned, then growing", assigned.then(growing), size)
  measure("growing, then values", growing.then(values), size)
  measure("growing, twice", growing.then(growing), size)
  faster = numbering("d", List.filled_by(size, n => between("n", 0, 2 * n + 1)))
  measure("faster, then growing", faster.then(growing), size + size / 2)
  measure("sliding, then growing", sliding.then(growing), 2 * size)
  measure("growing, then sliding", growing.then(sliding), size)
}

// Rows that list many subnets, or many addresses.
fn long_lists() {
  routes = numbering("out", each_subnet("dst", size))
  (lower, whole) =
    (List.filled_by(size, n => subnet(2 * n, 25)), List.filled_by(size / 2, n => subnet(2 * n, 24)))
  measure("allow list", numbering("a", [one_of("dst", subnets: lower)]).then(routes), size)
  measure("block list", numbering("a", [none_of("dst", subnets: whole)]).then(routes), size / 2 + 1)

  hosts = List.filled_by(2 * size, n => host(128 * n))
  measure("allowed hosts", numbering("a", [one_of("dst", hosts)]).then(routes), size)

  shared = numbering("a", [one_of("src", subnets: lower)])
  measure("list in every row", shared.then(routes), size + 1)

  countries = List.filled_by(
    200,
    country => one_of("dst", subnets: List.filled_by(200, n => subnet(200 * n + country, 24))),
  )
  measure(
    "countries",
    numbering("country", countries + [in_subnet("dst", 0, 9)]).then(routes),
    size,
  )
}

// Tables that test several fields.
fn access_lists() {
  side = size.isqrt()
  cells = List.filled_by(side * side, n => in_subnet("dst", n / side, 24)
    .one_of("port", ranges: [range(n % side * 10, n % side * 10 + 9)]))
  grid = numbering(
    "a",
    shuffled(cells) + [in_subnet("dst", 0, 17).one_of("port", ranges: [range(5, 1000)])],
  )
  measure("grid", grid, cells.size)
  measure("grid, twice", grid.then(numbering("b", cells)), cells.size)

  var rng = random.new(1)
  rules = List.filled_by(size, n => {
    (length, low) = (8 + 4 * rng.below(5), rng.below(60_000))
    one_of("src", subnets: [subnet(n, 28)])
      .one_of("dst", subnets: [subnet(rng.below(1 << (length - 8)), length)])
      .one_of("port", ranges: [range(low, low + rng.below(5_000))])
      .one_of("protocol", [["tcp", "udp"][rng.below(2)]])
  })

  measure("access list", numbering("a", shuffled(rules) + [anything()]), size + 1)
}

// Wide ranges of three fields, so that a few early rows cover all the others between them.
fn boxes() {
  var rng = random.new(1)
  drawn = List.filled_by(size, _ => List.filled_by(3, _ => {
    middle = rng.below(24)
    (max(middle - rng.below(8), 0), min(middle + rng.below(16), 23))
  }))

  var reached = Set<Int>()
  for cell in 0..24 * 24 * 24 {
    point = [cell % 24, cell / 24 % 24, cell / 24 / 24]
    hit = drawn.find_where(box => [0, 1, 2].all(at => box[at].0 <= point[at] <= box[at].1))
    reached.add(hit else continue)
  }

  conditions = drawn.map(box => {
    var condition = anything()
    for at, (first, last) in box {
      condition = condition.one_of("f{at}", ranges: [range(first, last)])
    }

    condition
  })

  measure("boxes", numbering("a", conditions), reached.size)
}

fn main() {
  gateway()
  overlaps()
  composed()
  long_lists()
  access_lists()
  boxes()
}
