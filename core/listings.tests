import random

// The points around the last number and the first address, and some text that's neither.
const texts: List<Text> =
  List.filled_by(16, n => text_of(first_address - 8 + n)) + ["", "eve", "0.0.0.00"]

fn drawn(edit rng: random.Rng) -> Listing {
  ranges = List.filled_by(rng.below(3), _ => {
    (a, b) = (u64.max_value() - u64(rng.below(8)), u64.max_value() - u64(rng.below(8)))
    Range(min(a, b), max(a, b))
  })

  subnets = List.filled_by(rng.below(3), _ => {
    bits = rng.below(3)
    Subnet("0.0.0.{(rng.below(8) >> bits) << bits}/{32 - bits}")
  })

  share = 1 + rng.below(8)
  Listing(texts.filter(_ => rng.below(share) == 0), ranges, subnets)
}

fn members(listing: Listing) -> Set<Text> { Set.of(texts.filter(text => listing.has(text))) }

test "listings act as the sets of all their values do" (seed: u32) {
  var rng = random.new(seed)
  (a, b) = (drawn(edit rng), drawn(edit rng))
  (in_a, in_b) = (members(a), members(b))

  expect a.has_all(b) == in_a.has_all(in_b) and a.has_any(b) == in_a.has_any(in_b)
  expect members(a.union(b)) == in_a.union(in_b)
  expect members(a.intersection(b)) == in_a.intersection(in_b)
  expect members(a.without(b)) == in_a.difference(in_b) and a.without_in_place(b) == a.without(b)
  expect Listing(a.values.keys(), a.ranges(), a.subnets()) == a
}

test "a listing prints its values, then its ranges, then its subnets" {
  ranges = [Range(100, 200), Range(20, 30), Range(25, 40)]
  subnets = [Subnet("10.0.1.0/24"), Subnet("9.0.0.0/8"), Subnet("10.0.0.0/24")]
  expect "{Listing(["x", "9", "41"], ranges, subnets)}"
    == "[41, 9, x, 20-40, 100-200, 9.0.0.0/8, 10.0.0.0/23]"
}

test "a value is quoted just if it has the shape of a range or a subnet" {
  alike = each("1-5", "9-8", "01-5", "10.0.0.0/8", "10.0.0.1/8", "256.0.0.0/33")
  expect "{Listing([alike], [], [])}" == "[\"{alike}\"]"

  plain = each("-5", "1-", "2027-01-09", "a-b", "1/2", "10.0.0.1", "10.0.0.0/x", "/8")
  expect "{Listing([plain], [], [])}" == "[{plain}]"
}
