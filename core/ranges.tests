test "a range can't start above its end" {
  expect Range(9, 8) fails :backward_range(9, 8)
  expect "{Range(8, 8)}" == "8-8"
  expect "{Range(0, u64.max_value())}" == "0-18446744073709551615"
}

test "a malformed subnet is refused by name" {
  given = each("10.0.0.0/33", "10.0.0/8", "010.0.0.0/8", "10.0.0.0/08", "10.0.0.0", "::/0", "")
  expect Subnet(given) fails :malformed_subnet(given)
}

test "a subnet's length is a plain number" {
  given = "10.0.0.0/{each("", "+8", " 8", "8 ", "8/8", "255.0.0.0", "18446744073709551615")}"
  expect Subnet(given) fails :malformed_subnet(given)
}

test "a subnet can't have bits set beyond its length" {
  given = each("10.0.0.1/8", "10.0.0.1/31", "128.0.0.0/0")
  expect Subnet(given) fails :bits_beyond_length(given)
}

test "a subnet prints as it was given" {
  given = each("10.0.0.1/32", "10.16.0.0/12", "0.0.0.0/0", "255.255.255.255/32")
  expect "{Subnet(given)}" == given
}

test "a span may hold both numbers and addresses" {
  span = Span { first: first_address - 2, last: first_address + 2 }
  expect range_in(span) == Range(u64.max_value() - 1, u64.max_value())
  expect subnets_in(span) == [Subnet("0.0.0.0/31"), Subnet("0.0.0.2/32")]
  expect range_in(Subnet("0.0.0.0/0").span()) is none and subnets_in(Range(0, 9).span()).is_empty()
}

// Halves the whole space of addresses until each part is either inside the span or outside it.
fn halved(subnet: Subnet, span: Span) -> List<Subnet> {
  own = subnet.span()
  if own.last < span.first or own.first > span.last { return [] }
  if own.first >= span.first and own.last <= span.last { return [subnet] }
  length = subnet.length + 1
  upper = subnet.address + u32(1 << (32 - length))
  halved(Subnet { address: subnet.address, length }, span)
    + halved(Subnet { address: upper, length }, span)
}

test "a span's addresses are given as the fewest subnets" (a: u32, b: u32) {
  span = Span { first: first_address + min(a, b), last: first_address + max(a, b) }
  expect subnets_in(span) == halved(Subnet("0.0.0.0/0"), span)
}
