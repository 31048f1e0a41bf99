// Points, which put every number and then every IPv4 address on one line. A range and a subnet are
// then the same kind of thing, and each point is written in just one way.

import addr

// The point of 0.0.0.0. Each number is its own point.
pub const first_address: i128 = 1 << 64
pub const last_address: i128 = first_address + (1 << 32) - 1

pub type Point = i128 where 0 <= it <= last_address

// Plain decimal for a number, and four plain decimals with dots between for an address.
pub spec fn spelling(point: Point) -> [u8] {
  if point < first_address { decimal(point) } else { ip_dotted(point - first_address) }
}

// The point that's written in this way, if any is. The claim says all there is to know about it.
pub spec fn point_in(text: [u8]) -> Point? {
  opaque

  claim every point: Point { (result == point) == (text == spelling(point)) } by {
    reads_back(point)
  }

  point = Point.of(reading(text)) else return none
  if text == spelling(point) { point } else { none }
}

spec fn reading(text: [u8]) -> Int {
  if parsed_ipv4(text) is some(address) and text.has('.') {
    first_address + address
  } else {
    value_of_digits(text, 10)
  }
}

proof fn reads_back(point: Point) {
  claim reading(spelling(point)) == point

  if point < first_address { decimal_back(point) } else { ip_reads4(point - first_address) }
}

internal fn point_of(text: Str) -> Point? {
  claim result == point_in(text)

  if number_of(text) is some(number) { return i128(number) }
  first_address + (try address_of(text))
}

internal fn number_of(text: Str) -> u64? {
  claim every number: u64 { (result == number) == (text == decimal(number)) } by {
    one_decimal(text)
  }

  if text.size > 1 and text[0] == '0' { none } else { text.to_u64() }
}

internal fn address_of(text: Str) -> u32? {
  claim every address: u32 { (result == address) == (text == ip_dotted(address)) } by {
    ip_reads4(address)
  }

  if addr.parse(text) is some(:v4(address)) { address } else { none }
}

internal fn text_of(point: Point) -> Text {
  claim result == spelling(point)

  if point < first_address { return "{u64(point)}" }
  address = Int(point - first_address)
  "{address / 0x100_0000}.{address / 0x1_0000 % 256}.{address / 256 % 256}.{address % 256}"
}
