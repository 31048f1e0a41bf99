// Ranges of numbers and IPv4 subnets, as callers give them and read them back.

import ./points { Point, address_of, first_address, number_of, text_of }
import ./problems { ListError }
import ./spans { Span, is_in }

// The numbers from `first` to `last`, including both.
pub type Range { pub readonly first: u64, pub readonly last: u64 } where first <= last

// The addresses that start with the same `length` bits as `address`, whose other bits are 0.
pub type Subnet { pub readonly address: u32, pub readonly length: Length }
  where Int(address) % (1 << (32 - length)) == 0

pub type Length = Int where 0 <= it <= 32

Range is Equal
Subnet is Equal

pub fn Range.new(first: u64, last: u64) -> Range fails ListError {
  claim if first > last {
    fails :backward_range(start, end) and start == first and end == last
  } else {
    succeeds and result.first == first and result.last == last
  }

  if first > last { fail :backward_range(first, last) }
  Range { first, last }
}

// Reads text such as 10.16.0.0/12.
pub fn Subnet.new(text: Str) -> Subnet fails ListError {
  claim if succeeds { text == result.spelling() }
  claim if fails problem {
    problem is :malformed_subnet(given) | :bits_beyond_length(given) and given == text
  }

  claim every subnet: Subnet { succeeds or text != subnet.spelling() }

  (before, after) = text.cut('/')
  address = address_of(before) else fail :malformed_subnet(text)
  length = length_of(after) else fail :malformed_subnet(text)
  if Int(address) % (1 << (32 - length)) != 0 { fail :bits_beyond_length(text) }
  Subnet { address, length }
}

fn length_of(text: Str?) -> Length? { Length.of(try number_of(try text)) }

pub spec fn Subnet.spelling(self) -> [u8] { ip_dotted(@address) + "/" + decimal(@length) }

internal fn Range.span(self) -> Span { Span { first: @first, last: @last } }

internal fn Subnet.span(self) -> Span {
  first = first_address + @address
  Span { first, last: first + (1 << (32 - @length)) - 1 }
}

// Returns the numbers in a span, if it has any.
internal fn range_in(span: Span) -> Range? {
  claim every point: Point {
    (result is some(range) and range.span().holds(point))
      == (span.holds(point) and point < first_address)
  }

  if span.first >= first_address { return none }
  Range { first: u64(span.first), last: u64(min(span.last, first_address - 1)) }
}

// Returns the addresses in a span as the fewest subnets, in rising order.
internal fn subnets_in(span: Span) -> List<Subnet> {
  claim every point: Point {
    (any subnet in result { subnet.span().holds(point) })
      == (span.holds(point) and point >= first_address)
  }

  var subnets = List<Subnet>(), next = max(span.first, first_address)
  while next <= span.last {
    decreases span.last - next

    // The subnets so far hold just the span's addresses before `next`.
    invariant every point: Point {
      (any subnet in subnets { subnet.span().holds(point) })
        == (max(span.first, first_address) <= point < next)
    }

    subnet = widest_subnet(u32(next - first_address), u32(span.last - first_address))
    subnets.push(subnet)
    next = subnet.span().last + 1
  }

  subnets
}

// Returns the widest subnet that starts at `first` and doesn't go past `last`.
fn widest_subnet(first: u32, last: u32) -> Subnet {
  proved require first <= last
  claim result.address == first and first + (1 << (32 - result.length)) - 1 <= last

  for length in 0..32 {
    size = 1 << (32 - length)
    if Int(first) % size == 0 and first + size - 1 <= last {
      return Subnet { address: first, length }
    }
  }

  Subnet { address: first, length: 32 }
}

pub Range is Shown {
  fn text(self) -> Text { "{@first}-{@last}" }
}

pub Subnet is Shown {
  fn text(self) -> Text { "{text_of(first_address + @address)}/{@length}" }
}
