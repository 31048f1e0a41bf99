// Listings, which are the values, ranges and subnets that a test names.

import ./meaning { in_range, in_subnet, is_given, is_listed }
import ./points { Point, first_address, point_in, point_of, spelling, text_of }
import ./ranges { Range, Subnet, range_in, subnets_in }
import ./spans { Span, Spans, is_in }
import ./words { shown_in_list }

// A listing with more values and spans than this is a large set. To read or copy one takes long
// enough that flattening avoids it where it can, and otherwise counts it as effort.
internal const max_small_listing = 32

pub type Listing {
  // The exact values. These stay exact, even if they're beside or inside a range or a subnet.
  pub readonly values: Set<Text>,

  // The ranges and subnets.
  internal readonly spans: Spans,

  // Those together with each exact value that's a number or an address, so that another listing's
  // spans needn't be compared with every value.
  points: Spans,
}
  claim every point: Point {
    is_in(point, @points.all) == (is_in(point, @spans.all) or is_spelled(point, @values))
  }

Listing is Equal

spec fn is_spelled(point: Point, values: Set<Text>) -> Bool {
  any value in values { point_in(value) == point }
}

internal fn Listing.new(values: [Text], ranges: [Range], subnets: [Subnet]) -> Listing {
  claim every text: Text {
    is_listed(result, text) == is_given(values, ranges, subnets, text)
  }

  spans = ranges.map(range => range.span()) + subnets.map(subnet => subnet.span())
  listing_of(Set.of(values), Spans.of(spans))
}

fn listing_of(take values: Set<Text>, take spans: Spans) -> Listing {
  claim identical(result.values, old values) and result.spans == old spans

  var points = copy spans.all
  for value in values {
    invariant every point: Point {
      is_in(point, points)
        == (is_in(point, spans.all)
          or (values.has(spelling(point)) and not _rest.has(spelling(point))))
    }

    if point_of(value) is some(point) { points.push(Span { first: point, last: point }) }
  }

  Listing { values, spans, points: Spans.of(points) }
}

// Returns the fewest ranges that hold the listed spans of numbers, in rising order.
pub fn Listing.ranges(self) -> List<Range> {
  claim every text: Text {
    (any range in result { in_range(range, text) })
      == (point_in(text) is some(point) and point < first_address and is_in(point, @spans.all))
  }

  @spans.all.filter_map(range_in)
}

// Returns the fewest subnets that hold the listed spans of addresses, in rising order.
pub fn Listing.subnets(self) -> List<Subnet> {
  claim every text: Text {
    (any subnet in result { in_subnet(subnet, text) })
      == (point_in(text) is some(point) and point >= first_address and is_in(point, @spans.all))
  }

  @spans.all.flat_map(subnets_in)
}

// Returns true if the text is one of the values, or is in one of the ranges or subnets.
pub fn Listing.has(self, text: Str) -> Bool {
  claim result == is_listed(self, text)

  @values.has(text) or (@has_spans() and point_of(text) is some(point) and @spans.has(point))
}

internal fn Listing.has_spans(self) -> Bool { not @spans.is_empty() }

// How many values and spans are kept, however wide the spans are.
internal fn Listing.pieces(self) -> Int { @values.size + @spans.all.size }

// Returns a value from one of the pieces, if there are that many.
internal fn Listing.sample(self, at: Int = 0) -> Text? {
  claim (result is none) == not (0 <= at < @pieces())
  claim if result is some(text) { is_listed(self, text) }

  if 0 <= at < @values.size { return @values.key_at(at) }
  text_of((try @spans.all.get(at - @values.size)).first)
}

internal fn Listing.first_half(self) -> Listing {
  values: List<Text> = List.filled_by(@values.size / 2, at => @values.key_at(at))
  listing_of(Set.of(values), Spans.of(@spans.all[..@spans.all.size / 2]))
}

internal fn Listing.has_all(self, other: Listing) -> Bool {
  claim if result {
    every text: Text { is_listed(self, text) or not is_listed(other, text) }
  }

  @points.has_all(other.spans)
    and if @has_spans() {
      other.values.all(value => @has(value))
    } else {
      @values.has_all(other.values)
    }
}

internal fn Listing.has_any(self, other: Listing) -> Bool {
  claim result or every text: Text { not (is_listed(self, text) and is_listed(other, text)) }

  @values.has_any(other.values) or @spans.has_any(other.points) or other.spans.has_any(@points)
}

internal fn Listing.union(take self, other: Listing) -> Listing {
  claim every text: Text {
    is_listed(result, text) == (is_listed(old self, text) or is_listed(other, text))
  }

  Listing { values, spans, points } = take self
  Listing {
    values: values.union(other.values),
    spans: spans.union(other.spans),
    points: points.union(other.points),
  }
}

internal fn Listing.intersection(self, other: Listing) -> Listing {
  claim every text: Text {
    is_listed(result, text) == (is_listed(self, text) and is_listed(other, text))
  }

  var values = @values.intersection(other.values)
  spans = @spans.intersection(other.spans)
  points = @points.intersection(other.points)

  // A shared point that isn't in the spans of both is an exact value of one, so these are few.
  if @has_spans() or other.has_spans() { values.extend(texts_of(points.without(spans))) }
  Listing { values, spans, points }
}

fn texts_of(points: Spans) -> List<Text> {
  claim every text: Text {
    result.has(text) == (point_in(text) is some(point) and is_in(point, points.all))
  }

  var texts = List<Text>()
  for span in points.all {
    for point in span.first..span.last + 1 { texts.push(text_of(point)) }
  }

  texts
}

// Returns a new listing, of what this one lists and `unwanted` doesn't.
internal fn Listing.without(self, unwanted: Listing) -> Listing {
  claim every text: Text {
    is_listed(result, text) == (is_listed(self, text) and not is_listed(unwanted, text))
  }

  Listing {
    values: @values.filter(value => not unwanted.has(value)),
    spans: @spans.without(unwanted.points),
    points: @points.without(unwanted.points),
  }
}

// The same, but this reuses the listing and only visits the smaller set of values, since a search
// may take a large one apart a value at a time. The values that are left may change their order.
internal fn Listing.without_in_place(take self, unwanted: Listing) -> Listing {
  claim every text: Text {
    is_listed(result, text) == (is_listed(old self, text) and not is_listed(unwanted, text))
  }

  if @values.size <= unwanted.values.size or unwanted.has_spans() { return @without(unwanted) }

  var values = take @values
  for value in unwanted.values {
    invariant every text: Text {
      values.has(text)
        == ((old @values).has(text) and (_rest.has(text) or not unwanted.values.has(text)))
    }

    values.swap_remove(value)
  }

  Listing {
    values,
    spans: @spans.without(unwanted.points),
    points: @points.without(unwanted.points),
  }
}

pub Listing is Shown {
  fn text(self) -> Text {
    parts = @values.keys().sorted().map(shown_in_list)
      + @ranges().map(range => "{range}")
      + @subnets().map(subnet => "{subnet}")
    "[{parts.join(", ")}]"
  }
}
