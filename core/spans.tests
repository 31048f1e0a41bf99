import random
import ./points { last_address }

// Few enough points to list, at one end of the line or the other.
fn drawn(edit rng: random.Rng, low: Point) -> List<Span> {
  List.filled_by(rng.below(6), _ => {
    first = rng.below(20)
    Span { first: low + first, last: low + min(19, first + rng.below(6)) }
  })
}

fn points_in(spans: [Span]) -> Set<Point> {
  Set.of(spans.flat_map(span => {
    List.filled_by(Int(span.last - span.first) + 1, n => Point(span.first + n))
  }))
}

test "spans that overlap or touch are joined" {
  spans = [(6, 9), (11, 11), (1, 5), (2, 3)].map(((first, last)) => Span { first, last })
  expect Spans.of(spans).all == [Span { first: 1, last: 9 }, Span { first: 11, last: 11 }]
}

test "spans act as the sets of their points do" (seed: u32) {
  var rng = random.new(seed)
  low: Point = each(0, last_address - 19)
  (left, right) = (drawn(edit rng, low), drawn(edit rng, low))
  (a, b) = (Spans.of(left), Spans.of(right))
  (in_a, in_b) = (points_in(left), points_in(right))

  for n in 0..20 { expect a.has(low + n) == in_a.has(low + n) }
  expect a.has_all(b) == in_a.has_all(in_b) and a.has_any(b) == in_a.has_any(in_b)
  expect points_in(a.union(b).all) == in_a.union(in_b)
  expect points_in(a.intersection(b).all) == in_a.intersection(in_b)
  expect points_in(a.without(b).all) == in_a.difference(in_b)
}
