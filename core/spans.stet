// Sets of points, whose size in memory doesn't depend on how many points they hold.

import ./points { Point }

// The points from `first` to `last`, including both.
pub data Span { first: Point, last: Point } where first <= last

// The spans rise, with a gap after each. So no fewer could hold the same points, and sets with the
// same points are equal.
pub type Spans { pub readonly all: List<Span> = [] }
  claim are_apart(@all)

Spans is Equal

pub spec fn are_apart(spans: [Span]) -> Bool {
  every j in 0..spans.size {
    every i in 0..j { spans[i].last + 1 < spans[j].first }
  }
}

pub spec fn Span.holds(self, point: Int) -> Bool { @first <= point <= @last }

pub spec fn is_in(point: Int, spans: [Span]) -> Bool {
  any span in spans { span.holds(point) }
}

// The spans may overlap, and come in any order.
internal fn Spans.of(take spans: List<Span>) -> Spans {
  claim every point: Point { is_in(point, result.all) == is_in(point, old spans) }

  rising = spans.sorted_by(span => span.first)
  var all = List<Span>()
  for done, span in rising {
    invariant every kept in all {
      every later in rising[done..] { kept.first <= later.first }
    }

    invariant every point: Point { is_in(point, all) == is_in(point, rising[..done]) }

    if all.last() is some(top) and span.first <= top.last + 1 {
      all[all.size - 1] = Span { first: top.first, last: max(top.last, span.last) }
    } else {
      all.push(span)
    }
  }

  Spans { all }
}

internal fn Spans.is_empty(self) -> Bool { @all.is_empty() }

// Returns the spans that don't end before this point.
fn Spans.onward(self, point: Point) -> [Span] {
  claim result.size <= @all.size and result == @all[@all.size - result.size..]
  claim every at, span in @all { (span.last < point) == (at < @all.size - result.size) }

  @all[@all.partition_point(span => span.last < point)..]
}

internal fn Spans.has(self, point: Point) -> Bool {
  claim result == is_in(point, @all)

  @onward(point).first() is some(span) and span.first <= point
}

internal fn Spans.has_all(self, other: Spans) -> Bool {
  claim if result {
    every point: Point { is_in(point, @all) or not is_in(point, other.all) }
  }

  other.all.all(part => {
    @onward(part.first).first() is some(span)
      and span.first <= part.first
      and part.last <= span.last
  })
}

internal fn Spans.has_any(self, other: Spans) -> Bool {
  claim result or every point: Point { not (is_in(point, @all) and is_in(point, other.all)) }

  if @all.size < other.all.size {
    @all.any(span => other.meets(span))
  } else {
    other.all.any(span => @meets(span))
  }
}

fn Spans.meets(self, span: Span) -> Bool {
  claim result or every point: Point { not (is_in(point, @all) and span.holds(point)) }

  @onward(span.first).first() is some(own) and own.first <= span.last
}

internal fn Spans.union(self, other: Spans) -> Spans {
  claim every point: Point {
    is_in(point, result.all) == (is_in(point, @all) or is_in(point, other.all))
  }

  Spans.of(@all + other.all)
}

// This only visits the smaller set, and those spans of the larger one that meet it.
internal fn Spans.intersection(self, other: Spans) -> Spans {
  claim every point: Point {
    is_in(point, result.all) == (is_in(point, @all) and is_in(point, other.all))
  }

  if @all.size < other.all.size {
    @without(@without(other))
  } else {
    other.without(other.without(self))
  }
}

internal fn Spans.without(self, unwanted: Spans) -> Spans {
  claim every point: Point {
    is_in(point, result.all) == (is_in(point, @all) and not is_in(point, unwanted.all))
  }

  var all = List<Span>()
  for span in @all { unwanted.add_gaps(edit all, span) }

  Spans { all }
}

// Adds the parts of a span that aren't in this set.
fn Spans.add_gaps(self, edit gaps: List<Span>, within: Span) {
  proved require are_apart(gaps) and every gap in gaps { gap.last + 1 < within.first }
  claim are_apart(gaps) and every gap in gaps { gap.last <= within.last }
  claim every point: Point {
    is_in(point, gaps)
      == (is_in(point, old gaps) or (within.holds(point) and not is_in(point, @all)))
  }

  var first = within.first
  holes = @onward(first)
  for done, hole in holes {
    invariant within.first <= first <= within.last
    invariant every at, other in holes { (other.last < first) == (at < done) }
    invariant every point: Point {
      is_in(point, gaps)
        == (is_in(point, old gaps) or (within.first <= point < first and not is_in(point, @all)))
    }

    if hole.first > within.last { break }
    if hole.first > first { gaps.push(Span { first, last: hole.first - 1 }) }
    if hole.last >= within.last { return }
    first = hole.last + 1
  }

  gaps.push(Span { first, last: within.last })
}
