// Finds the rows that list an exact value within a range or a subnet, without trying each value.

import ./points { Point, point_in, point_of }
import ./spans { Span }

// For each number or address that a row lists, the point and the row's position. They're in order
// of their points, so those in a span are side by side.
internal type Ruler { points: List<Point>, rows: List<Size> }
  claim @points.size == @rows.size and @points.is_sorted()

internal spec fn Ruler.lists(self, point: Point, at: Int) -> Bool {
  any mark in 0..@points.size { @points[mark] == point and @rows[mark] == at }
}

internal spec fn Ruler.is_below(self, end: Int) -> Bool {
  every at in @rows { at < end }
}

internal fn Ruler.new(by_value: Map<Text, List<Size>>) -> Ruler {
  claim every value, rows in by_value {
    every at in rows {
      point_in(value) is not some(point) or result.lists(point, at)
    }
  }

  claim every end: Size {
    if every _, rows in by_value {
      every at in rows { at < end }
    } {
      result.is_below(end)
    }
  }

  var marks = List<(Point, Size)>()
  for value, rows in by_value {
    invariant every done, listed in by_value { _rest.has(done) or are_marked(done, listed, marks) }
    invariant every mark in marks {
      any _, listed in by_value { listed.has(mark.1) }
    }

    point = point_of(value) else continue
    marks.append(rows.map(at => (point, at)))
  }

  marks.sort_by(mark => mark.0)
  Ruler { points: marks.map(mark => mark.0), rows: marks.map(mark => mark.1) }
}

spec fn are_marked(value: Text, rows: [Size], marks: [(Point, Size)]) -> Bool {
  point = point_in(value) else return true
  every at in rows { marks.has((point, at)) }
}

internal fn Ruler.rows_in(self, span: Span) -> [Size] {
  from self
  claim every end: Size {
    if @is_below(end) {
      every at in result { at < end }
    }
  }

  claim every point: Point {
    every at: Size {
      if span.holds(point) and @lists(point, at) { result.has(at) }
    }
  }

  @rows[
    @points.partition_point(point => point < span.first)..@points.partition_point(
      point => point <= span.last
    )
  ]
}
