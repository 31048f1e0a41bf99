import random
import ./ranges { Range }

const unchanged = Record.of([])
const names: List<Text> = ["a", "b", "c"]

fn drawn_condition(edit rng: random.Rng) -> Condition {
  var condition = Condition {}
  for field in names.filter(_ => rng.below(8) > 0) {
    first = rng.below(40)
    ranges = [Range(u64(first), u64(first + rng.below(1 << rng.below(6))))]
    values = List.filled_by(rng.below(2), _ => "{rng.below(40)}")
    condition = if rng.below(6) == 0 {
      condition.none_of(field, values, ranges)
    } else {
      condition.one_of(field, values, ranges)
    }
  }

  condition
}

fn drawn_record(edit rng: random.Rng) -> Record {
  Record.of(names.filter(_ => rng.below(4) > 0).map(field => (copy field, "{rng.below(40)}")))
}

test "an outline finds what trying each of its rows does" (seed: u32) {
  var rng = random.new(seed)
  rows = List.filled_by(1 + rng.below(150), _ => drawn_condition(edit rng).pass())
  members = List.filled_by(rows.size, at => Size(at)).filter(at => at == 0 or rng.below(4) > 0)
  outline = outline_of(rows, members, names[..1 + rng.below(2)])

  (input, within, end) =
    (drawn_record(edit rng), drawn_condition(edit rng), rng.below(rows.size + 1))
  changes = if rng.below(2) == 0 { unchanged } else { drawn_record(edit rng) }
  tried = members.filter(at => at < end)
  expect outline.first_match(input, end)
    == (tried.first_where(at => rows[at].condition.matches(input)) else end)
  expect outline.last_match(input, changes, 0, end)
    == tried.last_where(at => rows[at].condition.matches(input.changed_by(changes)))
  if outline.rival(input, changes, end) is some(at) {
    expect tried.has(at) and rows[at].condition.matches(input.changed_by(changes))
  } else {
    expect outline.last_match(input, changes, 0, end) is none
  }

  var found = List<Size>()
  needed = outline.add_candidates(edit found, within, changes, end, members.size)
    else panic("that's all its rows")
  expect needed
    == (tried.first_where(at => within.ensures(changes, rows[at].condition)).map(at => at + 1)
      else end)
  expect found.sorted().filter(at => at < needed) == tried.filter(
    at => at < needed and within.followed_by(changes, rows[at].condition) is not none
  )

  var few = List<Size>()
  most = rng.below(2 * found.size + 1)
  expect outline.add_candidates(edit few, within, changes, end, most)
    == if found.size <= most { needed } else { none }
  expect few == found.first_items(most)
}
