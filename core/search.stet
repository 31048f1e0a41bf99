// The search for an input that a region holds.

part of regions

// Most searches end within this many tries, with an example that's much like their hint. One that
// goes on drops the hint, and does two things to save time:
// - It makes a guess that gets past many rows at once, and then tries inputs that are like it.
// - It halves the large sets that it takes values from, since in a task that has limits, each
//   change to a Frozen set copies all of it.
const quick_tries = 8

// A guess saves about one try for each of its fields. With fewer than this, it's not worth what it
// costs a hard search, whose inputs then run into more rows.
const min_guessed_fields = 32

// Finds examples for the parts that one table divides regions into, and learns as it goes.
type Searcher {
  // The last example for each row, or for none, that took effort to find.
  hints: Map<Size?, Frozen<Record>> = Map(),

  // What all its searches have spent on large sets.
  spent: Effort = no_effort,
}

// Looks for an input that matches a condition and makes a trail's visits, of which `last` is the
// latest. `near` is an input that makes all the others.
fn Searcher.example(
  edit self,
  condition: Condition,
  trail: Trail,
  last: Visit,
  near: Record,
) -> Frozen<Record>? {
  spec visits = trail.visits()
  proved require are_implied(visits, condition)
  claim if result is some(input) {
    accepts(condition, input.entries) and makes_all(visits, input)
  }

  claim if result is none {
    every input: Record {
      not (accepts(condition, input.entries) and makes_all(visits, input))
    }
  }

  (hint, before) = (@hint_for(last, near), @spent)
  found = Frozen.of(try find_example(condition, trail, hint else near, edit @spent))
  if @spent > before { @hints[last.row] = found }
  found
}

// Returns an input to start a search from, if an earlier one took effort. It has that one's values
// for the fields that the table reads, and is otherwise `near`.
fn Searcher.hint_for(self, visit: Visit, near: Record) -> Record? {
  if @hints.is_empty() { return none }
  costly = @hints.get(visit.row) else @hints.value_at(@hints.size - 1)
  table = visit.source.table
  others = near.only(field => not table.reads(visit.changes, field))
  others.changed_by(costly.only(field => table.reads(visit.changes, field)))
}

// Looks for an input that matches `condition`, and that no earlier row takes away from a visit.
//
// It tries one input. If a row takes that, it goes on with the inputs that escape the row. This is
// a satisfiability problem, so tables that are built to be hard can take exponential time.
// It adds to `effort` what it spends on large sets.
fn find_example(condition: Condition, trail: Trail, hint: Record, edit effort: Effort) -> Record? {
  spec visits = trail.visits()
  proved require are_implied(visits, condition)
  claim if result is some(input) {
    accepts(condition, input.entries) and makes_all(visits, input)
  }

  claim if result is none {
    every input: Record {
      not (accepts(condition, input.entries) and makes_all(visits, input))
    }
  }

  var pending: List<Condition> = [condition], quick_tries_left = quick_tries
  var choices = Choices(), near = copy hint
  while pending.pop() is some(rest) {
    decreases work_left(pending, visits)
    invariant every part in pending { part.is_inside(condition) }
    invariant every input: Record {
      if accepts(condition, input.entries) and makes_all(visits, input) {
        any part in pending { accepts(part, input.entries) }
      }
    }

    proof work_is_positive(pending, visits)
    example = rest.example(near) else continue
    Obstacle { row, escapes, cost } =
      next_obstacle(rest, trail, example, choices) else return example
    effort += cost
    if escapes.size > 1 { choices.get_or_insert(row, 0.0) += 1.0 }
    spec whole = rest
    parts = rest.escaping(escapes, halves: quick_tries_left == 0)
    proof work_shrinks(parts, whole, visits, example, escapes)
    pending.append(parts)
    if quick_tries_left == 1 {
      guessed = guess(condition, trail, example)
      near = if guessed.entries.size >= min_guessed_fields { guessed } else { Record.of([]) }
    }

    if quick_tries_left > 0 { quick_tries_left -= 1 }
  }

  none
}

// Changes an input to get it past each row that's in its way, and never goes back on a choice.
fn guess(condition: Condition, trail: Trail, start: Record) -> Record {
  var plan = copy condition, input = copy start
  for visit in reverse trail.last(none) {
    table = visit.source.table
    for at in table.rivals(input, visit.changes, visit.row else table.rows.size) {
      if not table.rows[at].condition.matches_after(visit.changes, input) { continue }
      if plan.escapes(visit.changes, table.rows[at].condition).last() is some(escape) {
        plan = plan.taking(escape, edit input)
      }
    }
  }

  input
}

// A row that takes an input away from a visit, by its table and position, the ways out of it, and
// what they cost.
data Obstacle { row: (Text, Size), escapes: List<Escape>, cost: Effort }

// How often a search has had to choose a way out of each row.
type Choices = Map<(Text, Size), F64>

// A row with few ways out makes a search branch less. But one that keeps coming back is probably
// why the search is failing, and if that goes first, it needn't be met again for each way out of
// the unrelated rows. The power was found by timing tables of random rows.
fn Obstacle.urgency(self, choices: Choices) -> F64 {
  (1.0 + (choices.get(@row) else 0.0)) / F64(@escapes.size).powi(4)
}

// Returns the most urgent row that takes `example` away from a visit, or none if no row does.
fn next_obstacle(
  condition: Condition,
  trail: Trail,
  example: Record,
  choices: Choices,
) -> Obstacle? {
  spec visits = trail.visits()
  claim if result is some(found) {
    must_escape(condition, visits, found.escapes) and are_way_out(found.escapes, visits, example)
  }

  claim if result is none {
    every visit in visits { visit.is_open_to(example) }
  }

  var best: Obstacle? = none, rest: read Trail = trail
  while rest is :after(before, visit) {
    spec left = rest.visits().size

    decreases left
    invariant left <= visits.size and identical(rest.visits(), visits[..left])
    invariant best is not none or every later in visits[left..] { later.is_open_to(example) }

    rows = visit.source.table.rows
    spec arriving = changed(example.entries, visit.changes.entries)
    candidates = visit.source.table.rivals(example, visit.changes, visit.row else rows.size)
    for tried, at in candidates {
      invariant if best is some(found) {
        must_escape(condition, visits, found.escapes)
          and are_way_out(found.escapes, visits, example)
      }

      invariant best is not none or every later in visits[left..] { later.is_open_to(example) }
      invariant best is not none or every earlier in candidates[..tried] {
        earlier < rows.size and not accepts(rows[earlier].condition, arriving)
      }

      if not rows[at].condition.matches_after(visit.changes, example) { continue }
      escapes = condition.escapes(visit.changes, rows[at].condition)
      cost = effort_to_escape(condition, visit.changes, rows[at].condition)
      obstacle = Obstacle { row: (visit.source.name, at), escapes, cost }
      if obstacle.escapes.size <= 1 { return obstacle }
      if best is some(found) and found.urgency(choices) >= obstacle.urgency(choices) { continue }
      best = obstacle
    }

    rest = before.value
  }

  best
}
