// Finds rows that test ranges or subnets, by ruling out many of them at a time.

import ./conditions { Condition, Row, Test }
import ./fields { changed }
import ./meaning { Output, accepts }
import ./records { Entry, Record }

const max_parts = 8

// One row, or else some smaller outlines. Whatever matches one of the rows matches `condition`, and
// their positions are from `first` to `last`.
internal type Outline { condition: Condition, first: Size, last: Size, parts: List<Outline> }
  claim if @parts.is_empty() { @first == @last }
  claim every input: Output {
    every at: Size {
      if offer(@parts, at, input.entries) {
        @first <= at <= @last and accepts(@condition, input.entries)
      }
    }
  }

// The outline has the row at this position, and the input matches it.
internal spec fn Outline.offers(self, at: Int, input: [Entry]) -> Bool {
  if @parts.is_empty() {
    at == @first and accepts(@condition, input)
  } else {
    offer(@parts, at, input)
  }
}

internal spec fn offer(outlines: [Outline], at: Int, input: [Entry]) -> Bool {
  any outline in outlines { outline.offers(at, input) }
}

// The outlines have these rows, and no others.
spec fn are_of(outlines: [Outline], rows: [Row], members: [Size]) -> Bool {
  every input: Output {
    every at: Size {
      offer(outlines, at, input.entries)
        == (members.has(at) and at < rows.size and accepts(rows[at].condition, input.entries))
    }
  }
}

// Returns an outline of some of the rows, which tells them apart by these fields.
internal fn outline_of(rows: [Row], members: [Size], fields: [Text]) -> Outline {
  proved require not members.is_empty() and every at in members { at < rows.size }
  claim are_of([result], rows, members)

  if fields.size <= 1 {
    return outline_around([outline_in_order(rows, members, fields)], [])
  }

  // Each field may let an input into an outline for the sake of a different row. That's rarer if
  // the rows are sorted. But a lookup should also be able to stop at an early row, so they're only
  // sorted within tiers that grow in size.
  var tiers = List<Outline>(), done = 0
  while done < members.size {
    decreases members.size - done
    invariant are_of(tiers, rows, members[..done])

    next = min(2 * done + max_parts, members.size)
    alike = members[done..next].sorted_by(at => samples_of(rows[at].condition, fields))
    tiers.push(outline_in_order(rows, alike, fields))
    done = next
  }

  outline_around(tiers, [])
}

// Returns something that's listed for each of these fields, to sort conditions by.
fn samples_of(condition: Condition, fields: [Text]) -> List<Text> {
  fields.filter_map(field => (try condition.tests.get(field)).listing().sample())
}

fn outline_in_order(rows: [Row], members: [Size], fields: [Text]) -> Outline {
  proved require not members.is_empty() and every at in members { at < rows.size }
  decreases members.size
  claim are_of([result], rows, members)

  if members is [at] {
    return Outline { condition: rows[at].condition, first: at, last: at, parts: [] }
  }

  var parts = List<Outline>(), done = 0
  while done < members.size {
    decreases members.size - done
    invariant are_of(parts, rows, members[..done])

    next = min(done + members.size.ceil_div(max_parts), members.size)
    parts.push(outline_in_order(rows, members[done..next], fields))
    done = next
  }

  // A lookup that starts from the right end soon has a position that rules out the other parts.
  parts.sort_by(part => part.first)
  outline_around(parts, fields)
}

fn outline_around(take parts: List<Outline>, fields: [Text]) -> Outline {
  proved require not parts.is_empty()
  claim every input: Output {
    every at: Size {
      result.offers(at, input.entries) == offer(old parts, at, input.entries)
    }
  }

  var condition = copy parts[0].condition, first = parts[0].first, last = parts[0].last
  for part in parts[1..] {
    condition = condition_around(condition, part.condition, fields)
    first = min(first, part.first)
    last = max(last, part.last)
  }

  Outline { condition, first, last, parts }
}

// Returns a condition on some of these fields that matches all that either of two conditions does.
fn condition_around(one: Condition, other: Condition, fields: [Text]) -> Condition {
  claim every input: Output {
    if accepts(one, input.entries) or accepts(other, input.entries) {
      accepts(result, input.entries)
    }
  }

  var tests = Map<Text, Test>()
  for field in fields {
    if one.tests.get(field) is some(a) and other.tests.get(field) is some(b) {
      tests[field] = a.either(b)
    }
  }

  Condition { tests }
}

// Returns the position of the first row that matches, or `end` if none before that does.
internal fn Outline.first_match(self, input: Record, end: Size) -> Size {
  claim result == end or (result < end and @offers(result, input.entries))
  claim every at: Size { at >= result or not @offers(at, input.entries) }

  if @first >= end or not @condition.matches(input) { return end }
  if @parts.is_empty() { return @first }

  var found = end
  for part in @parts { found = part.first_match(input, found) }
  found
}

// Returns a position before `end` whose row matches once `changes` are made, for a search to get
// past. It's from the first tier that has one, since a few early rows often cover many later ones.
// It's the last there, since of ranges that each reach a little further, the last takes the most.
internal fn Outline.rival(self, input: Record, changes: Record, end: Size) -> Size? {
  spec arriving = changed(input.entries, changes.entries)
  claim if result is some(at) { at < end and @offers(at, arriving) }
  claim if result is none {
    every at in 0..end { not @offers(at, arriving) }
  }

  if @parts.is_empty() { return @last_match(input, changes, 0, end) }
  for tier in @parts {
    if tier.last_match(input, changes, 0, end) is some(at) { return at }
  }

  none
}

// Returns the last position from `start` up to `end` whose row matches once `changes` are made.
fn Outline.last_match(self, input: Record, changes: Record, start: Size, end: Size) -> Size? {
  spec arriving = changed(input.entries, changes.entries)
  claim if result is some(at) { start <= at < end and @offers(at, arriving) }
  claim if result is none {
    every at in start..end { not @offers(at, arriving) }
  }

  if @last < start or @first >= end or not @condition.matches_after(changes, input) { return none }
  if @parts.is_empty() { return @first }

  var found: Size? = none
  for left, part in reverse @parts {
    invariant found is not none or every later in @parts[left..] {
      every at in start..end { not later.offers(at, arriving) }
    }

    found = part.last_match(input, changes, found else start, end) else found
  }

  found
}

// Adds the positions before `end` whose rows might match, once `changes` have been made to an input
// that matches `within`. No row after one that matches them all is needed, so it returns a new end.
// It gives up, and returns none, rather than have more than `most` positions.
internal fn Outline.add_candidates(
  self,
  edit found: List<Size>,
  within: Condition,
  changes: Record,
  end: Size,
  most: Size,
) -> Size? {
  claim result is not none or found.size >= most
  claim every at: Size {
    if (old found).has(at) { found.has(at) }
  }

  claim every at in found { at < end or (old found).has(at) }
  claim if result is some(needed) {
    needed <= end and every input: Record {
      spec arriving = changed(input.entries, changes.entries)
      if accepts(within, input.entries) {
        (needed == end or (needed > 0 and @offers(needed - 1, arriving)))
          and every at in 0..needed { found.has(at) or not @offers(at, arriving) }
      }
    }
  }

  if @first >= end or within.rules_out(changes, @condition) { return end }
  if @parts.is_empty() {
    if found.size >= most { return none }
    found.push(@first)
    return if within.ensures(changes, @condition) { @first + 1 } else { end }
  }

  var needed = end
  for done, part in @parts {
    invariant every at in found { at < end or (old found).has(at) }
    invariant needed <= end and every input: Record {
      spec arriving = changed(input.entries, changes.entries)
      if accepts(within, input.entries) {
        (needed == end or (needed > 0 and offer(@parts, needed - 1, arriving)))
          and every at in 0..needed { found.has(at) or not offer(@parts[..done], at, arriving) }
      }
    }

    needed = try part.add_candidates(edit found, within, changes, needed, most)
  }

  needed
}
