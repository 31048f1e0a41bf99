// Remembers what a table did with a region, for other regions that it can't tell from that one.
//
// A table that checks users does the same with each of the 20,000 regions that a table of routes
// has made. Working that out may mean ruling out thousands of rows, or comparing two long lists.

part of regions

// Effort is counted in the values and spans of large sets that are read or copied. Ruling out a row
// takes about as long as this many, and reading one of a region's visits takes less.
const row_effort = 16.0

// It's not worth asking the memo, to save ruling out this many rows.
const asking_cost = 8.0

// A table is largely about some fields if it lists this many of their values for each of its rows.
const min_share = 0.25

// What's learned from dividing regions: the effort that a memo might have saved, and the examples
// that were costly to find, by their rows.
data Notes { effort: F64 = 0.0, examples: Map<Size?, Frozen<Record>> = Map() }

// Returns an input to start the search for a visit's example from, if some search was costly. It
// has that one's values for what the table reads, and is otherwise the region's own example.
fn Notes.hint_for(self, visit: Visit, own: Record) -> Frozen<Record>? {
  if @examples.is_empty() { return none }
  costly = @examples.get(visit.row) else @examples.value_at(@examples.size - 1)
  table = visit.source.table
  others = own.only(field => not table.reads(visit.changes, field))
  Frozen.of(others.changed_by(costly.only(field => table.reads(visit.changes, field))))
}

// A table, the changes to the copies that come to it, and the earlier visits that bear on the
// fields which it reads. Tables go by their names, since comparing them would take too long.
data Question { table: Text, changes: Record, steps: List<Step> }
data Step { table: Text, changes: Record, row: Size? }

// The reach of the inputs that make a question's visits. For each of its rows, `tests` has what a
// region's tests of that row's fields become.
data Answer {
  reach: Reach,
  tests: Map<Size, Condition>,
  visits: ProofOnly<List<Frozen<Visit>>>,
  source: ProofOnly<Source>,
}

// A question is only answered once it has come up twice.
data Topic { answer: Answer?, notes: Notes }

// Asking means reading all of a region's visits, which can take far longer than dividing it. So
// `patience` is how many more visits may be read in vain, and only a costly question renews it.
internal type Memo {
  topics: Map<Question, Topic>,
  patience: F64,

  // The tables that the names in its questions stand for.
  internal readonly sources: ProofOnly<Map<Text, Frozen<Source>>>,
}
  claim every question, topic in @topics {
    topic.answer is not some(answer) or answer.is_to(question, @sources)
  }

internal fn Memo.new(sources: ProofOnly<Map<Text, Frozen<Source>>>) -> Memo {
  claim identical(result.sources, sources)

  Memo { topics: Map(), patience: 0.0, sources }
}

// Divides a region by the row that some copies hit, as `Region.divided` does.
internal fn Memo.divide(
  edit self,
  region: Region,
  source: Frozen<Source>,
  changes: Record,
  count: u64,
) -> List<Region> {
  proved require count > 0
  proved require is_known(source, @sources) and are_known(region.visits, @sources)
  claim identical(@sources, old @sources)
  claim every part in result { are_known(part.visits, @sources) }
  claim refines(result, [region])
  claim every part in result { part.is_step_from(region, source, changes, count) }

  if @patience > 0.0 {
    visits = region.trail.last(none)
    bearing = bearing_on(visits, source.table, changes)
    question = question_of(bearing, source, changes)
    spec sources = @sources
    if edit @topics.get(question) is some(topic) {
      @patience = max(@patience, topic.notes.effort / row_effort)
      if topic.answer is none { topic.answer = region.answer(bearing, source, changes) }
      prove topic.answer is some(answer) and answer.is_to(question, sources)
      prove topic.answer is some(answer) and answer.suits(region, source.table, changes) by {
        if topic.answer is some(kept) {
          answer_suits(kept, question, bearing, region, source, changes, sources)
        }
      }

      var notes = Notes { examples: replace(edit topic.notes.examples, Map()) }
      parts = region.divided(source, changes, count, topic.answer, edit notes)
      topic.notes.examples = take notes.examples
      proof steps_are_known(parts, region, source, changes, count, sources)
      return parts
    }

    @patience -= asking_cost + F64(visits.size)
  }

  var notes = Notes {}
  parts = region.divided(source, changes, count, none, edit notes)
  proof steps_are_known(parts, region, source, changes, count, @sources)
  @note(region, source, changes, notes)
  parts
}

// Keeps a region's question, if dividing it took more effort than asking does.
fn Memo.note(edit self, region: Region, source: Source, changes: Record, take notes: Notes) {
  claim identical(@sources, old @sources)

  worth = notes.effort / row_effort - asking_cost
  if worth < 1.0 { return }
  most = worth.to_int_clamped(0, Size.max_items())
  visits = region.trail.last(most)
  if visits.size == most { return }

  @patience = max(@patience, worth)
  question = question_of(bearing_on(visits, source.table, changes), source, changes)
  _ = @topics.get_or_insert(question, Topic { answer: none, notes })
}

// Returns the visits whose rows test a field that a table reads, and those to tables that are
// largely about such fields. The others can't say much about them.
fn bearing_on(visits: [Frozen<Visit>], table: Table, changes: Record) -> List<Frozen<Visit>> {
  claim are_bearing(result, visits, table, changes)

  visits.filter(visit => visit.bears_on(table, changes))
}

fn Visit.bears_on(self, table: Table, changes: Record) -> Bool {
  claim result or every field: Text {
    every value: Text? { not table.may_read(changes, field) or @permits(field, value) }
  }

  own = @source.table
  if @row is some(at)
      and own.rows.get(at) is some(row)
      and row.condition.tests.any((field, _) => @shares(field, table, changes)) {
    return true
  }

  var listed = 0.0
  for field, pieces in own.fields {
    if @shares(field, table, changes) { listed += pieces }
  }

  listed > min_share * F64(own.rows.size)
}

fn Visit.shares(self, field: Str, table: Table, changes: Record) -> Bool {
  @changes.get(field) is none and table.reads(changes, field)
}

fn question_of(visits: [Frozen<Visit>], source: Source, changes: Record) -> Question {
  claim result.is_about(visits, source, changes)

  steps =
    visits.map(visit => Step { table: visit.source.name, changes: visit.changes, row: visit.row })
  Question { table: source.name, changes, steps }
}

// Divides all the inputs that make some of a region's visits, and keeps what that shows.
fn Region.answer(self, visits: [Frozen<Visit>], source: Frozen<Source>, changes: Record) -> Answer {
  proved require are_bearing(visits, @visits, source.table, changes)
  claim identical(result.visits, visits) and identical(result.source, source)
  claim is_answer(result.reach, result.tests, visits, source.table.rows, changes)

  var notes = Notes {}, tests = Map<Size, Condition>(), may_miss = false
  whole = @widened(visits, source.table, changes)
  parts = whole.divided(source, changes, 1, none, edit notes)
  for done, part in parts {
    invariant every at, own in tests {
      at < source.table.rows.size
        and are_tests_of(own, visits, changes, source.table.rows[at].condition)
    }

    invariant every earlier in parts[..done] {
      if earlier.visits[visits.size].row is some(at) { tests.has(at) } else { may_miss }
    }

    prove part.visits[visits.size].is_made_by(part.example)
    if part.last_visits(1)[0].row is some(at) {
      row = source.table.rows[at].condition
      own = part.condition.only(field => row.tests.has(field) and changes.get(field) is none)
      proof part_has_tests(own, part, whole, source, changes, at)
      tests[at] = own
    } else {
      may_miss = true
    }
  }

  reach = Reach { rows: tests.keys().sorted(), may_miss }
  prove every input: Record {
    if makes_all(visits, input) {
      reach.has(first_row(source.table.rows, changed(input.entries, changes.entries)))
    }
  } by {
    if makes_all(visits, input) {
      prove whole.holds(input)
      prove sorts([whole], input)
      prove sorts(parts, input)
    }
  }

  Answer { reach, tests, visits: proof_only(visits), source: proof_only(source) }
}

// Returns the region of all the inputs that make some of this one's visits. No other visit tests
// a field that the table reads, so those tests are kept, and no large set has to be read for them.
fn Region.widened(self, visits: [Frozen<Visit>], table: Table, changes: Record) -> Region {
  proved require are_bearing(visits, @visits, table, changes)
  claim identical(result.visits, visits)

  others = other_tests(visits, table, changes, proof_only(@example))
  condition = others.overlaid(@condition.only(field => table.reads(changes, field)))
  proof made_from_is_exact(condition, visits, @example)

  var trail = Frozen.of(Trail.start)
  for visit in visits { trail = Frozen.of(Trail.after(trail, visit)) }

  Region {
    condition: Frozen.of(condition),
    visits: proof_only(visits),
    trail,
    example: @example,
    outer: none,
    has_narrowed: true,
  }
}

// Returns what some visits' rows test, apart from the fields that a table reads.
fn other_tests(
  visits: [Frozen<Visit>],
  table: Table,
  changes: Record,
  example: ProofOnly<Record>,
) -> Condition {
  proved require makes_all(visits, example)
  claim every field: Text {
    every value: Text? {
      result.permits(field, value)
        == (table.may_read(changes, field) or all_permit(visits, field, value))
    }
  }

  var all = Condition {}
  for done, visit in visits {
    invariant accepts(all, example.entries)
    invariant every field: Text {
      every value: Text? {
        all.permits(field, value)
          == (table.may_read(changes, field) or all_permit(visits[..done], field, value))
      }
    }

    row = visit.source.table.rows[visit.row else continue]
    own = row.condition.only(field => not table.reads(changes, field))
    prove accepts(own, changed(example.entries, visit.changes.entries))
    all = all.followed_by(visit.changes, own) else panic("the example passes all these tests")
  }

  all
}
