// Remembers what a table did with a region, for other regions that it can't tell from that one.
//
// A table that checks users does the same with each of the 20,000 regions that a table of routes
// has made. Working that out may mean ruling out thousands of rows, or comparing two long lists.

part of regions

// Effort is counted in the values and spans of large sets that are read or copied. Ruling out a row
// takes about as long as this many, and reading one of a region's visits takes less.
const row_effort = 16.0

// It's not worth asking the memo, to save ruling out this many rows.
const asking_cost = 8.0

// What's learned from dividing regions: the effort that a memo might have saved, and the examples
// that were costly to find, by their rows.
data Notes { effort: F64 = 0.0, examples: Map<Size?, Frozen<Record>> = Map() }

// Returns an input to start the search for a visit's example from, if some search was costly. It
// has that one's values for what the table reads, and is otherwise the region's own example.
fn Notes.hint_for(self, visit: Visit, own: Record) -> Frozen<Record>? {
  if @examples.is_empty() { return none }
  costly = @examples.get(visit.row) else @examples.value_at(@examples.size - 1)
  table = visit.source.table
  others = own.only(field => not table.reads(visit.changes, field))
  Frozen.of(others.changed_by(costly.only(field => table.reads(visit.changes, field))))
}

// A table, the changes to the copies that come to it, and the earlier visits that bear on the
// fields which it reads. Tables go by their names, since comparing them would take too long.
data Question { table: Text, changes: Record, steps: List<Step> }
data Step { table: Text, changes: Record, row: Size? }

// The reach of the inputs that make a question's visits. For each of its rows, `tests` has what a
// region's tests of that row's fields become.
data Answer { reach: Reach, tests: Map<Size, Condition> }

// A question is only answered once it has come up twice.
data Topic { answer: Answer?, notes: Notes }

// Asking means reading all of a region's visits, which can take far longer than dividing it. So
// `patience` is how many more visits may be read in vain, and only a costly question renews it.
internal type Memo { topics: Map<Question, Topic>, patience: F64 }

internal fn Memo.new() -> Memo { Memo { topics: Map(), patience: 0.0 } }

// Divides a region by the row that some copies hit, as `Region.divided` does.
internal fn Memo.divide(
  edit self,
  region: Region,
  source: Frozen<Source>,
  changes: Record,
  count: u64,
) -> List<Region> {
  proved require count > 0
  claim refines(result, [region])
  claim every part in result { part.is_step_from(region, source, changes, count) }

  if @patience > 0.0 {
    visits = region.trail.last(none)
    bearing = bearing_on(visits, source.table, changes)
    if edit @topics.get(question_of(bearing, source, changes)) is some(topic) {
      @patience = max(@patience, topic.notes.effort / row_effort)
      if topic.answer is none { topic.answer = region.answer(bearing, source, changes) }

      var notes = Notes { examples: replace(edit topic.notes.examples, Map()) }
      parts = region.divided(source, changes, count, topic.answer, edit notes)
      topic.notes.examples = take notes.examples
      return parts
    }

    @patience -= asking_cost + F64(visits.size)
  }

  var notes = Notes {}
  parts = region.divided(source, changes, count, none, edit notes)
  @note(region, source, changes, notes)
  parts
}

// Keeps a region's question, if dividing it took more effort than asking does.
fn Memo.note(edit self, region: Region, source: Source, changes: Record, take notes: Notes) {
  worth = notes.effort / row_effort - asking_cost
  if worth < 1.0 { return }
  most = worth.to_int_clamped(0, Size.max_items())
  visits = region.trail.last(most)
  if visits.size == most { return }

  @patience = max(@patience, worth)
  question = question_of(bearing_on(visits, source.table, changes), source, changes)
  _ = @topics.get_or_insert(question, Topic { answer: none, notes })
}

// Returns the visits whose rows test a field that a table reads, and those to tables that are
// largely about such fields. The others can't say much about them.
fn bearing_on(visits: [Frozen<Visit>], table: Table, changes: Record) -> List<Frozen<Visit>> {
  visits.filter(visit => {
    own = visit.source.table
    var listed = 0.0
    for field, pieces in own.fields {
      if visit.changes.get(field) is not none or not table.reads(changes, field) { continue }
      if visit.row is some(at) and own.rows[at].condition.tests.has(field) { return true }
      listed += pieces
    }

    4.0 * listed > F64(own.rows.size)
  })
}

fn question_of(visits: [Frozen<Visit>], source: Source, changes: Record) -> Question {
  steps =
    visits.map(visit => Step { table: visit.source.name, changes: visit.changes, row: visit.row })
  Question { table: source.name, changes, steps }
}

// Divides all the inputs that make some of a region's visits, and keeps what that shows.
fn Region.answer(self, visits: [Frozen<Visit>], source: Frozen<Source>, changes: Record) -> Answer {
  var notes = Notes {}, tests = Map<Size, Condition>(), may_miss = false
  for part in @widened(visits, source.table, changes)
      .divided(source, changes, 1, none, edit notes) {
    if part.trail.last(1)[0].row is some(at) {
      own = source.table.rows[at].condition
      tests[at] = part.condition.only(field => own.tests.has(field) and changes.get(field) is none)
    } else {
      may_miss = true
    }
  }

  Answer { reach: Reach { rows: tests.keys().sorted(), may_miss }, tests }
}

// Returns the region of all the inputs that make some of this one's visits. No other visit tests
// a field that the table reads, so those tests are kept, and no large set has to be read for them.
fn Region.widened(self, visits: [Frozen<Visit>], table: Table, changes: Record) -> Region {
  var rest = Condition {}, trail = Frozen.of(Trail.start)
  for visit in visits {
    trail = Frozen.of(Trail.after(trail, visit))
    row = visit.source.table.rows[visit.row else continue]
    others = row.condition.only(field => not table.reads(changes, field))
    rest = rest.followed_by(visit.changes, others) else panic("the example passes these tests")
  }

  condition = rest.overlaid(@condition.only(field => table.reads(changes, field)))
  var outer: Frozen<Condition>? = none
  for visit in visits {
    outer = Frozen.of(visit.trim(outer?.value else condition) else continue)
  }

  Region {
    condition: Frozen.of(condition),
    visits: proof_only(visits),
    trail,
    example: @example,
    outer,
  }
}
