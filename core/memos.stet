// Remembers what a table did with a region, for other regions that it can't tell from that one.
//
// A table that checks users does the same with each of the 20,000 regions that a table of routes
// has made. Working that out may mean ruling out thousands of rows, or comparing two long lists.

part of regions

// To ask the memo a question, apart from reading the region's visits.
const asking_effort = row_effort * 8.0

// To put one row in an answer.
const answering_effort = row_effort * 4.0

// A table is largely about some fields if it lists this many of their values for each of its rows.
const min_share = 0.25

// A table, the changes to the copies that come to it, and the earlier visits that bear on the
// fields which it reads. Tables go by their names, since comparing them would take too long.
data Question { table: Text, changes: Record, steps: List<Step> }
data Step { table: Text, changes: Record, row: Size? }

// The reach of the inputs that make a question's visits. For each of its rows, `tests` has what a
// region's tests of that row's fields become, unless it's easy to see that they're the row's own.
data Answer {
  reach: Reach,
  tests: ReadyTests,
  visits: ProofOnly<List<Frozen<Visit>>>,
  source: ProofOnly<Source>,
}

// What's kept for a question, once it has wasted more effort than it takes to ask.
type Topic {
  searcher: Searcher,

  // What the first region to ask it wasted, which is roughly what an answer saves each time.
  saving: Effort,

  // It's only answered once it has come up twice. It stands for more inputs than a region has, and
  // those may reach far more rows. So an answer may only try as many as `budget` pays for, which
  // grows with what regions waste. If that's too few, it waits for the budget to double.
  answer: Answer? = none,
  budget: Effort,
  last_budget: Effort = no_effort,
}

// A region's parts, how many rows were tried for them, and the effort that an answer might save.
data Outcome { parts: List<Region>, tried: Size, waste: Effort }

// Asking means reading all of a region's visits, which can take far longer than dividing it. So
// `patience` is how much more may be spent on that in vain, and only a costly question renews it.
internal type Memo {
  topics: Map<Question, Topic>,
  patience: Effort,

  // The tables that the names in its questions stand for.
  internal readonly sources: ProofOnly<Map<Text, Frozen<Source>>>,
}
  claim every question, topic in @topics {
    topic.answer is not some(answer) or answer.is_to(question, @sources)
  }

internal fn Memo.new(sources: ProofOnly<Map<Text, Frozen<Source>>>) -> Memo {
  claim identical(result.sources, sources)

  Memo { topics: Map(), patience: no_effort, sources }
}

// Divides a region by the row that some copies hit, and leaves out the parts that have no inputs.
internal fn Memo.divide(
  edit self,
  region: Region,
  source: Frozen<Source>,
  changes: Record,
  count: u64,
) -> List<Region> {
  proved require count > 0
  proved require is_known(source, @sources) and are_known(region.visits, @sources)
  claim identical(@sources, old @sources)
  claim every part in result { are_known(part.visits, @sources) }
  claim refines(result, [region])
  claim every part in result { part.is_step_from(region, source, changes, count) }

  division = Division(region, source, changes, count, region.bounds_for(source.table))
  if @patience > no_effort {
    visits = region.trail.last(none)
    bearing = bearing_on(visits, source.table, changes)
    question = question_of(bearing, source, changes)
    spec sources = @sources
    if edit @topics.get(question) is some(topic) {
      @patience = max(@patience, topic.saving)
      if topic.answer is none and topic.budget >= 2.0 * topic.last_budget {
        topic.last_budget = topic.budget
        topic.answer =
          region.answer(bearing, source, changes, topic.budget.pays_for(answering_effort))
      }

      prove topic.answer is not some(answer) or answer.is_to(question, sources)
      prove topic.answer is not some(answer) or answer.suits(region, source.table, changes) by {
        if topic.answer is some(kept) {
          answer_suits(kept, question, bearing, region, source, changes, sources)
        }
      }

      outcome = outcome_of(division, topic.answer, edit topic.searcher)
      topic.budget += outcome.waste
      return take outcome.parts
    }

    @patience -= asking_effort + visit_effort.times(visits.size)
  }

  var searcher = Searcher {}
  outcome = outcome_of(division, none, edit searcher)
  @note(division, outcome, searcher)
  take outcome.parts
}

// Carries out a division, with the help of an answer if there is one, and measures it.
fn outcome_of(division: Division, answer: Answer?, edit searcher: Searcher) -> Outcome {
  spec table = division.source.table
  proved require answer is not some(known) or known.suits(division.whole, table, division.changes)
  claim refines(result.parts, [division.whole])
  claim every part in result.parts {
    part.is_step_from(division.whole, division.source, division.changes, division.count)
  }

  reach = if answer is some(known) { division.share_of(known.reach) } else { division.reach() }
  ready: read ReadyTests = if answer is some(known) { known.tests } else { no_tests }
  spent_before = searcher.spent
  parts = division.parts(reach, ready, edit searcher)

  // Effort goes on searches, on rows that no input hits, and on comparing large sets.
  rows_hit = parts.count(part => part.trail.ends_in_hit())
  var waste = searcher.spent - spent_before + row_effort.times(reach.rows.size - rows_hit)
  for at in reach.rows {
    if ready.has(at) { continue }
    row = division.source.table.rows[at].condition
    waste += effort_to_pass(division.whole.condition, division.changes, row)
  }

  Outcome { parts, tried: reach.rows.size, waste }
}

// Keeps a region's question, if dividing it wasted more effort than asking takes.
fn Memo.note(edit self, division: Division, outcome: Outcome, take searcher: Searcher) {
  claim identical(@sources, old @sources)

  gain = outcome.waste - asking_effort
  if gain < visit_effort { return }
  most_visits = gain.pays_for(visit_effort)
  visits = division.whole.trail.last(most_visits)
  if visits.size == most_visits { return }

  @patience = max(@patience, gain)
  bearing = bearing_on(visits, division.source.table, division.changes)
  question = question_of(bearing, division.source, division.changes)
  budget = answering_effort.times(outcome.tried) + outcome.waste
  _ = @topics.get_or_insert(question, Topic { searcher, saving: outcome.waste, budget })
}

// Returns the visits whose rows test a field that a table reads, or come just after an allow list
// for one, and those to tables that are largely about such fields. The others seldom say much.
fn bearing_on(visits: [Frozen<Visit>], table: Table, changes: Record) -> List<Frozen<Visit>> {
  claim are_bearing(result, visits, table, changes)

  visits.filter(visit => visit.bears_on(table, changes))
}

fn Visit.bears_on(self, table: Table, changes: Record) -> Bool {
  claim result or every field: Text {
    every value: Text? { not table.may_read(changes, field) or @permits(field, value) }
  }

  own = @source.table
  if @row is some(at)
      and own.rows.get(at) is some(row)
      and row.condition.tests.any((field, _) => @shares(field, table, changes)) {
    return true
  }

  if @row_before() is some(before)
      and before.condition.tests.size == 1
      and before.condition.tests.all(
        (field, test) => test is :none_of(_) and @shares(field, table, changes)
      ) {
    return true
  }

  own.pieces_for(field => @shares(field, table, changes)) > min_share * F64(own.rows.size)
}

fn Visit.shares(self, field: Str, table: Table, changes: Record) -> Bool {
  @changes.get(field) is none and table.reads(changes, field)
}

fn question_of(visits: [Frozen<Visit>], source: Source, changes: Record) -> Question {
  claim result.is_about(visits, source, changes)

  steps =
    visits.map(visit => Step { table: visit.source.name, changes: visit.changes, row: visit.row })
  Question { table: source.name, changes, steps }
}

// Finds what a table does with all the inputs that make some of a region's visits. It's none if
// that would mean trying more than `most` rows.
fn Region.answer(
  self,
  visits: [Frozen<Visit>],
  source: Frozen<Source>,
  changes: Record,
  most: Size,
) -> Answer? {
  proved require are_bearing(visits, @visits, source.table, changes)
  claim if result is some(answer) {
    identical(answer.visits, visits)
      and identical(answer.source, source)
      and is_answer(answer.reach, answer.tests, visits, source.table.rows, changes)
  }

  table = source.table
  whole = @with_only(visits, table, changes)
  division = Division(whole, source, changes, 1, whole.bounds())
  tried = try division.reach_up_to(most)

  // The parts themselves aren't kept, since there may be far more of them than flat rows.
  var searcher = Searcher {}, rows = List<Size>(), tests = ReadyTests()
  for done, at in tried.rows {
    invariant rows.is_sorted() and rows.all_distinct(kept => kept)
    invariant every kept in rows { tried.rows[..done].has(kept) }
    invariant every kept, own in tests {
      kept < table.rows.size and are_tests_of(own, visits, changes, table.rows[kept].condition)
    }

    invariant every input: Record {
      if whole.holds(input)
          and first_row(table.rows, changed(input.entries, changes.entries)) is some(hit)
          and tried.rows[..done].has(hit) {
        rows.has(hit)
      }
    }

    part = division.part_that_hits(at, no_tests, edit searcher) else continue
    rows.push(at)

    row = table.rows[at].condition
    own = part.condition.only(field => row.tests.has(field) and changes.get(field) is none)
    proof joined_has_tests(own, part.condition, whole, changes, row)
    if effort_to_pass(whole.condition, changes, row) > no_effort
        or not row.ensures(Record.of([]), own) {
      tests[at] = own
    }
  }

  may_miss = tried.may_miss and division.part_that_misses(edit searcher) is not none
  reach = Reach { rows, may_miss }
  Answer { reach, tests, visits: proof_only(visits), source: proof_only(source) }
}

// Returns the region of all the inputs that make some of this one's visits. No other visit tests
// a field that the table reads, so those tests are kept, and no large set has to be read for them.
fn Region.with_only(self, visits: [Frozen<Visit>], table: Table, changes: Record) -> Region {
  proved require are_bearing(visits, @visits, table, changes)
  claim identical(result.visits, visits)

  others = other_tests(visits, table, changes, proof_only(@example))
  condition = others.overlaid(@condition.only(field => table.reads(changes, field)))
  proof made_from_is_exact(condition, visits, @example)

  var trail = Frozen.of(Trail.start)
  for visit in visits { trail = Frozen.of(Trail.after(trail, visit)) }

  Region {
    condition: Frozen.of(condition),
    visits: proof_only(visits),
    trail,
    example: @example,
    kept: KeptBounds { bounds: none, are_stale: true },
    depth: F64(visits.size),
  }
}

// Returns what some visits' rows test, apart from the fields that a table reads.
fn other_tests(
  visits: [Frozen<Visit>],
  table: Table,
  changes: Record,
  example: ProofOnly<Record>,
) -> Condition {
  proved require makes_all(visits, example)
  claim every field: Text {
    every value: Text? {
      result.permits(field, value)
        == (table.may_read(changes, field) or all_permit(visits, field, value))
    }
  }

  var all = Condition {}
  for done, visit in visits {
    invariant accepts(all, example.entries)
    invariant every field: Text {
      every value: Text? {
        all.permits(field, value)
          == (table.may_read(changes, field) or all_permit(visits[..done], field, value))
      }
    }

    row = visit.source.table.rows[visit.row else continue]
    own = row.condition.only(field => not table.reads(changes, field))
    prove accepts(own, changed(example.entries, visit.changes.entries))
    all = all.followed_by(visit.changes, own) else panic("the example passes all these tests")
  }

  all
}
