// Why an answer holds for every region that asks its question.

part of regions

// The visit doesn't stop an input from having this value, whatever its other fields have.
spec fn Visit.permits(self, field: Text, value: Text?) -> Bool {
  at = @row else return true
  row = @source.table.rows.get(at) else return true
  value_of(@changes.entries, field) is not none or row.condition.permits(field, value)
}

spec fn all_permit(visits: [Frozen<Visit>], field: Text, value: Text?) -> Bool {
  every visit in visits { visit.permits(field, value) }
}

// Field by field, the condition is just what the visits' rows test.
spec fn is_made_from(condition: Condition, visits: [Frozen<Visit>]) -> Bool {
  opaque
  every field: Text {
    every value: Text? {
      condition.permits(field, value) == all_permit(visits, field, value)
    }
  }
}

proof fn one_more_visit(
  condition: Condition,
  earlier: Condition,
  visits: [Frozen<Visit>],
  visit: Frozen<Visit>,
) {
  require is_made_from(earlier, visits)
  require if visit.row is some(at) {
    at < visit.source.table.rows.size
      and condition.joins(earlier, visit.changes, visit.source.table.rows[at].condition)
  } else {
    identical(condition, earlier)
  }

  claim is_made_from(condition, visits + [visit])
}

proof fn made_from_is_exact(condition: Condition, visits: [Frozen<Visit>], example: Record) {
  require is_made_from(condition, visits), makes_all(visits, example)
  claim are_implied(visits, condition) and suffice(visits, condition)

  prove every visit in visits { visit.is_implied_by(condition) } by {
    permitted_is_implied(visit, condition, example)
  }
}

proof fn permitted_is_implied(visit: Visit, condition: Condition, example: Record) {
  require visit.is_made_by(example)
  require every field: Text {
    every value: Text? {
      not condition.permits(field, value) or visit.permits(field, value)
    }
  }

  claim visit.is_implied_by(condition)

  if visit.row is some(at) {
    spec own = visit.source.table.rows[at].condition
    prove every input: Record {
      if accepts(condition, input.entries) {
        accepts(own, changed(input.entries, visit.changes.entries))
      }
    } by {
      accepts_by_field(own, changed(input.entries, visit.changes.entries))
    }
  }
}

// `bearing` has some of the visits, and the others test no field that the table reads.
spec fn are_bearing(
  bearing: [Frozen<Visit>],
  visits: [Frozen<Visit>],
  table: Table,
  changes: Record,
) -> Bool {
  (every kept in bearing {
    any visit in visits { identical(visit, kept) }
  })
    and every field: Text {
      every value: Text? {
        if table.may_read(changes, field) {
          all_permit(bearing, field, value) == all_permit(visits, field, value)
        }
      }
    }
}

// The answer is right for the inputs that make these visits.
spec fn is_answer(
  reach: Reach,
  tests: Map<Size, Condition>,
  visits: [Frozen<Visit>],
  rows: [Row],
  changes: Record,
) -> Bool {
  opaque
  reach.is_within(rows)
    and (every input: Record {
      if makes_all(visits, input) {
        reach.has(first_row(rows, changed(input.entries, changes.entries)))
      }
    })
    and every at, own in tests {
      at < rows.size and are_tests_of(own, visits, changes, rows[at].condition)
    }
}

// These are the tests of the fields that a row reads, once it follows some visits.
spec fn are_tests_of(
  tests: Condition,
  visits: [Frozen<Visit>],
  changes: Record,
  row: Condition,
) -> Bool {
  opaque
  can_pass(changes, row) and every field: Text {
    if row.tests.has(field) and value_of(changes.entries, field) is none {
      every value: Text? {
        tests.permits(field, value)
          == (all_permit(visits, field, value) and row.permits(field, value))
      }
    } else {
      not tests.tests.has(field)
    }
  }
}

spec fn Answer.suits(self, region: Region, table: Table, changes: Record) -> Bool {
  is_answer(@reach, @tests, region.visits, table.rows, changes)
}

proof fn overlay_joins(
  both: Condition,
  tests: Condition,
  region: Region,
  changes: Record,
  row: Condition,
) {
  require are_tests_of(tests, region.visits, changes, row), both.overlays(region.condition, tests)
  claim both.joins(region.condition, changes, row)
}

proof fn joined_has_tests(
  tests: Condition,
  both: Condition,
  whole: Region,
  changes: Record,
  row: Condition,
) {
  require both.joins(whole.condition, changes, row)
  require every field: Text {
    identical(
      tests.tests.get(field),
      if row.tests.has(field) and value_of(changes.entries, field) is none {
        both.tests.get(field)
      } else {
        none
      },
    )
  }

  claim are_tests_of(tests, whole.visits, changes, row)
}

internal spec fn are_known(visits: [Frozen<Visit>], sources: Map<Text, Frozen<Source>>) -> Bool {
  opaque
  every visit in visits { is_known(visit.source, sources) }
}

spec fn Question.is_about(self, visits: [Frozen<Visit>], source: Source, changes: Record) -> Bool {
  @table == source.name
    and @changes == changes
    and @steps.size == visits.size
    and every at, step in @steps {
      step.table == visits[at].source.name
        and step.changes == visits[at].changes
        and step.row == visits[at].row
    }
}

// The answer is right for whichever tables have the names that the question gives.
spec fn Answer.is_to(self, question: Question, sources: Map<Text, Frozen<Source>>) -> Bool {
  opaque
  question.is_about(@visits, @source, question.changes)
    and is_known(@source, sources)
    and are_known(@visits, sources)
    and is_answer(@reach, @tests, @visits, @source.table.rows, question.changes)
}

proof fn answer_suits(
  answer: Answer,
  question: Question,
  bearing: [Frozen<Visit>],
  region: Region,
  source: Source,
  changes: Record,
  sources: Map<Text, Frozen<Source>>,
) {
  require answer.is_to(question, sources), question.is_about(bearing, source, changes)
  require is_known(source, sources), are_known(region.visits, sources)
  require are_bearing(bearing, region.visits, source.table, changes)
  claim answer.suits(region, source.table, changes)

  prove every at, visit in bearing { is_same(visit, answer.visits[at]) } by {
    namesakes_agree(visit.source, answer.visits[at].source, sources)
    same_steps_agree(visit, answer.visits[at])
  }

  // Tables with one name are equal, so the answer might as well have been made for these ones.
  same_visits_agree(bearing, answer.visits)
  namesakes_agree(source, answer.source, sources)
  answer_moves(answer, answer.visits, answer.source.table.rows, bearing, source.table.rows, changes)
  answer_narrows(answer, bearing, region.visits, source.table, changes)
}

spec fn is_same(a: Visit, b: Visit) -> Bool {
  opaque
  (every input: Record { a.is_made_by(input) == b.is_made_by(input) }) and every field: Text {
    every value: Text? { a.permits(field, value) == b.permits(field, value) }
  }
}

spec fn say_the_same(a: [Frozen<Visit>], b: [Frozen<Visit>]) -> Bool {
  (every input: Record { makes_all(a, input) == makes_all(b, input) }) and every field: Text {
    every value: Text? { all_permit(a, field, value) == all_permit(b, field, value) }
  }
}

proof fn same_visits_agree(a: [Frozen<Visit>], b: [Frozen<Visit>]) {
  require a.size == b.size, every at, visit in a { is_same(visit, b[at]) }
  claim say_the_same(a, b)

  if a.size > 0 { same_visits_agree(a[..a.size - 1], b[..a.size - 1]) }
}

spec fn test_alike(a: Condition, b: Condition) -> Bool {
  opaque
  every field: Text {
    a.tests.has(field) == b.tests.has(field)
      and every value: Text? { a.permits(field, value) == b.permits(field, value) }
  }
}

spec fn match_alike(a: [Row], b: [Row]) -> Bool {
  a.size == b.size and every at, row in a { test_alike(row.condition, b[at].condition) }
}

proof fn namesakes_agree(a: Source, b: Source, sources: Map<Text, Frozen<Source>>) {
  require is_known(a, sources), is_known(b, sources), a.name == b.name
  claim match_alike(a.table.rows, b.table.rows)

  prove every at, row in a.table.rows { test_alike(row.condition, b.table.rows[at].condition) } by {
    spec known = sources[a.name].table.rows[at].condition
    equal_test_alike(known, row.condition)
  }
}

proof fn equal_test_alike(a: Condition, b: Condition) {
  require a == b
  claim test_alike(a, b)
}

proof fn alike_match_alike(a: [Row], b: [Row], input: [Entry]) {
  require match_alike(a, b)
  claim first_row(a, input) == first_row(b, input)

  prove every at, row in a {
    accepts(row.condition, input) == accepts(b[at].condition, input)
  }
}

proof fn same_steps_agree(a: Visit, b: Visit) {
  require match_alike(a.source.table.rows, b.source.table.rows)
  require a.changes == b.changes, a.row == b.row
  claim is_same(a, b)

  prove every input: Record { a.is_made_by(input) == b.is_made_by(input) } by {
    spec arriving = changed(input.entries, a.changes.entries)
    alike_match_alike(a.source.table.rows, b.source.table.rows, arriving)
  }
}

// An answer is as right for other visits and rows, if they're just like its own.
proof fn answer_moves(
  answer: Answer,
  visits: [Frozen<Visit>],
  rows: [Row],
  new_visits: [Frozen<Visit>],
  new_rows: [Row],
  changes: Record,
) {
  require is_answer(answer.reach, answer.tests, visits, rows, changes)
  require say_the_same(new_visits, visits), match_alike(new_rows, rows)
  claim is_answer(answer.reach, answer.tests, new_visits, new_rows, changes)

  prove every input: Record {
    first_row(new_rows, changed(input.entries, changes.entries))
      == first_row(rows, changed(input.entries, changes.entries))
  } by {
    alike_match_alike(new_rows, rows, changed(input.entries, changes.entries))
  }

  prove every at, own in answer.tests {
    at < rows.size and are_tests_of(own, new_visits, changes, new_rows[at].condition)
  } by {
    tests_move(own, visits, rows[at].condition, new_visits, new_rows[at].condition, changes)
  }
}

proof fn tests_move(
  tests: Condition,
  visits: [Frozen<Visit>],
  row: Condition,
  new_visits: [Frozen<Visit>],
  new_row: Condition,
  changes: Record,
) {
  require are_tests_of(tests, visits, changes, row), test_alike(new_row, row)
  require every field: Text {
    every value: Text? {
      if row.tests.has(field) and value_of(changes.entries, field) is none {
        all_permit(new_visits, field, value) == all_permit(visits, field, value)
      }
    }
  }

  claim are_tests_of(tests, new_visits, changes, new_row)
}

// And it's right for the inputs that also make some visits which don't bear on it.
proof fn answer_narrows(
  answer: Answer,
  bearing: [Frozen<Visit>],
  visits: [Frozen<Visit>],
  table: Table,
  changes: Record,
) {
  require is_answer(answer.reach, answer.tests, bearing, table.rows, changes)
  require are_bearing(bearing, visits, table, changes)
  claim is_answer(answer.reach, answer.tests, visits, table.rows, changes)
}
