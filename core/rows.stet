// Rows, which are made from a condition by saying what it yields.

part of conditions

// For an input that matches, a row yields one output for each of `copies`, which is the input with
// that record's fields assigned. With no copies, it drops the input.
pub data Row { condition: Condition, copies: List<Record> }

// Makes a row that yields nothing.
pub fn Condition.drop(take self) -> Row {
  claim identical(result.condition, old self) and result.copies.is_empty()

  @fan_out([])
}

// Makes a row that yields its input unchanged.
pub fn Condition.pass(take self) -> Row {
  claim identical(result.condition, old self)
  claim result.copies is [only] and only.entries.is_empty()

  @assign([])
}

// Makes a row that yields one copy of its input, with these fields assigned.
pub fn Condition.assign(take self, changes: [(Text, Text)]) -> Row {
  claim identical(result.condition, old self)
  claim result.copies is [only] and is_made_of(only.entries, changes)

  @fan_out([Record.of(changes)])
}

// Makes a row that yields a copy of its input for each of these lists of assignments.
pub fn Condition.fan_out(take self, take copies: List<Record>) -> Row {
  claim identical(result.condition, old self) and result.copies == old copies

  Row { condition: self, copies }
}

pub Row is Shown {
  fn text(self) -> Text {
    if @copies.is_empty() { return "{@condition} => drop" }
    "{@condition} => {@copies.map(changes => "{changes}").join(" + ")}"
  }
}
