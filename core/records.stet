// Records, which are what tables read and yield.

import ./fields { assigned, assigned_at, changed, is_made_of, is_sorted, value_of }
import ./words { shown }

// Some named fields, each with a value. A record also serves as a list of assignments.
//
// The entries are sorted by field, so records with the same contents are equal and hash alike.
pub type Record { pub readonly entries: List<Entry> = [] }
  claim is_sorted(@entries)

pub data Entry { field: Text, value: Text }

Record is Equal

// If a field is given twice, its last value is kept.
pub fn Record.of(pairs: [(Text, Text)]) -> Record {
  claim is_made_of(result.entries, pairs)
  claim if pairs.is_empty() { result.entries.is_empty() }

  var record = Record {}
  for (field, value) in pairs { record.assign(field, value) }

  record
}

pub fn Record.get(self, field: Str) -> Str? {
  claim result == value_of(@entries, field)

  // A short record is quicker to read through than to bisect.
  at = if @entries.size <= 32 {
    try @entries.find_where(entry => entry.field == field)
  } else {
    @place_of(field)
  }

  entry = try @entries.get(at)
  if entry.field == field { entry.value } else { none }
}

// Returns a field's value after some changes, without making a copy that has them.
internal fn Record.get_after(self, changes: Record, field: Str) -> Str? {
  claim result == value_of(changed(@entries, changes.entries), field)

  changes.get(field) else @get(field)
}

// Where a field's entry is, or would go.
fn Record.place_of(self, field: Str) -> Size {
  claim result <= @entries.size
  claim every at, entry in @entries { (entry.field < field) == (at < result) }

  @entries.partition_point(entry => entry.field < field)
}

pub fn Record.assign(edit self, field: Str, value: Str) {
  claim @entries == assigned(old @entries, Entry { field, value })

  at = @place_of(field)
  proof assigned_at(@entries, Entry { field, value }, at)
  if at < @entries.size and @entries[at].field == field {
    @entries[at].value = value
  } else {
    @entries.insert(at, Entry { field, value })
  }
}

internal fn Record.remove(edit self, field: Str) {
  claim every name: Text {
    value_of(@entries, name) == if name == field { none } else { value_of(old @entries, name) }
  }

  at = @place_of(field)
  if at < @entries.size and @entries[at].field == field { _ = @entries.remove(at) }
}

// Returns a copy that only has some of the fields.
internal fn Record.only(self, keep: pure fn(Str) -> Bool) -> Record {
  claim every name: Text {
    value_of(result.entries, name) == if keep(name) { value_of(@entries, name) } else { none }
  }

  var record = Record {}
  for entry in @entries {
    if keep(entry.field) { record.assign(entry.field, entry.value) }
  }

  record
}

// Returns a copy in which each field of `changes` is assigned.
pub fn Record.changed_by(self, changes: Record) -> Record {
  claim result.entries == changed(@entries, changes.entries)

  var record = copy self
  for entry in reverse changes.entries { record.assign(entry.field, entry.value) }

  record
}

pub Record is Shown {
  fn text(self) -> Text {
    "\{{@entries.map(entry => "{shown(entry.field)}={shown(entry.value)}").join(", ")}}"
  }
}
