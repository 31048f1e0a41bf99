// Records, which are what tables read and yield.

import ./fields { assigned, assigned_at, changed, is_made_of, is_sorted, value_of }
import ./words { shown }

// Some named fields, each with a value. A record also serves as a list of assignments.
//
// The entries are sorted by field, so records with the same contents are equal and hash alike.
pub type Record { pub readonly entries: List<Entry> = [] }
  claim is_sorted(@entries)

pub data Entry { field: Text, value: Text }

Record is Equal

// If a field is given twice, its last value is kept.
pub fn Record.of(pairs: [(Text, Text)]) -> Record {
  claim is_made_of(result.entries, pairs)
  claim if pairs.is_empty() { result.entries.is_empty() }

  var record = Record {}
  for (field, value) in pairs { record.assign(field, value) }

  record
}

pub fn Record.get(self, field: Str) -> Str? {
  claim result == value_of(@entries, field)

  for entry in @entries {
    if entry.field == field { return entry.value }
  }

  none
}

pub fn Record.assign(edit self, field: Str, value: Str) {
  claim @entries == assigned(old @entries, Entry { field, value })

  at = @entries.find_where(entry => entry.field >= field) else @entries.size
  proof assigned_at(@entries, Entry { field, value }, at)
  if at < @entries.size and @entries[at].field == field {
    @entries[at].value = value
  } else {
    @entries.insert(at, Entry { field, value })
  }
}

// Returns a copy in which each field of `changes` is assigned.
pub fn Record.changed_by(self, changes: Record) -> Record {
  claim result.entries == changed(@entries, changes.entries)

  var record = copy self
  for entry in reverse changes.entries { record.assign(entry.field, entry.value) }

  record
}

pub Record is Shown {
  fn text(self) -> Text {
    "\{{@entries.map(entry => "{shown(entry.field)}={shown(entry.value)}").join(", ")}}"
  }
}
