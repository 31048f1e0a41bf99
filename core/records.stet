// Records, which are what tables read and yield.

// Some named fields, each with a value. A record also serves as a list of assignments.
//
// The entries are sorted by field, so records with the same contents are equal and hash alike.
pub type Record { pub readonly entries: List<Entry> = [] }

pub data Entry { field: Text, value: Text }

Record is Equal

// If a field is given twice, its last value is kept.
pub fn Record.of(pairs: [(Str, Str)]) -> Record {
  var record = Record {}
  for (field, value) in pairs { record.assign(field, value) }
  record
}

pub fn Record.get(self, field: Str) -> Str? {
  for entry in @entries {
    if entry.field == field { return entry.value }
  }

  none
}

pub fn Record.assign(edit self, field: Str, value: Str) {
  at = @entries.find_where(entry => entry.field >= field) else @entries.size
  if at < @entries.size and @entries[at].field == field {
    @entries[at].value = value
  } else {
    @entries.insert(at, Entry { field, value })
  }
}

// Returns a copy in which each field of `changes` is assigned.
pub fn Record.changed_by(self, changes: Record) -> Record {
  var changed = copy self
  for entry in reverse changes.entries { changed.assign(entry.field, entry.value) }
  changed
}

pub Record is Shown {
  fn text(self) -> Text {
    "\{{@entries.map(entry => "{entry.field}={entry.value}").join(", ")}}"
  }
}
