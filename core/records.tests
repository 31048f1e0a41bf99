test "a record keeps the last value of each field" {
  record = Record.of([("to", "a"), ("from", "b"), ("to", "c")])
  expect record.get("to") == "c" and record.get("from") == "b" and record.get("via") is none
  expect "{record}" == "\{from=b, to=c}"
}

test "changes replace some fields and add others" {
  record = Record.of([("a", "1"), ("b", "2")])
  changed = record.changed_by(Record.of([("c", "4"), ("b", "3")]))
  expect changed == Record.of([("a", "1"), ("b", "3"), ("c", "4")])
}

test "the order in which fields were assigned doesn't matter" (values: Map<Text, Text>) {
  var forward = Record {}, backward = Record {}
  for entry in values.entry_list() { forward.assign(entry.key, entry.value) }
  for entry in values.entry_list().reversed() { backward.assign(entry.key, entry.value) }
  expect forward == backward
}

test "a record has the last value that its pairs give each field" (picks: List<(u8, Text)>) {
  pairs = picks.map(((field, value)) => ("f{field % 4}", value))
  var last = Map<Text, Text>()
  for (field, value) in pairs { last[field] = value }
  expect Record.of(pairs).entries
    == last.keys().sorted().map(field => Entry { field, value: last[field] })
}

test "a record of any length finds and removes each of its fields" {
  count = each(1, 32, 33, 100)
  var record = Record.of(List.filled_by(count, n => ("f{n}", "{n}")))
  for n in 0..count {
    expect record.get("f{n}") == "{n}" and record.get("f{n}.") is none and record.get("") is none
    record.remove("f{n}")
    expect record.get("f{n}") is none and record.entries.size == count - n - 1
  }
}
