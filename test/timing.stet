// Flattens a large arrangement for a script, under limits such as a server would set.

import cores
import ruletables { Arrangement, Flat, Record, flatten }
import tasks

// Each shape takes a few seconds at most, so this leaves room for a slow machine.
pub const usual_limits = tasks.Limits { cpu: :total(20s), memory: 1 << 30 }

// The same, for a shape that takes under a second.
pub const tight_limits = tasks.Limits { ..usual_limits, cpu: :total(8s) }

pub data WrongAnswer { shape: Text }
pub data Stopped { shape: Text, why: Text }

// Prints how long an arrangement takes, and checks how many rows it needs.
pub fn measure(
  shape: Str,
  arrangement: Arrangement,
  expected_rows: Size,
  limits: tasks.Limits = usual_limits,
) {
  examine(shape, arrangement, expected_rows, _ => true, limits)
}

// The same, with a further check of the flat table.
pub fn examine(
  shape: Str,
  arrangement: Arrangement,
  expected_rows: Size,
  is_right: pure fn(Flat) -> Bool,
  limits: tasks.Limits = usual_limits,
) {
  start = Clock.monotonic()
  passes = tasks.isolated(limits, f: () => {
    cores.compute(() => {
      flat = flatten(arrangement, expected_rows)
      has_rows(flat, expected_rows) and is_right(flat)
    }) else panic("nothing cancels this")
  }) catch tasks.StopReport(report) {
    fail Stopped { shape, why: "{report}" }
  }

  elapsed = Clock.monotonic() - start
  if not passes { fail WrongAnswer { shape } }
  Console.print("{shape}: {expected_rows.with_commas()} rows in {elapsed.ms()} ms")
}

fn has_rows(flat: Flat, expected_rows: Size) -> Bool {
  if flat.table.rows.size != expected_rows { return false }
  for at in 0..expected_rows by 97 {
    if flat.table.first_match(flat.examples[at]) != at { return false }
  }

  true
}

// The source rows' hits, if every flat row has one.
pub fn hits(flat: Flat) -> Map<Text, List<u64>> {
  flat.source_hits(List.filled(flat.table.rows.size, u64(1))) catch _ { Map() }
}

// The source tables' misses, likewise.
pub fn misses(flat: Flat) -> Map<Text, u64> {
  flat.source_misses(List.filled(flat.table.rows.size, u64(1)), unmatched: 0) catch _ { Map() }
}

pub fn outputs(flat: Flat, input: [(Text, Text)]) -> List<Text> {
  flat.table.run(Record.of(input)).map(output => "{output}")
}
