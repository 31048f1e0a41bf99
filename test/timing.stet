// Flattens a large arrangement for a script, under limits such as a server would set.

import cores
import ruletables { Arrangement, flatten }
import tasks

// Each shape takes a second or two at most, so this leaves room for a slow machine.
const limits = tasks.Limits { cpu: :total(20s), memory: 1 << 30 }

pub data WrongAnswer { shape: Text }
pub data Stopped { shape: Text, why: Text }

// Prints how long an arrangement takes, and checks how many rows it needs.
pub fn measure(shape: Str, arrangement: Arrangement, expected_rows: Size) {
  start = Clock.monotonic()
  is_right = tasks.isolated(limits, f: () => {
    cores.compute(() => has_rows(arrangement, expected_rows)) else panic("nothing cancels this")
  }) catch tasks.StopReport(report) {
    fail Stopped { shape, why: "{report}" }
  }

  elapsed = Clock.monotonic() - start
  if not is_right { fail WrongAnswer { shape } }
  Console.print("{shape}: {expected_rows.with_commas()} rows in {elapsed.ms()} ms")
}

fn has_rows(arrangement: Arrangement, expected_rows: Size) -> Bool {
  flat = flatten(arrangement, expected_rows)
  if flat.table.rows.size != expected_rows { return false }
  for at in 0..expected_rows by 97 {
    if flat.table.first_match(flat.examples[at]) != at { return false }
  }

  true
}
