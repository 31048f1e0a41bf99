// A plain version of the spec, which runs the original tables on one input at a time. Only `built`
// and `record_of` call the package, to give it the same tables and inputs.

import random
import ruletables { Arrangement, Record, anything, rule_table }

// With so few fields and values, rows often overlap, and a test can try every input.
const field_names: List<Text> = ["a", "b", "c"]
const value_names: List<Text> = ["0", "1", "2"]

// A row limit that no drawn arrangement can pass, since there are only 64 kinds of input.
pub const roomy = 64

// A value for each field, or none where it's absent or isn't assigned.
pub type Fields = List<Text?>

pub data Check { field: Size, values: List<Text>, is_negated: Bool }
pub data Rule { checks: List<Check>, copies: List<Fields> }
pub type Op = then | beside | or_else
pub type Model = rules(Text, List<Rule>) | pair(Op, Model, Model)

// `path` has a table's name for each copy that came to it, and the row that it hit, if any.
pub data Run { matched: Bool, outputs: List<Fields>, path: List<(Text, Int?)> }

pub fn Run.hits(self) -> List<(Text, Int)> { @path.filter_map(((name, row)) => (name, try row)) }

pub fn run(model: Model, input: Fields) -> Run {
  match model {
    :rules(name, rules) => {
      for row, rule in rules {
        if not rule.checks.all(check => passes(check, input)) { continue }
        outputs = rule.copies.map(changes => List.filled_by(3, at => changes[at] else input[at]))
        return Run { matched: true, outputs, path: [(name, some(row))] }
      }

      Run { matched: false, outputs: [], path: [(name, none)] }
    }
    :pair(:then, left, right) => {
      first = run(left, input)
      later = first.outputs.map(output => run(right, output))
      Run {
        matched: first.matched,
        outputs: later.flat_map(each => each.outputs),
        path: first.path + later.flat_map(each => each.path),
      }
    }
    :pair(:beside, left, right) => {
      (first, second) = (run(left, input), run(right, input))
      Run {
        matched: first.matched or second.matched,
        outputs: first.outputs + second.outputs,
        path: first.path + second.path,
      }
    }
    :pair(:or_else, left, right) => {
      first = run(left, input)
      if first.matched { return first }
      second = run(right, input)
      Run { ..second, path: first.path + second.path }
    }
  }
}

fn passes(check: Check, input: Fields) -> Bool {
  is_listed = check.values.any(value => input[check.field] == value)
  is_listed != check.is_negated
}

// Every kind of input. An unlisted value is tested as an absent one is, and the two take turns.
pub fn all_inputs() -> List<Fields> {
  List.filled_by(64, n => List.filled_by(3, at => {
    match (n >> (2 * at)) & 3 {
      3 => if n % 3 == 0 { some("other") } else { none }
      else => some(value_names[(n >> (2 * at)) & 3])
    }
  }))
}

// Draws an arrangement of this many tables, whose names all begin with `name`.
pub fn drawn(edit rng: random.Rng, name: Str, tables: Int) -> Model {
  if tables <= 1 {
    return :rules(name, List.filled_by(rng.below(6), _ => drawn_rule(edit rng)))
  }

  on_left = 1 + rng.below(tables - 1)
  op = Op.all[rng.below(3)]
  :pair(op, drawn(edit rng, "{name}l", on_left), drawn(edit rng, "{name}r", tables - on_left))
}

fn drawn_rule(edit rng: random.Rng) -> Rule {
  checks = List.filled_by(rng.below(4), _ => Check {
    field: rng.below(3),
    values: value_names.filter(_ => rng.below(2) == 0),
    is_negated: rng.below(2) == 0,
  })

  copies = List.filled_by([0, 1, 1, 1, 2, 3][rng.below(6)], _ => {
    List.filled_by(3, _ => if rng.below(4) == 0 { some(value_names[rng.below(3)]) } else { none })
  })

  Rule { checks, copies }
}

pub fn built(model: Model) -> Arrangement {
  match model {
    :rules(name, rules) => rule_table(name, rules.map(rule => {
      var condition = anything()
      for check in rule.checks {
        field = field_names[check.field]
        condition = if check.is_negated {
          condition.none_of(field, check.values)
        } else {
          condition.one_of(field, check.values)
        }
      }

      condition.fan_out(rule.copies.map(record_of))
    }))
    :pair(:then, left, right) => built(left).then(built(right))
    :pair(:beside, left, right) => built(left).beside(built(right))
    :pair(:or_else, left, right) => built(left).or_else(built(right))
  }
}

pub fn record_of(fields: Fields) -> Record {
  var record = Record.of([])
  for at, field in fields {
    if field is some(value) { record.assign(field_names[at], value) }
  }

  record
}
