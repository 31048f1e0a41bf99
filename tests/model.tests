// A plain version of the spec, which runs the original tables on one input at a time. Only `built`
// and `record_of` call the package, to give it the same tables and inputs.

import random
import ruletables { Arrangement, Record, anything, rule_table }

// With so few fields and values, rows often overlap, and a test can try every input.
const field_names: List<Text> = ["a", "b", "c"]
const value_names: List<Text> = ["0", "1", "2"]

// These are listed all together or not at all, so they're only one more kind of value. With none to
// three of the others, they make sets on both sides of the size at which the index leaves one out.
const bulk_values: List<Text> = List.filled_by(31, n => "bulk {n}")

// A row limit that no drawn arrangement can pass, since there are only 125 kinds of input.
pub const roomy = 125

// A value for each field, or none where it's absent or isn't assigned.
pub type Fields = List<Text?>

pub data Check { field: Size, values: List<Text>, is_negated: Bool }
pub data Rule { checks: List<Check>, copies: List<Fields> }
pub type Op = then | beside | or_else
pub type Model = rules(Text, List<Rule>) | pair(Op, Model, Model)

// `path` has a table's name for each copy that came to it, and the row that it hit, if any.
pub data Run { matched: Bool, outputs: List<Fields>, path: List<(Text, Int?)> }

pub fn Run.hits(self) -> List<(Text, Int)> { @path.filter_map(((name, row)) => (name, try row)) }

pub fn run(model: Model, input: Fields) -> Run {
  match model {
    :rules(name, rules) => {
      for row, rule in rules {
        if not rule.checks.all(check => passes(check, input)) { continue }
        outputs = rule.copies.map(changes => List.filled_by(3, at => changes[at] else input[at]))
        return Run { matched: true, outputs, path: [(name, some(row))] }
      }

      Run { matched: false, outputs: [], path: [(name, none)] }
    }
    :pair(:then, left, right) => {
      first = run(left, input)
      later = first.outputs.map(output => run(right, output))
      Run {
        matched: first.matched,
        outputs: later.flat_map(each => each.outputs),
        path: first.path + later.flat_map(each => each.path),
      }
    }
    :pair(:beside, left, right) => {
      (first, second) = (run(left, input), run(right, input))
      Run {
        matched: first.matched or second.matched,
        outputs: first.outputs + second.outputs,
        path: first.path + second.path,
      }
    }
    :pair(:or_else, left, right) => {
      first = run(left, input)
      if first.matched { return first }
      second = run(right, input)
      Run { ..second, path: first.path + second.path }
    }
  }
}

pub data Turns { hits: List<(Text, Int)>, outputs: List<Fields> }

// Runs the tables so that each takes all the copies that reach it before the next takes any.
pub fn run_in_turn(model: Model, inputs: [Fields]) -> Turns {
  :pair(op, left, right) = model else {
    runs = inputs.map(input => run(model, input))
    return Turns {
      hits: runs.flat_map(each => each.hits()),
      outputs: runs.flat_map(each => each.outputs),
    }
  }

  first = run_in_turn(left, inputs)
  given: List<Fields> = match op {
    :then => first.outputs
    :beside => inputs
    :or_else => inputs.filter(input => not run(left, input).matched)
  }

  second = run_in_turn(right, given)
  Turns {
    hits: first.hits + second.hits,
    outputs: if op == :then { second.outputs } else { first.outputs + second.outputs },
  }
}

fn passes(check: Check, input: Fields) -> Bool {
  is_listed = check.values.any(value => input[check.field] == value)
  is_listed != check.is_negated
}

// Every kind of input. An unlisted value is tested as an absent one is, and the two take turns.
pub fn all_inputs() -> List<Fields> {
  List.filled_by(roomy, n => List.filled_by(3, at => {
    kind = n / [1, 5, 25][at] % 5
    match kind {
      3 => if n % 3 == 0 { some("other") } else { none }
      4 => some(bulk_values[n % bulk_values.size])
      else => some(value_names[kind])
    }
  }))
}

// Draws an arrangement of this many tables, whose names all begin with `name`. Any table or larger
// part of it may be used again further on.
pub fn drawn(edit rng: random.Rng, name: Str, tables: Int) -> Model {
  var earlier = List<Model>()
  drawn_part(edit rng, edit earlier, name, tables)
}

fn drawn_part(edit rng: random.Rng, edit earlier: List<Model>, name: Str, tables: Int) -> Model {
  fitting = earlier.filter(model => names_in(model).size == tables)
  if rng.below(4) == 0 and rng.choice(fitting) is some(again) { return again }

  model: Model = if tables <= 1 {
    :rules(name, List.filled_by(rng.below(6), _ => drawn_rule(edit rng)))
  } else {
    on_left = 1 + rng.below(tables - 1)
    left = drawn_part(edit rng, edit earlier, "{name}l", on_left)
    right = drawn_part(edit rng, edit earlier, "{name}r", tables - on_left)
    :pair(Op.all[rng.below(3)], left, right)
  }

  earlier.push(model)
  model
}

// A table's name for each place where one is used.
pub fn names_in(model: Model) -> List<Text> {
  match model {
    :rules(name, _) => [name]
    :pair(_, left, right) => names_in(left) + names_in(right)
  }
}

fn drawn_rule(edit rng: random.Rng) -> Rule {
  checks = List.filled_by(rng.below(4), _ => Check {
    field: rng.below(3),
    values: drawn_values(edit rng),
    is_negated: rng.below(2) == 0,
  })

  copies = List.filled_by([0, 1, 1, 1, 2, 3][rng.below(6)], _ => {
    List.filled_by(3, _ => if rng.below(4) == 0 { some(drawn_value(edit rng)) } else { none })
  })

  Rule { checks, copies }
}

fn drawn_values(edit rng: random.Rng) -> List<Text> {
  few = value_names.filter(_ => rng.below(2) == 0)
  if rng.below(3) == 0 { few + bulk_values } else { few }
}

fn drawn_value(edit rng: random.Rng) -> Text {
  kind = rng.below(4)
  if kind == 3 { bulk_values[rng.below(bulk_values.size)] } else { value_names[kind] }
}

pub fn built(model: Model) -> Arrangement {
  match model {
    :rules(name, rules) => rule_table(name, rules.map(rule => {
      var condition = anything()
      for check in rule.checks {
        field = field_names[check.field]
        condition = if check.is_negated {
          condition.none_of(field, check.values)
        } else {
          condition.one_of(field, check.values)
        }
      }

      condition.fan_out(rule.copies.map(record_of))
    }))
    :pair(:then, left, right) => built(left).then(built(right))
    :pair(:beside, left, right) => built(left).beside(built(right))
    :pair(:or_else, left, right) => built(left).or_else(built(right))
  }
}

pub fn record_of(fields: Fields) -> Record {
  var record = Record.of([])
  for at, field in fields {
    if field is some(value) { record.assign(field_names[at], value) }
  }

  record
}
