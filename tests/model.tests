// A plain version of the spec, which runs the original tables on one input at a time. Only `built`
// and `record_of` call the package, to give it the same tables and inputs.

import random
import ruletables { Arrangement, Range, Record, Subnet, anything, rule_table }

// With so few fields and values, rows often overlap, and a test can try every input.
const field_names: List<Text> = ["a", "b", "c"]
const numbers: List<Text> = ["0", "1", "2"]
const addresses: List<Text> = ["10.0.0.0", "10.0.0.1", "10.0.0.2"]

// The last field holds addresses, and the others hold numbers.
const value_names: List<List<Text>> = [numbers, numbers, addresses]

// A drawn range or subnet holds some of those values, and either all of one more kind or none of
// it. These are the ends of that kind.
const high_numbers: List<Text> = ["3", "18446744073709551615"]
const wide_values: List<List<Text>> = [high_numbers, high_numbers, ["10.0.0.3", "10.255.255.255"]]

const subnet_names: List<Text> = [
  "10.0.0.0/32", "10.0.0.1/32", "10.0.0.2/32", "10.0.0.0/31", "10.0.0.0/8",
]

// Nothing lists these, though most are a near miss.
const other_values: List<Text> = [
  "other", "01", "+1", "18446744073709551616", "10.0.0.01", "9.255.255.255", "11.0.0.0",
]

// These are listed all together or not at all, so they're only one more kind of value. With none to
// three of the others, they make sets on both sides of the size at which the index leaves one out.
const bulk_values: List<Text> = List.filled_by(31, n => "bulk {n}")

// A row limit that no drawn arrangement can pass, since there are only 216 kinds of input.
pub const roomy = 216

// A value for each field, or none where it's absent or isn't assigned.
pub type Fields = List<Text?>

pub data Check {
  field: Size,
  values: List<Text>,
  ranges: List<(u64, u64)> = [],
  subnets: List<Text> = [],
  is_negated: Bool,
}

pub data Rule { checks: List<Check>, copies: List<Fields> }
pub type Op = then | beside | or_else
pub type Model = rules(Text, List<Rule>) | pair(Op, Model, Model)

// `path` has a table's name for each copy that came to it, and the row that it hit, if any.
pub data Run { matched: Bool, outputs: List<Fields>, path: List<(Text, Int?)> }

pub fn Run.hits(self) -> List<(Text, Int)> { @path.filter_map(((name, row)) => (name, try row)) }

// A table's name for each copy that came to it and matched none of its rows.
pub fn Run.misses(self) -> List<Text> {
  @path.filter(((_, row)) => row is none).map(((name, _)) => name)
}

pub fn run(model: Model, input: Fields) -> Run {
  match model {
    :rules(name, rules) => {
      for row, rule in rules {
        if not rule.checks.all(check => passes(check, input)) { continue }
        outputs = rule.copies.map(changes => List.filled_by(3, at => changes[at] else input[at]))
        return Run { matched: true, outputs, path: [(name, some(row))] }
      }

      Run { matched: false, outputs: [], path: [(name, none)] }
    }
    :pair(:then, left, right) => {
      first = run(left, input)
      later = first.outputs.map(output => run(right, output))
      Run {
        matched: first.matched,
        outputs: later.flat_map(each => each.outputs),
        path: first.path + later.flat_map(each => each.path),
      }
    }
    :pair(:beside, left, right) => {
      (first, second) = (run(left, input), run(right, input))
      Run {
        matched: first.matched or second.matched,
        outputs: first.outputs + second.outputs,
        path: first.path + second.path,
      }
    }
    :pair(:or_else, left, right) => {
      first = run(left, input)
      if first.matched { return first }
      second = run(right, input)
      Run { ..second, path: first.path + second.path }
    }
  }
}

pub data Turns { hits: List<(Text, Int)>, outputs: List<Fields> }

// Runs the tables so that each takes all the copies that reach it before the next takes any.
pub fn run_in_turn(model: Model, inputs: [Fields]) -> Turns {
  :pair(op, left, right) = model else {
    runs = inputs.map(input => run(model, input))
    return Turns {
      hits: runs.flat_map(each => each.hits()),
      outputs: runs.flat_map(each => each.outputs),
    }
  }

  first = run_in_turn(left, inputs)
  given: List<Fields> = match op {
    :then => first.outputs
    :beside => inputs
    :or_else => inputs.filter(input => not run(left, input).matched)
  }

  second = run_in_turn(right, given)
  Turns {
    hits: first.hits + second.hits,
    outputs: if op == :then { second.outputs } else { first.outputs + second.outputs },
  }
}

fn passes(check: Check, input: Fields) -> Bool {
  value = input[check.field] else return check.is_negated
  is_listed = check.values.has(value)
    or check.ranges.any(((first, last)) => number_in(value) is some(n) and first <= n <= last)
    or check.subnets.any(subnet => is_in_subnet(value, subnet))
  is_listed != check.is_negated
}

fn number_in(text: Str) -> u64? {
  number = try text.to_u64()
  if "{number}" == text { number } else { none }
}

// An address as 32 ones and zeros.
fn bits_in(text: Str) -> Text? {
  parts = text.split('.').map(part => u8.of(try number_in(part)))
  [some(a), some(b), some(c), some(d)] = parts else return none
  [a, b, c, d].map(part => Int(part).to_radix(2, 8)).join("")
}

fn is_in_subnet(value: Str, subnet: Str) -> Bool {
  bits = bits_in(value) else return false
  (address, after) = subnet.cut('/')
  length = (after else "").to_int() else panic("a subnet has a length")
  bits.starts_with((bits_in(address) else panic("a subnet has an address")).first_bytes(length))
}

// Every kind of input. An unlisted value is tested as an absent one is, and the two take turns.
pub fn all_inputs() -> List<Fields> {
  List.filled_by(roomy, n => List.filled_by(3, at => {
    kind = n / [1, 6, 36][at] % 6
    match kind {
      3 => if n % 5 < 2 { some(other_values[n % other_values.size]) } else { none }
      4 => some(bulk_values[n % bulk_values.size])
      5 => some(wide_values[at][n % 5 % 2])
      else => some(value_names[at][kind])
    }
  }))
}

// Draws an arrangement of this many tables, whose names all begin with `name`. Any table or larger
// part of it may be used again further on. Half of the arrangements list exact values alone.
pub fn drawn(edit rng: random.Rng, name: Str, tables: Int) -> Model {
  var earlier = List<Model>()
  has_spans = rng.below(2) == 0
  drawn_part(edit rng, edit earlier, name, tables, has_spans)
}

fn drawn_part(
  edit rng: random.Rng,
  edit earlier: List<Model>,
  name: Str,
  tables: Int,
  has_spans: Bool,
) -> Model {
  fitting = earlier.filter(model => names_in(model).size == tables)
  if rng.below(4) == 0 and rng.choice(fitting) is some(again) { return again }

  model: Model = if tables <= 1 {
    :rules(name, List.filled_by(rng.below(6), _ => drawn_rule(edit rng, has_spans)))
  } else {
    on_left = 1 + rng.below(tables - 1)
    left = drawn_part(edit rng, edit earlier, "{name}l", on_left, has_spans)
    right = drawn_part(edit rng, edit earlier, "{name}r", tables - on_left, has_spans)
    :pair(Op.all[rng.below(3)], left, right)
  }

  earlier.push(model)
  model
}

// A table's name for each place where one is used.
pub fn names_in(model: Model) -> List<Text> {
  match model {
    :rules(name, _) => [name]
    :pair(_, left, right) => names_in(left) + names_in(right)
  }
}

fn drawn_rule(edit rng: random.Rng, has_spans: Bool) -> Rule {
  checks = List.filled_by(rng.below(4), _ => drawn_check(edit rng, has_spans))
  copies = List.filled_by([0, 1, 1, 1, 2, 3][rng.below(6)], _ => {
    List.filled_by(3, at => if rng.below(4) == 0 { some(drawn_value(edit rng, at)) } else { none })
  })

  Rule { checks, copies }
}

fn drawn_check(edit rng: random.Rng, has_spans: Bool) -> Check {
  field = rng.below(3)
  spans = if has_spans { rng.below(3) } else { 0 }
  few = value_names[field].filter(_ => rng.below(2 + 2 * spans) == 0)
  values = if rng.below(3) == 0 { few + bulk_values } else { few }

  var check = Check { field, values, is_negated: rng.below(2) == 0 }
  for _ in 0..spans {
    if value_names[field] == addresses {
      check.subnets.push(subnet_names[rng.below(subnet_names.size)])
    } else {
      (a, b) = (u64(rng.below(4)), u64(rng.below(4)))
      check.ranges.push((min(a, b), if max(a, b) == 3 { u64.max_value() } else { max(a, b) }))
    }
  }

  check
}

fn drawn_value(edit rng: random.Rng, field: Size) -> Text {
  match rng.below(5) {
    3 => bulk_values[rng.below(bulk_values.size)]
    4 => wide_values[field][rng.below(2)]
    kind => value_names[field][kind]
  }
}

pub fn built(model: Model) -> Arrangement {
  match model {
    :rules(name, rules) => rule_table(name, rules.map(rule => {
      var condition = anything()
      for check in rule.checks {
        field = field_names[check.field]
        ranges = check.ranges.map(((first, last)) => Range(first, last))
        subnets = check.subnets.map(subnet => Subnet(subnet))
        condition = if check.is_negated {
          condition.none_of(field, check.values, ranges, subnets)
        } else {
          condition.one_of(field, check.values, ranges, subnets)
        }
      }

      condition.fan_out(rule.copies.map(record_of))
    }))
    :pair(:then, left, right) => built(left).then(built(right))
    :pair(:beside, left, right) => built(left).beside(built(right))
    :pair(:or_else, left, right) => built(left).or_else(built(right))
  }
}

pub fn record_of(fields: Fields) -> Record {
  var record = Record.of([])
  for at, field in fields {
    if field is some(value) { record.assign(field_names[at], value) }
  }

  record
}
