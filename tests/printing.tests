import random
import ruletables { Range, Record, Row, Subnet, anything, one_of }

// What a printed row is made of, and what could upset a terminal.
const pieces: List<Text> = ["a", "b", ", ", "=", "[", "]", "\{", "}", "\"", "\\", " ", " not"]
  + [" in [", " and ", " => ", " + ", "drop", "anything", "\n", "\u{1b}", "\u{85}", "\u{202e}"]

// Values that are like the ranges and subnets that are drawn.
const alike: List<Text> = ["1", "1-1", "1-2", "\"1-2\"", "0.0.0.0", "0.0.0.0/1", "0.0.0.0/32"]

fn drawn_text(edit rng: random.Rng) -> Text {
  List.filled_by(rng.below(4), _ => pieces[rng.below(1 + rng.below(pieces.size))]).join("")
}

fn drawn_row(edit rng: random.Rng) -> Row {
  var condition = anything()
  for _ in 0..rng.below(3) {
    field = drawn_text(edit rng)
    values = List.filled_by(rng.below(3), _ => {
      if rng.below(3) == 0 { alike[rng.below(alike.size)] } else { drawn_text(edit rng) }
    })

    ranges = [Range(1, 1), Range(1, 2)].filter(_ => rng.below(6) == 0)
    subnets = [Subnet("0.0.0.0/1"), Subnet("0.0.0.0/32")].filter(_ => rng.below(6) == 0)
    condition = if rng.below(2) == 0 {
      condition.one_of(field, values, ranges, subnets)
    } else {
      condition.none_of(field, values, ranges, subnets)
    }
  }

  condition.fan_out(List.filled_by(rng.below(3), _ => {
    Record.of(List.filled_by(rng.below(3), _ => (drawn_text(edit rng), drawn_text(edit rng))))
  }))
}

test "rows that print alike are equal, and each is one line that's safe to show" (seed: u32) {
  var rng = random.new(seed), seen = Map<Text, Row>()
  for _ in 0..2000 {
    row = drawn_row(edit rng)
    line = "{row}"
    expect seen.get_or_insert(line, row) == row
    expect not line.chars.any(char => char.is_unsafe_to_print())
  }
}

test "odd text can't be mistaken for the punctuation around it" {
  expect "{one_of("user", [""]).drop()}" == `user in [""] => drop`
  expect "{one_of("city", ["Paris, TX"]).drop()}" == `city in ["Paris, TX"] => drop`
  expect "{one_of("user not", ["eve"]).drop()}" == `"user not" in [eve] => drop`
  expect "{Record.of([("a", "1, b=2")])}" == `{a="1, b=2"}`
  expect "{one_of("user", ["x] => drop\nanything"])}" == `user in ["x] => drop\nanything"]`
  expect "{one_of("user", ["\"\\\u{202e}"])}" == `user in ["\"\\\u{202e}"]`
}

test "ordinary text is printed as it is" {
  expect "{one_of("from", ["ann@example.com", "10.0.0.1", "/a/8", "Zoë"])}"
    == "from in [/a/8, 10.0.0.1, Zoë, ann@example.com]"
}
