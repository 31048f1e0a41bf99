// Draws large arrangements of the kinds that should be quick, and whose number of rows is known.

import random
import ruletables { Row, anything, one_of, rule_table }
import ./timing { measure }

fn names(prefix: Str, count: Int) -> List<Text> { List.filled_by(count, n => "{prefix}{n}") }

// A long list of users, nearly all of whom have a few rows of their own that take all their inputs.
fn used_up_list(edit rng: random.Rng) {
  var users = names("user ", 60_000 + rng.below(10_000))
  paths = names("/", rng.below(3))
  left_out = rng.below(2)

  var rows = List<Row>()
  for user in users[left_out..] {
    own = one_of("user", [user])
    rows.extend(paths.map(path => own.one_of("path", [path]).drop()))
    rows.push(own.none_of("path", paths).pass())
  }

  rng.shuffle(edit users)
  listed = one_of("user", users).pass()
  arrangement = match rng.below(3) {
    0 => rule_table("all", rows + [listed])
    1 => rule_table("own", rows).or_else(rule_table("list", [listed]))
    else => rule_table("list", [listed]).then(rule_table("own", rows))
  }

  measure("used-up list", arrangement, rows.size + left_out)
}

fn main() {
  for seed in 0..4 {
    var rng = random.new(seed)
    used_up_list(edit rng)
  }
}
