import random

const unchanged = Record.of([])

fn source(name: Str, conditions: [Condition]) -> Frozen<Source> {
  Frozen.of(Source { name, table: Table(conditions.map(condition => condition.pass())) })
}

fn each_of(field: Str, count: Int) -> List<Condition> {
  List.filled_by(count, n => Condition {}.one_of(field, ["{n}"]))
}

fn after(edit memo: Memo, regions: [Region], source: Frozen<Source>) -> List<Region> {
  regions.flat_map(region => memo.divide(region, source, unchanged, 1))
}

test "routes that have nothing to do with users share one answer about them" {
  (banned, routes) = (source("banned", each_of("user", 20)), source("routes", each_of("path", 9)))
  var memo = Memo(proof_only(Map()))
  others = after(edit memo, [Region.everything()], banned)[20..]
  routed = after(edit memo, others, routes)
  expect memo.topics.is_empty()

  expect after(edit memo, routed, banned).size == routed.size
  expect memo.topics.keys().map(question => question.steps.map(step => step.table)) == [["banned"]]
  expect memo.topics.value_at(0).answer?.reach == Reach { rows: [], may_miss: true }
}

fn drawn_condition(edit rng: random.Rng, fields: [Text]) -> Condition {
  var condition = Condition {}
  for field in fields.filter(_ => rng.below(3) > 0) {
    values = List.filled_by(1 + rng.below(2), _ => "{rng.below(4)}")
    condition = if rng.below(3) == 0 {
      condition.none_of(field, values)
    } else {
      condition.one_of(field, values)
    }
  }

  condition
}

fn shown(parts: [Region]) -> List<(Size?, Text)> {
  parts.map(part => (part.last_visits(1)[0].row, "{part.condition}"))
}

test "an answer divides each region that asks its question just as trying every row does" (
  seed: u32,
) {
  var rng = random.new(seed), answers = Map<Question, Answer>()
  var regions: List<Region> = [Region.everything()]
  sources = List.filled_by(3, n => {
    fields = ["a", "b", "c", "d"].filter(_ => rng.below(2) == 0).map(field => copy field)
    source("t{n}", List.filled_by(rng.below(8), _ => drawn_condition(edit rng, fields)))
  })

  for _ in 0..4 {
    next = sources[rng.below(sources.size)]
    var parts = List<Region>(), notes = Notes {}
    for region in regions {
      changes = Record.of(if rng.below(3) == 0 { [("a", "{rng.below(2)}")] } else { [] })
      bearing = bearing_on(region.last_visits(none), next.table, changes)
      question = question_of(bearing, next, changes)
      answer = answers.get_or_insert(question, region.answer(bearing, next, changes))

      plain = region.divided(next, changes, 1, none, edit notes)
      expect shown(region.divided(next, changes, 1, answer, edit notes)) == shown(plain)
      parts.append(plain)
    }

    regions = parts
  }
}
