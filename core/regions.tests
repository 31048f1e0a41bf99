import random
import ./listings { max_small_listing }
import ./ranges { Range }

const unchanged = Record.of([])

fn source(name: Str, conditions: [Condition]) -> Frozen<Source> {
  Frozen.of(Source { name, table: Table(conditions.map(condition => condition.pass())) })
}

fn each_of(field: Str, count: Int) -> List<Condition> {
  List.filled_by(count, n => Condition {}.one_of(field, ["{n}"]))
}

fn after(edit memo: Memo, regions: [Region], source: Frozen<Source>) -> List<Region> {
  regions.flat_map(region => memo.divide(region, source, unchanged, 1))
}

// Divides a region without a memo.
fn divided(region: Region, source: Frozen<Source>, changes: Record, answer: Answer?) -> Outcome {
  var searcher = Searcher {}
  outcome_of(
    Division(region, source, changes, 1, region.bounds_for(source.table)),
    answer,
    edit searcher,
  )
}

test "routes that have nothing to do with users share one answer about them" {
  (banned, routes) = (source("banned", each_of("user", 20)), source("routes", each_of("path", 9)))
  var memo = Memo(proof_only(Map()))
  others = after(edit memo, [Region.everything()], banned)[20..]
  routed = after(edit memo, others, routes)
  expect memo.topics.is_empty()

  expect after(edit memo, routed, banned).size == routed.size
  expect memo.topics.keys().map(question => question.steps.map(step => step.table)) == [["banned"]]
  expect memo.topics.value_at(0).answer?.reach == Reach { rows: [], may_miss: true }
}

// Returns the region that gets to the last row of each of some tables.
fn after_last_rows(tables: [List<Condition>]) -> Region {
  var memo = Memo(proof_only(Map())), region = Region.everything()
  for n, rows in tables {
    region = after(edit memo, [region], source("t{n}", rows))
        .first_where(part => part.last_visits(1)[0].row == rows.size - 1)
      else panic("each last row can be reached")
  }

  region
}

const web = [Range(80, 89)]

test "bounds allow for a row that only narrows them once a later table has been passed" {
  tcp = Condition {}.one_of("proto", ["tcp"])
  acl: List<Condition> = [tcp.none_of("port", ranges: web), Condition {}]
  for count in [max_small_table, max_small_table + 1] {
    routes = List.filled_by(count, n => tcp.one_of("path", ["{n}"]))
    expect after_last_rows([acl, routes]).bounds()?.value
      == routes[count - 1].one_of("port", ranges: web)
  }
}

test "bounds allow for a row that only narrows them once another has, in either order" {
  tcp = [Range(6, 6)]
  protocols: List<Condition> = [Condition {}.none_of("proto", ranges: tcp), Condition {}]
  both = Condition {}.one_of("proto", ranges: tcp).one_of("port", ranges: web)
  acl: List<Condition> = [
    Condition {}.one_of("proto", ranges: tcp).none_of("port", ranges: web),
    Condition {},
  ]
  expect after_last_rows([protocols, acl]).bounds()?.value == both
  expect after_last_rows([acl, protocols]).bounds()?.value == both
}

test "a table only tries the rows that an allow list leaves, however that's written" {
  count = each(1, max_small_listing + 1)
  allowed = Condition {}.none_of("port", List.filled_by(count, n => "{2 * n}"))
  var acl = each_of("host", 3) + [Condition {}]
  acl.insert(each(0..4), allowed)

  outcome = divided(after_last_rows([acl]), source("ports", each_of("port", 500)), unchanged, none)
  expect outcome.parts.size == count and outcome.tried == count
}

test "an answer for far more rows waits until it's paid for, and never adds to a region's rows" {
  (tcp, allowed) = (Condition {}.one_of("proto", ["tcp"]), [Range(0, 24)])
  acl: List<Condition> = [tcp.none_of("port", ranges: allowed), Condition {}]
  closed: List<Condition> = [Condition {}.one_of("port", ranges: [Range(0, 19)])]
  (region, ports) = (after_last_rows([acl, [tcp]]), source("ports", closed + each_of("port", 500)))

  var memo = Memo(proof_only(Map()))
  for _ in 0..50 { expect memo.divide(region, ports, unchanged, 1).size == 6 }
  expect memo.topics.value_at(0).answer is none

  for _ in 0..150 { expect memo.divide(region, ports, unchanged, 1).size == 6 }
  answer = memo.topics.value_at(0).answer else panic("it has been paid for")
  expect answer.reach.rows.size == 481 and answer.tests.is_empty()

  outcome = divided(region, ports, unchanged, answer)
  expect outcome.parts.size == 6 and outcome.tried == 6
}

fn drawn_condition(edit rng: random.Rng, fields: [Text]) -> Condition {
  var condition = Condition {}
  for field in fields.filter(_ => rng.below(3) > 0) {
    values = List.filled_by(1 + rng.below(2), _ => "{rng.below(4)}")
    condition = if rng.below(3) == 0 {
      condition.none_of(field, values)
    } else {
      condition.one_of(field, values)
    }
  }

  condition
}

fn shown(parts: [Region]) -> List<(Size?, Text)> {
  parts.map(part => (part.last_visits(1)[0].row, "{part.condition}"))
}

test "an answer divides each region that asks its question just as trying every row does" (
  seed: u32,
) {
  var rng = random.new(seed), answers = Map<Question, Answer>()
  var regions: List<Region> = [Region.everything()]
  sources = List.filled_by(3, n => {
    fields = ["a", "b", "c", "d"].filter(_ => rng.below(2) == 0).map(field => copy field)
    source("t{n}", List.filled_by(rng.below(8), _ => drawn_condition(edit rng, fields)))
  })

  for _ in 0..4 {
    next = sources[rng.below(sources.size)]
    var parts = List<Region>()
    for region in regions {
      changes = Record.of(if rng.below(3) == 0 { [("a", "{rng.below(2)}")] } else { [] })
      bearing = bearing_on(region.last_visits(none), next.table, changes)
      question = question_of(bearing, next, changes)
      answer = answers.get_or_insert(
        question,
        region.answer(bearing, next, changes, next.table.rows.size)
          else panic("that's all its rows"),
      )

      plain = divided(region, next, changes, none).parts
      expect shown(divided(region, next, changes, answer).parts) == shown(plain)
      parts.append(plain)
    }

    regions = parts
  }
}
