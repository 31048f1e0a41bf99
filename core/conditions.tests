const web = Record.of([("port", "80")])

test "a field is tested against a set of values" {
  expect Condition {}.matches(web)
  expect Condition {}.one_of("port", ["80", "443"]).matches(web)
  expect not Condition {}.one_of("port", ["22"]).matches(web)
  expect not Condition {}.one_of("port", []).matches(web)
  expect Condition {}.none_of("port", ["22"]).matches(web)
  expect not Condition {}.none_of("port", ["22", "80"]).matches(web)
}

test "an absent field has no value, not even the empty one" {
  expect not Condition {}.one_of("user", [""]).matches(web)
  expect Condition {}.none_of("user", [""]).matches(web)
}

test "two tests of one field both apply" {
  listed = Condition {}.one_of("a", ["1", "2"])
  expect "{listed.one_of("a", ["2", "3"])}" == "a in [2]"
  expect "{listed.none_of("a", ["2", "3"])}" == "a in [1]"

  unlisted = Condition {}.none_of("a", ["1", "2"])
  expect "{unlisted.one_of("a", ["2", "3"])}" == "a in [3]"
  expect "{unlisted.none_of("a", ["2", "3"])}" == "a not in [1, 2, 3]"
}

test "an assignment settles a later test of its field" {
  ssh = Condition {}.one_of("port", ["22"])
  later = Condition {}.one_of("port", ["80"]).none_of("user", ["eve"])
  expect ssh.followed_by(web, later) == ssh.none_of("user", ["eve"])
  expect ssh.followed_by(web, ssh) is none
  expect ssh.followed_by(Record.of([]), later) is none
}
