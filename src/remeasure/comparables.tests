fn candidate(kinship: Kinship, assumed: Magnitude) -> Candidate {
  Candidate { kinship, assumed, found: 6000 }
}

fn name(text: Str) -> Name { Name.of(text) else panic("a test's names aren't blank") }

test "kinds are alike only if one group has both" {
  agreed = Comparables { groups: [[name("pit"), name("Well")], [name("well"), name("shaft")]] }
  expect agreed.kinship(name("kiln"), name("Kiln")) == :same
  expect agreed.kinship(name("well"), name("pit")) == :alike
  expect agreed.kinship(name("well"), name("shaft")) == :alike
  expect agreed.kinship(name("pit"), name("shaft")) == :unrelated
}

test "an item is as near as the nearest of its names" {
  agreed = Comparables { groups: [[name("pit"), name("well")], [name("well"), name("shaft")]] }
  expect agreed.kinship(name("pit"), name("well"), [name("scoop"), name("Well")]) == :same
  expect agreed.kinship(name("pit"), name("shaft"), [name("scoop"), name("well")]) == :alike
  expect agreed.kinship(name("pit"), name("shaft"), [name("scoop")]) == :unrelated
}

test "sizes are compared by ratio, and not by difference" {
  expect choose([candidate(:alike, 4000), candidate(:alike, 8500)], 2) == :closest(1)
}

test "the same kind beats a closer size, but only within the limit" {
  expect choose([candidate(:alike, 6000), candidate(:same, 3000)], 2) == :closest(1)
  expect choose([candidate(:alike, 6000), candidate(:same, 2999)], 2) == :closest(0)
}

test "a tie goes to the first item" {
  expect choose([candidate(:alike, 12_000), candidate(:alike, 3000)], 2) == :closest(0)
  expect choose([candidate(:alike, 3000), candidate(:alike, 12_000)], 2) == :closest(0)
}

test "with no comparable item, the reason is given" {
  expect choose([], 2) == :no_match(:nothing_alike)
  expect choose([candidate(:unrelated, 6000)], 2) == :no_match(:nothing_alike)
  expect choose([candidate(:same, each(1, 12_001, Int.max_value()))], 2)
    == :no_match(:too_different)
}
