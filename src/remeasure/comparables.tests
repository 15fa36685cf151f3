fn candidate(kinship: Kinship, assumed: Magnitude) -> Candidate {
  Candidate { kinship, assumed, found: 6000 }
}

fn name(text: Str) -> Name { Name.of(text) else panic("a test's names aren't blank") }

// How near an item is to what was found, if pits and wells are one group, and wells and shafts
// another.
fn nearness(own: Str, also: [Text], found: Str) -> Kinship {
  groups: List<List<Name>> = [[name("pit"), name("Well")], [name("well"), name("shaft")]]
  (own_name, other_names) = (name(own), also.map(text => name(text)))
  Comparables { groups }.kinship(Names { own: own_name, also: other_names }, name(found))
}

test "kinds are alike only if one group has both" {
  expect nearness("kiln", [], "Kiln") == :same
  expect nearness("well", [], "pit") == :alike
  expect nearness("well", [], "shaft") == :alike
  expect nearness("pit", [], "shaft") == :unrelated
}

test "an item is as near as the nearest of its names" {
  expect nearness("pit", ["scoop", "Well"], "well") == :same
  expect nearness("pit", ["scoop", "well"], "shaft") == :alike
  expect nearness("pit", ["scoop"], "shaft") == :unrelated
}

test "sizes are compared by ratio, and not by difference" {
  expect choose([candidate(:alike, 4000), candidate(:alike, 8500)], 2) == :closest(1)
}

test "the same kind beats a closer size, but only within the limit" {
  expect choose([candidate(:alike, 6000), candidate(:same, 3000)], 2) == :closest(1)
  expect choose([candidate(:alike, 6000), candidate(:same, 2999)], 2) == :closest(0)
}

test "a tie goes to the first item" {
  expect choose([candidate(:alike, 12_000), candidate(:alike, 3000)], 2) == :closest(0)
  expect choose([candidate(:alike, 3000), candidate(:alike, 12_000)], 2) == :closest(0)
}

test "with no comparable item, the reason is given" {
  expect choose([], 2) == :no_match(:nothing_alike)
  expect choose([candidate(:unrelated, 6000)], 2) == :no_match(:nothing_alike)
  expect choose([candidate(:same, each(1, 12_001, Int.max_value()))], 2)
    == :no_match(:too_different)
}
