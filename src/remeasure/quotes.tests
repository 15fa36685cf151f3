import ./samples { feature_of, features_of, finds_quote, sample_quote, with_also, with_size_limit }

fn codes_covering(row: Str, quote: Str = sample_quote) -> List<Text> {
  feature = feature_of(row)
  read_quote(quote).items.filter(item => item.covers(feature)).map(item => item.code.written)
}

// Returns why the sample is refused after one edit.
fn refusal(from: Str, to: Str) -> Text {
  _ = read_quote(sample_quote.replace(from, to)) catch e { return "{e}" }
  "accepted"
}

// What an item covers

test "a feature goes by its kind and its depth, and a limit belongs to the shallower item" {
  expect codes_covering("F1,PIT,1,1,0.5") == ["P1"]
  expect codes_covering("F1,pit,1,1,0.501") == ["P2"]
  expect codes_covering("F1,pit,1,1,1.2") == ["P2"]
  expect codes_covering("F1,pit,1,1,1.201").is_empty()
  expect codes_covering("F1,ditch,1,1,9") == ["D1"]
  expect codes_covering("F1,kiln,1,1,0.5").is_empty()
}

test "features are counted, or measured by length or by area" {
  features = features_of(["F1,layer,2.5,1.001,0.1", "F2,layer,4,2,0.1"])
  expect read_quote(sample_quote).items.map(item => item.measured_by.measure_all(features))
    == [2, 2, 6.5, 10.503]
}

test "a size limit is on all of a pit, a meter of a ditch or a square meter of a layer" {
  pits = with_size_limit(sample_quote, "P1", "1")
  expect codes_covering("F1,pit,2,1,0.5", pits) == ["P1"]
  expect codes_covering("F1,pit,2.001,1,0.5", pits).is_empty()
  ditches = with_size_limit(sample_quote, "D1", "1")
  expect codes_covering("F1,ditch,900,2,0.5", ditches) == ["D1"]
  expect codes_covering("F1,ditch,0.1,2.001,0.5", ditches).is_empty()
  layers = with_size_limit(sample_quote, "L1", "0.25")
  expect codes_covering("F1,layer,900,900,0.25", layers) == ["L1"]
  expect codes_covering("F1,layer,0.1,0.1,0.251", layers).is_empty()
}

test "a size limit is exact to the cubic millimeter" {
  pit = "F1,pit,1.001,1.001,0.499"
  expect codes_covering(pit, with_size_limit(sample_quote, "P1", "0.499998499")) == ["P1"]
  expect codes_covering(pit, with_size_limit(sample_quote, "P1", "0.499998498")).is_empty()
}

test "a feature with too much soil to work out is covered only if there's no size limit" {
  pit = "F1,pit,9000000000,9000000000,0.5"
  expect codes_covering(pit) == ["P1"]
  expect codes_covering(pit, with_size_limit(sample_quote, "P1", "9000000000")).is_empty()
}

test "an item covers its other names within its own limits, and lends them to no other item" {
  quote = with_size_limit(with_also(sample_quote, "P1", `["pits", " Tree  Throw"]`), "P1", "1")
  kind = each("pit", "PITS", "tree throw\u{200b}")
  expect codes_covering("F1,{kind},2,1,0.5", quote) == ["P1"]
  expect codes_covering("F1,{kind},2.001,1,0.5", quote).is_empty()
  expect codes_covering("F1,pits,1,1,0.501", quote).is_empty()
  expect codes_covering("F1,tree,1,1,0.5", quote).is_empty()
}

test "an item may repeat its own names" {
  quote = with_also(sample_quote, "P1", `["Pit", "pits", "pits"]`)
  expect codes_covering("F1,{each("pit", "pits")},1,1,0.5", quote) == ["P1"]
}

test "a draft can give other names, and an item may share one with a material" {
  also = ["spread"].filter_map(text => Name.of(text))
  items = [Item { ..read_quote(sample_quote).items[3], also }]
  materials = [Material { ..read_quote(finds_quote).materials[0], also }]
  quote = Quote.new(Draft { band: 20, items, materials })
  expect quote.lists(feature_of("F1,Spread,1,1,0.1")) and quote.lists_material(also[0])
}

// What's refused

test "a mistake in an item is refused with its place" {
  expect refusal(`"rate": 85`, `"rate": 86`)
    == `"items[0].price": must have a rate that equals labor plus fixed`
  expect refusal(`"labor": 60`, `"labor": -60`) == `"items[0].price.labor": must be at least 0`
  expect refusal(`"quantity": 5`, `"quantity": 5.5`)
    == `"items[0]": must have a whole quantity, since it's counted`
  expect refusal(`"quantity": 5`, `"quantity": 0`)
    == `"items[0]": can't spread fixed costs over a quantity of 0`
  expect refusal(`1.2`, `0.5`)
    == `"items[1]": must have a depth_up_to that's greater than its deeper_than`
  expect refusal(`"depth_up_to": 1.2`, `"depth_upto": 1.2`)
    == `"items[1]": line 7: depth_upto isn't allowed here. Did you mean depth_up_to?`
  expect refusal(`"band_percent": 20`, `"band_percent": 101`) == `"band_percent": must be 0 to 100`
  expect refusal(`"ditch"`, `" "`) == `"items[2].kind": can't be blank`
}

test "a code is used once" {
  expect read_quote(sample_quote.replace(`"L1"`, `"p1"`)) fails :repeated_code(_)
  expect read_quote(finds_quote.replace(`"M2"`, `"M1"`)) fails :repeated_code(_)
}

test "an item and a material can't share a code" {
  items = read_quote(sample_quote).items
  materials = read_quote(finds_quote.replace(`"M2"`, `"d1"`)).materials
  expect Quote.new(Draft { band: 20, items, materials }) fails :repeated_code(_)
}

test "items that could both claim a feature are refused" {
  limits = each(`"deeper_than": 0.499, `, "")
  expect read_quote(sample_quote.replace(`"deeper_than": 0.5, `, limits)) fails :overlap(
    Name { written: "P1", .. },
    Name { written: "P2", .. },
  )
  expect read_quote(sample_quote.replace(`"layer"`, `"Ditch "`)) fails :overlap(_, _)
}

test "size limits don't let two items share a kind and a depth" {
  overlapping = sample_quote.replace(`"deeper_than": 0.5, `, "")
  limited = with_size_limit(with_size_limit(overlapping, "P1", "1"), "P2", "5")
  expect read_quote(limited) fails :overlap(_, _)
}

test "two items may share a name only at different depths" {
  scoops = with_also(sample_quote, "P1", `["pits", "scoop"]`)
  expect codes_covering("F1,scoop,1,1,1", with_also(scoops, "P2", `["scoop"]`)) == ["P2"]
  expect read_quote(with_also(scoops, "D1", each(`["cut", "Scoop"]`, `["pit"]`))) fails :overlap(
    Name { written: "P1", .. },
    Name { written: "D1", .. },
  )
  expect read_quote(with_also(sample_quote, "P2", `["layer"]`)) fails :overlap(_, _)
}

test "a material is quoted once" {
  twice = finds_quote.replace(`"material": "brick"`, `"material": "Pottery"`)
  expect read_quote(twice) fails :repeated_material(_)
}

test "two materials can't share a name, but one may repeat its own" {
  pots = with_also(finds_quote, "M1", `["pot", "Pot", "pottery"]`)
  expect read_quote(pots) succeeds
  name = each("POT", "Pottery")
  expect read_quote(with_also(pots, "M2", "[\"tile\", \"{name}\"]")) fails :repeated_material(
    shared
  ) and shared.written == name
  expect read_quote(with_also(finds_quote, "M1", `["Brick"]`)) fails :repeated_material(_)
}
