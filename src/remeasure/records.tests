import ./samples { bag_headings, feature_headings }

test "a bag has a count and a weight" {
  bags = read_bags("{bag_headings}\nB1,pottery,12,0.185\n")
  expect bags.map(bag => "{bag.number} {bag.material} {bag.pieces} {bag.kg}")
    == ["B1 pottery 12 0.185"]
}

test "a depth that's missing, impossible or finer than a millimeter is refused" {
  depth = each("", "0", "-1", "deep", "0.0005")
  expect read_features("{feature_headings}\nF1,pit,1,1,{depth}\n") fails csv.RecordError {
    column: "depth",
    line: 2,
    ..,
  }
}

test "an empty or unnumbered bag is refused" {
  row = each("B1,bone,0,1", "B1,bone,1,0", " ,bone,1,1")
  expect read_bags("{bag_headings}\n{row}\n") fails csv.RecordError { line: 2, .. }
}

test "a number that's used twice is refused, however it's typed" {
  features = read_features("{feature_headings}\nF1,pit,1,1,1\nF2,pit,1,1,1\nf1 ,ditch,9,1,1\n")
  bags = read_bags("{bag_headings}\nB1,bone,1,1\nB1,flint,1,1\n")
  expect Records.new(features, []) fails :feature(Name { written: "f1", .. })
  expect Records.new([], bags) fails :bag(Name { written: "B1", .. })
}
