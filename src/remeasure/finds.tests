import ./quotes { read_quote }
import ./samples { bags_of, finds_quote, summaries }

// The lines of one item, for cleaning, reporting and storage.
fn lines_of(item: Str, rows: [Text]) -> List<Line> {
  found = Records.new([], bags_of(rows))
  lines = Treatment.all.flat_map(each => finds_lines(read_quote(finds_quote), found, each))
  lines.filter(line => line.item.written == item)
}

test "the finds that were assumed cost what was quoted" {
  expect summaries(lines_of("M1", ["B1,pottery,300,6", "B2,brick,1,1", "B3,Pottery,200,4"])) == [
    "M1 10.000 kg 220.00 [B1 B3]",
    "M1 500.000 each 550.00 [B1 B3]",
    "M1 2.000 box 190.00 [B1 B3]",
  ]
}

test "each treatment is held against its own band" {
  expect summaries(lines_of("M1", ["B1,pottery,550,25"])) == [
    "M1 25.000 kg 490.00 [B1]",     // 25 x 18.00 + 40.00
    "M1 550.000 each 605.00 [B1]",  // 550 x 1.10
    "M1 5.000 box 400.00 [B1]",     // 5 x 70.00 + 50.00
  ]
}

test "bags share boxes, and one gram more needs another box" {
  expect lines_of("M1", [])[2].quantity == 0
  expect lines_of("M1", ["B1,pottery,1,2", "B2,pottery,1,4"])[2].quantity == 1
  expect lines_of("M1", ["B1,pottery,1,2", "B2,pottery,1,4.001"])[2].quantity == 2
}

test "an unlisted material takes the labor rates and boxes of the one with the closest pieces" {
  expect summaries(lines_of("tile", ["B1,tile,300,9"])) == [  // 30 g a piece, as for pottery
    "tile 9.000 kg 162.00 [B1]",
    "tile 300.000 each 240.00 [B1]",
    "tile 2.000 box 140.00 [B1]",
  ]
  expect summaries(lines_of("tile", ["B1,tile,50,1", "B2,tile,10,8"])) == [  // 150 g, as for brick
    "tile 9.000 kg 36.00 [B1 B2]",
    "tile 60.000 each 90.00 [B1 B2]",
    "tile 1.000 box 50.00 [B1 B2]",
  ]
}

test "pieces that are far from any comparable size are left unpriced" {
  expect lines_of("tile", ["B1,tile,100,6"]).map(line => line.price)
    == List.filled(3, Price.unpriced(:too_different))
}

test "another bag of an unlisted material can change its closest item, and so lower its price" {
  expect lines_of("tile", ["B1,tile,30,0.9"])[0].amount() == 16.20                // as for pottery
  expect lines_of("tile", ["B1,tile,30,0.9", "B2,tile,1,2.6"])[0].amount() == 14  // as for brick
}

test "a material with nothing comparable is measured, and left unpriced" {
  expect summaries(lines_of("Leather", ["B1,Leather,2,0.3", "B2,iron,1,1", "B3,leather,1,0.1"]))
    == [
      "Leather 0.400 kg unpriced [B1 B3]",
      "Leather 3.000 each unpriced [B1 B3]",
      "Leather 0.400 kg unpriced [B1 B3]",
    ]
}

test "a count that doesn't fit is refused" {
  expect lines_of("M1", ["B1,pottery,{Int.max_value()},1"]) fails TooLarge {}
}
