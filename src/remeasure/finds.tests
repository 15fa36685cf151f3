import ./quotes { read_quote }
import ./samples { agreements_of, bags_of, finds_quote, summaries }

// The lines of one item, for cleaning, reporting and storage.
fn lines_of(item: Str, rows: [Text]) -> List<Line> {
  all_lines(rows, []).filter(line => line.item.written == item)
}

fn all_lines(rows: [Text], agreements: [Text]) -> List<Line> {
  (quote, found) = (read_quote(finds_quote), Records.new([], bags_of(rows)))
  agreed = Agreements.new(agreements_of(agreements))
  agreed.check_against(quote, found)
  Treatment.all.flat_map(each => finds_lines(quote, found, each, agreed))
}

fn beyond_the_quote(rows: [Text], agreements: [Text]) -> List<Text> {
  summaries(all_lines(rows, agreements).filter(line => line.price is not :quoted(_)))
}

// Quoted materials

test "the finds that were assumed cost what was quoted" {
  expect summaries(lines_of("M1", ["B1,pottery,300,6", "B2,brick,1,1", "B3,Pottery,200,4"])) == [
    "M1 10.000 kg 220.00 [B1 B3]",
    "M1 500.000 each 550.00 [B1 B3]",
    "M1 2.000 box 190.00 [B1 B3]",
  ]
}

test "each treatment is held against its own band" {
  expect summaries(lines_of("M1", ["B1,pottery,550,25"])) == [
    "M1 25.000 kg 490.00 [B1]",     // 25 x 18.00 + 40.00
    "M1 550.000 each 605.00 [B1]",  // 550 x 1.10
    "M1 5.000 box 400.00 [B1]",     // 5 x 70.00 + 50.00
  ]
}

test "bags share boxes, and one gram more needs another box" {
  expect lines_of("M1", [])[2].quantity == 0
  expect lines_of("M1", ["B1,pottery,1,2", "B2,pottery,1,4"])[2].quantity == 1
  expect lines_of("M1", ["B1,pottery,1,2", "B2,pottery,1,4.001"])[2].quantity == 2
}

test "a count that doesn't fit is refused" {
  expect lines_of("M1", ["B1,pottery,{Int.max_value()},1"]) fails TooLarge {}
}

// Lots that are left over

test "an unlisted material takes the labor rates and boxes of the one with the closest pieces" {
  expect summaries(lines_of("tile", ["B1,tile,300,9"])) == [  // 30 g a piece, as for pottery
    "tile 9.000 kg 162.00 [B1]",
    "tile 300.000 each 240.00 [B1]",
    "tile 2.000 box 140.00 [B1]",
  ]
  expect summaries(lines_of("tile", ["B1,tile,50,1", "B2,tile,10,8"])) == [  // 150 g, as for brick
    "tile 9.000 kg 36.00 [B1 B2]",
    "tile 60.000 each 90.00 [B1 B2]",
    "tile 1.000 box 50.00 [B1 B2]",
  ]
}

test "pieces that are far from any comparable size are left unpriced" {
  expect lines_of("tile", ["B1,tile,100,6"]).map(line => line.price)
    == List.filled(3, Price.unpriced(:too_different))
}

test "another bag of an unlisted material can change its closest item, and so lower its price" {
  expect lines_of("tile", ["B1,tile,30,0.9"])[0].amount() == 16.20                // as for pottery
  expect lines_of("tile", ["B1,tile,30,0.9", "B2,tile,1,2.6"])[0].amount() == 14  // as for brick
}

test "a material with nothing comparable is measured, and left unpriced" {
  expect summaries(lines_of("Leather", ["B1,Leather,2,0.3", "B2,iron,1,1", "B3,leather,1,0.1"]))
    == [
      "Leather 0.400 kg unpriced [B1 B3]",
      "Leather 3.000 each unpriced [B1 B3]",
      "Leather 0.400 kg unpriced [B1 B3]",
    ]
}

// Agreements

test "an agreement prices just its own work, and its line comes before the other unlisted ones" {
  bags: List<Text> = ["B1,iron,1,1", "B2,tile,200,6", "B3,Tile,100,3"]
  expect beyond_the_quote(bags, ["A1,storage,iron,sum,40,", "A2,cleaning,TILE,each,0.1,"]) == [
    "A2 300.000 each 30.00 [B2 B3]",
    "iron 1.000 kg unpriced [B1]",
    "iron 1.000 each unpriced [B1]",
    "tile 300.000 each 240.00 [B2 B3]",
    "A1 1.000 sum 40.00 [B1]",
    "tile 2.000 box 140.00 [B2 B3]",
  ]
}

test "an agreed box is shared by the bags, and one gram more needs another" {
  (kg, expected) = each(("0.3", "2.000 box 240.00"), ("0.301", "3.000 box 360.00"))
  lines = beyond_the_quote(["B1,iron,1,0.2", "B2,iron,1,{kg}"], ["A1,storage,iron,box,120,0.25"])
  expect lines[2..] == ["A1 {expected} [B1 B2]"]
}

test "a rate for a material that wasn't found keeps its line" {
  expect beyond_the_quote([], ["A1,storage,glass,box,9,1", "A2,reporting,glass,kg,9,"])
    == ["A2 0.000 kg 0.00 []", "A1 0.000 box 0.00 []"]
}
