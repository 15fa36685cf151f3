# Notes

## Open questions about the spec
- **Does an underrun raise the rate?** The spec only says "large variances". Here the firm still
  recovers its fixed costs, even if nothing was found, but never charges more than the bottom of the
  band would have cost.
- **What is "comparable"?** The spec doesn't say, and a program can't know that a posthole is dug like
  a pit. The quote says which kinds are alike, and how far apart in size they may be.
- **Does unlisted work carry fixed costs?** Here it doesn't, since the item that lends its rate
  already recovers them. So an item whose rate is all fixed costs lends a rate of 0.
- **Should a quoted item have a limit on size?** Here only kind and depth decide what it covers, while
  unlisted work goes by its soil. In the demo, a pit of 20 x 20 x 0.5 m counts as one pit at 85. One
  of 1 x 1 x 1.2 m counts as one at 300, but a millimeter deeper it's unlisted, and costs 144.12.
- **May more of an unlisted material cost less?** Here it may, so rule 3 covers only what the quote
  lists. A material's bags are compared as one lot, so another bag can shift the mean weight of a
  piece toward a cheaper material, or leave the whole lot unpriced.

## Rules that must always hold
1. A quantity within the band is charged at the quoted rate.
2. An overrun recovers the quoted fixed costs exactly once, with no exception.
3. More of a quoted item never costs less, unless it takes the item from within the band to above it.
   Its labor is always paid for.
4. Each recorded feature is measured under exactly one item, and each bag of finds is cleaned,
   reported and stored once.
5. Unlisted work is priced from the closest comparable item. With none, it's listed unpriced.
6. The total is the sum of the priced lines, to the penny.

## Other rules that a user would notice
- Codes, numbers, kinds, materials and headings are compared without regard to case, outer spaces or
  invisible characters, and any run of spaces counts as one. Nothing else is guessed, so "pits" isn't
  "pit", and is left unpriced, and "F 1" isn't "F1".
- A feature or bag number that's recorded twice is refused. Give each slot through a ditch its own.
- A register is refused if quote marks, such as dittos, join two lines that are full rows, with numbers
  in the same column. A note of several lines that looks just like that is refused too.
- A quote is refused if two items cover the same kind at the same depth, if a code or a material is
  repeated, or if it has an unknown field.
- An item may be quoted with a quantity of 0 only if its rate has no fixed part. A material has to
  assume some pieces and some weight, which give its size of piece.
- Money has two decimal places, and lengths and weights three. Finer input is refused, and so is a
  feature or a bag that measures 0.
- Amounts, derived rates and each feature's area are rounded half up. A ratio of sizes is rounded up
  to three places before it's compared.
- Beyond the band, labor and fixed costs are rounded separately, so an overrun can cost a penny more
  than it would at the quoted rate, or a penny less than was quoted.
- Beyond the band, the new rate is the amount divided by the quantity, to the penny. The amount is
  what's charged, so the two may not multiply out exactly.
- The band of a counted item holds whole numbers only: 7 pits with a band of 20% is 6 to 8.
- Cleaning, reporting and storage are each held against the band separately.
- Materials don't share boxes, and part of a box is charged as a whole one.
- Unlisted work doesn't count toward the quantity of the item that lends its rate.
- An unpriced feature is listed as 1 each, and an unpriced material's storage by weight.
- A quantity or an amount that doesn't fit in 64 bits is refused.
