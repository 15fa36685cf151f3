# Notes

## Open questions about the spec
None.

## Rules that must always hold
1. A quantity within the band is charged at the quoted rate.
2. An overrun recovers the quoted fixed costs exactly once, with no exception.
3. More of a quoted item never costs less, unless it takes the item from within the band to above it.
   Its labor is always paid for.
4. Each recorded feature is in exactly one line, and never under a quoted item whose size limit it
   exceeds. Each bag of finds is in exactly one line of each of cleaning, reporting and storage.
5. Unlisted work is priced by its agreement, or else from the closest comparable item. With neither,
   it's listed unpriced.
6. Each total, for a section or the whole, is the sum of its priced lines, to the penny. That goes for
   a final account too, however it was come by.
7. An agreement never changes a quoted item's line, or the price of work that it doesn't cover.
8. A final account has no unpriced work.
9. A quoted line is the same whichever of its names the crew used for its features or bags.
10. Two lines of a register that each have enough commas for a full row are never read as one row.
11. A price for excavation that names a recorded feature, and no recorded kind, is billed for that
    feature, or else it's refused.

## Other rules that a user would notice
- An underrun recovers its fixed costs, even on an empty site, but never costs more than the bottom of
  the band.
- The quote says what's comparable: which kinds are alike, and how far apart in size they may be.
- Unlisted work carries labor only, and goes by its soil. So it may cost less than a listed feature,
  and an item with no labor lends a rate of 0.
- An unlisted material's bags are compared as one lot, even though another bag may lower its price or
  leave it for negotiation.
- An item's `m3_up_to` is compared exactly with the soil in one unit of a feature, and a feature at the
  limit is covered. A larger one is unlisted work, and the item that it outgrew may lend it a rate.
- Codes, numbers, kinds, materials and headings, and an agreement's reference, work and unit, are
  compared without regard to case, outer spaces or invisible characters, and any run of spaces counts
  as one. Nothing else is guessed, so "F 1" isn't "F1", and "pits" isn't "pit", except to an item
  that has it in `also`.
- Control characters are invisible in a name, except for tabs, line breaks and form feeds, which are
  spaces. A name with nothing but spaces and invisible characters is blank, and is refused.
- A feature or bag number that's recorded twice is refused. Give each slot through a ditch its own.
- A quote is refused if two items share any name at the same depth, whatever their size limits, or if
  two materials share any name, since a record would then be in two lines. It's also refused if an
  item's `m3_up_to` is less than its `m3_per_unit`, if a code is repeated, or if it has an unknown field.
- An item or a material may repeat one of its own names in `also`, which changes nothing. An `also` of
  `null` isn't a list, and is refused.
- A quoted line with no description is described by its `kind` or `material`, never by another name.
- An item may be quoted with a quantity of 0 only if its rate has no fixed part. A material has to
  assume some pieces and some weight, which give its size of piece.
- Money has two decimal places, and lengths and weights three. Finer input is refused, and so is a
  feature or a bag that measures 0.
- Amounts, derived rates and each feature's area and m3 are rounded half up. A ratio of sizes is
  rounded up to three places before it's compared.
- Beyond the band, labor and fixed costs are rounded separately, so an overrun can cost a penny more
  than it would at the quoted rate, or a penny less than was quoted.
- Beyond the band, the new rate is the amount divided by the quantity, to the penny. The amount is
  what's charged, so the two may not multiply out exactly.
- The band of a counted item holds whole numbers only: 7 pits with a band of 20% is 6 to 8.
- Cleaning, reporting and storage are each held against the band separately.
- Materials don't share boxes, and part of a box is charged as a whole one.
- Unlisted work doesn't count toward the quantity of the item that lends its rate.
- An unpriced feature is listed as 1 each, and an unpriced material's storage by weight.
- An agreement's unit says whether `covers` is a feature's number or a kind. So a sum for "grave" is
  refused as not recorded.
- An agreement's reference only has to differ from the other references. It may be an item's code.
- A rate for a kind that the quote lists is accepted, and takes just what no item covers. Any agreement
  for a quoted material is refused, under any of its names, even if none of it was found.
- A rate that finds no work doesn't stop a final account, and nor does a derived rate.
- A saved account is refused if any figure of a total isn't that of its lines: quoted, revised, change
  or the count of unpriced lines. Its lines aren't priced again.
- The figures to negotiate on leave out a feature that has its own sum, and spell a kind as its first
  unpriced feature does.
- A quantity or an amount that doesn't fit in 64 bits is refused, even if it's only a figure to
  negotiate on.
