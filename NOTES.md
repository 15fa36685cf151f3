# Notes

## Open questions about the spec
None.

## Rules that must always hold
1. A quantity within the band is charged at the quoted rate.
2. An overrun recovers the quoted fixed costs exactly once, with no exception.
3. More of a quoted item never costs less, unless it takes the item from within the band to above it.
   Its labor is always paid for.
4. Each recorded feature is in exactly one line, and never under a quoted item whose size limit it
   exceeds. Each bag of finds is in exactly one line of each of cleaning, reporting and storage.
5. Unlisted work is priced by its agreement, or else from the closest comparable item. With neither,
   it's listed unpriced.
6. Each total, for a section or the whole, is the sum of its priced lines, to the penny. That goes for
   a final account too, however it was come by.
7. An agreement never changes a quoted item's line, or the price of work that it doesn't cover.
8. A final account has no unpriced work.
9. A quoted line is the same whichever of its names the crew used for its features or bags.
10. Two lines of a register that each have enough commas for a full row are never read as one row.
11. A price for excavation that names a recorded feature, and no recorded kind, is billed for that
    feature, or else it's refused.

## Other rules that a user would notice
- Codes, numbers, kinds, materials and headings, and an agreement's reference, work and unit, are
  compared without regard to case, outer spaces or invisible characters, and any run of spaces counts
  as one. Control characters are invisible, except for tabs, line breaks and form feeds, which are
  spaces. A name with nothing else in it is blank, and is refused. Nothing is guessed beyond that, so
  "F 1" isn't "F1", and "SERAMİK" isn't "seramik".
- An item or a material may repeat one of its own names in `also`, which changes nothing. An `also` of
  `null` isn't a list, and is refused.
- Money has two decimal places, and lengths and weights three. Finer input is refused, and so is a
  quantity or an amount that doesn't fit in 64 bits, even if it's only a figure to negotiate on.
- A feature or a bag that measures 0 is refused, as is a material that assumes no pieces or no weight. An
  item may be quoted with a quantity of 0 only if its rate has no fixed part.
- Amounts, derived rates and each feature's area and m3 are rounded half up. A ratio of sizes is
  rounded up to three places before it's compared, but soil is compared with `m3_up_to` exactly.
- Beyond the band, labor and fixed costs are rounded separately. The amount is what's charged, and the
  new rate is the amount divided by the quantity, to the penny, so the two may not multiply out exactly.
- Cleaning, reporting and storage are each held against the band separately. The band of anything that's
  counted holds whole numbers only, so 7 pits with a band of 20% is 6 to 8.
- Work at a derived rate doesn't count toward the quantity of the item that lends the rate, and may cost
  less than that item's own work. An item with no labor lends a rate of 0.
- An unlisted material's bags are compared as one lot, even though another bag may lower its price or
  leave it for negotiation.
- An unpriced feature is listed as 1 each, and an unpriced material's storage by weight. The figures to
  negotiate on spell a kind as its first unpriced feature does.
- An agreement's reference only has to differ from the other references. It may be an item's code.
- If several agreements can't be used, a repeated reference is named first, then two for the same work,
  and then the first in the register that doesn't fit the quote or the records.
