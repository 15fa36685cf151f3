# Notes

## Open questions about the spec
- **What does an overrun cost just past the band?** Inside the band the quoted rate holds, so the top
  of the band already recovers more than the quoted fixed costs. Dropping straight to "labor, plus
  fixed costs once" would make 49 pits cheaper than 48. So the amount stays at the price of the
  band's top until labor has used up that surplus. If the contract lets the firm keep the surplus,
  this undercharges by at most the band's share of the fixed costs.
- **Does an underrun raise the rate?** The spec only says "large variances". Here the firm still
  recovers its fixed costs, even if nothing was found, but never charges more than the bottom of the
  band would have cost.
- **What is "comparable"?** The spec doesn't say, and a program can't know that a posthole is dug like
  a pit. The quote says which kinds are alike, and how far apart in size they may be.
- **Does unlisted work carry fixed costs?** Here it doesn't, since the item that lends its rate
  already recovers them.

## Rules that must always hold
1. A quantity within the band is charged at the quoted rate.
2. An overrun never recovers the same fixed cost twice.
3. More of an item never costs less, and its labor is always paid for.
4. Each recorded feature is measured under exactly one item, and each bag of finds is cleaned,
   reported and stored once.
5. Unlisted work is priced from the closest comparable item. With none, it's listed unpriced.
6. The total is the sum of the priced lines, to the penny.
