# Notes

## Open questions
None.

## Rules that must always hold
1. No cent appears or vanishes. Opening value plus new costs equals finished goods, unfinished work and unusual loss, and a month opens with just what the last one left.
2. A broken tile bears no cost from stages that it never reached.
3. Breakage within the allowance is part of the good tiles' cost, and breakage beyond it never is.
4. If I start the suggested number of blanks, and every stage loses what it has been losing, I can fill the order.
5. No stage passes on, breaks or repaints tiles that it didn't have.
6. A closed month's figures stay as they are, unless the owner reopens it.
7. A foreman never sees or enters money.
8. When a month closes, no cost has been passed on or written off from a stage that still holds tiles, unless its piles were counted on that month's last day.
9. A suggestion is marked `provisional` whenever any of its yields is.
10. When a month closes, every standing bill's shares add up to it, to the cent, and the month's new costs are just its costs plus its bills.
11. Each share is within a cent of its exact part by work times weight, and a stage that did no work bears nothing.
12. An order's cost is within half a cent of its tiles at the design's exact real cost.
13. An order for just as many tiles as the closed months finished costs just their finished goods.
14. A stage that opens a month with work in its piles, and ends it empty, keeps no cost.
15. Repainting counts in painting's equivalent tiles, whatever becomes of the tiles.

## Other rules
**Costs**
- Costs go by weighted average: last month's unfinished value is pooled with this month's costs.
- Materials are entered when they're used, since there's no store of them. Once any tile has begun a stage, all of the stage's costs are shared out.
- Bought-in bisque is entered as pressing's materials, in a design that begins with pressing.
- A cost that no tile can bear yet waits in that stage's unfinished work, for the next tiles that are worked on. So one that comes after a design's last tile stays there, outside the real cost, unless it's dated in the month that used it.
- No cost or bill is negative. For a supplier's credit note, the bookkeeper voids it and enters the net amount, after the owner has reopened the month if it's closed.

**Bills**
- A bill covers its stages in the designs that it names, or else in every design, even one added later. Its lists may be in any order. An empty list, a repeat, and a named design that doesn't exist or has none of the stages are refused with 400.
- In roles, limits, days, closed months, paging and repeated requests, a bill is like a cost.
- It's shared among the stages that it covers by work times weight. A share counts as a cost of that design, stage and kind, but isn't in the design's list of costs.
- A stage's work is the equivalent tiles among which its sheet would share its own cost of that kind, less those that it opened the month with, and never under zero. So it includes breakage and repainting, and for pressing's materials it's the tiles started.
- If a count finds piles less far along than the month before, making up that ground in a later month is work, and takes its share of that month's bills.
- Shares are listed by design id and then stage. Those with no work are left out, but not one that rounds to 0.00. A voided bill has none.
- Shares follow the entries while the month is open. Once it's closed they stay, with their work and weights.
- A bill with no work is in no balance, and doesn't wait for a later month. Its own month's report lists it in `unshared_bills`, and that close is refused with `unshared_bill`, once no count is missing.

**Weights**
- A stage's weight is 0.01 to 1,000, with two decimals at most, and is 1 unless the owner sets it. It's shown beside the allowance, in the design and on its sheets, so a foreman can see it.
- The owner may change the weight, the allowance or both, and a request with neither is refused. A changed weight applies to every open month, including one that's reopened.

**Breakage**
- The owner sets an allowance for each stage of a design. Whatever breaks beyond it in a month is unusual loss.
- It applies afresh each month, even to a pile that stays put. At 5%, 1,000 pressed tiles that wait two months can lose 50 and then 47 with no unusual loss.
- The allowance is a percentage of the tiles that a stage passed on or broke that month, plus its piles as equivalent finished tiles, rounded down to whole tiles.
- If a stage has no sound tile that month, all of its breakage is unusual.
- Sound tiles pay for ordinary breakage by how far through the stage they are, so a pile that's waiting pays nothing unless no sound tile has begun.
- Ordinary and unusual tiles are valued alike, at the average `percent_done` of the month's breakage, or at the missing work that it holds by README.md's rule. That work counts toward a bill's shares too, and the entries stay as they were made.
- A changed allowance applies to every open month, including one that's reopened.

**Repainting**
- Only tiles in painting or the second firing can be repainted. They stay on that stage's books, so count them and record their breakage there.
- It's work of the painting stage, and takes its share of that stage's materials and wages. For the second firing's tiles, that share is passed on to the second firing.
- Painting's own is paid for by its sound tiles, however few are left, unless it goes with the breakage by README.md's rule. Then it's rounded with the breakage, and a line shows it in `ordinary_breakage` and `unusual_loss`, and not in `repainting`.
- The second firing's joins the painting cost of all that stage's tiles, so it may be partly written off with that stage's unusual loss, even if those tiles broke before it.

**Rounding**
- Each cost is shared in whole cents. The odd ones go to the shares that lost the most by rounding down, and in a tie to the tiles passed on, then the unfinished, then the broken.
- A bill's odd cents go to the shares that lost the most too, and in a tie to the one listed first.
- The ordinary part of breakage is rounded to the nearest cent, with a half going up. So is the part of it, and of repainting, that goes on with the tiles.

**Counts**
- If a stage holds tiles when the month ends, and any came, left or broke there that month, the month can't close until it has a count that's dated the last day and agrees with the entries. The same goes for painting, if it holds tiles then and any were repainted that month, in either stage. So it does for a stage that has a standing cost in that month, or that a standing bill of that month covers, even if it had no entries, except that materials call for no count in pressing. Other piles keep their last count, and may be counted on any day.
- The close's refusal for a missing count names the month's last day.
- A stage that still needs a count in one open month shows that in the next too, unless it's counted or emptied there. A reopened month needs its counts like any other, even if it once closed without them.
- A count that disagrees is accepted, and blocks the close until the missing entry is made or the count is voided or redone. It's also set aside if the stage's last tiles leave on a later day. The latest count of a month is the one that's used.
- While a stage needs a count, the report is an estimate: the piles are taken to be as far along as at that month's latest count, or else as they were when the month began. In a stage that was empty then, they haven't begun. The shares of a bill that covers it are then estimates too, in every design.

**Days and months**
- Days go by Lisbon's clock, and an entry can't be dated in the future. The order of entries within a day doesn't matter.
- Months close in order, for the whole workshop, once they've ended. The first close may be of any month that has nothing before it, and closes the earlier ones too.
- A design that had no tiles or costs in a closed month has a blank sheet there, with no lines, which shows today's allowances and weights. The owner accepts that.
- If another program writes at the very moment of a close, outside a serializable transaction, what it writes can land in the month and be missing from its sheets. The owner accepts that too.
- Work that was in progress before the service was first used is entered as the entries and costs of an earlier month.
- A voided entry, cost or bill stays in its list, with who voided it. Any foreman may void any entry.

**Blanks and real cost**
- A stage's yield is the tiles that it has passed on, out of those plus the ones that it has broken, over all of the design's entries. With neither, its allowance stands in.
- Unusual loss counts as broken, so it raises the suggested blanks until later work outnumbers it.
- A stage's yield is provisional if the stage has passed on no tile, or holds more tiles than it has passed on, over all of the design's entries that aren't voided. That's only a warning, and changes no number or refusal.
- There's no suggestion while a stage's yield is zero.
- The real cost is finished goods over finished tiles, to four places. The figure with unusual loss adds all of the period's, even from batches that aren't finished.

**An order's cost**
- A suggestion's `cost` is the tiles ordered, and not the blanks, times finished goods over finished tiles, over all of the closed months. `cost_with_unusual_loss` adds those months' unusual loss to the finished goods.
- Each is rounded once, to the nearest cent, with a half going up.
- Both are null if no tile was finished in a closed month. Either is null if, once it's rounded, it's over 1,000,000,000,000.00, so `cost` may be given without the other. Rules 12 and 13 are about the amounts that are given. The rest of the suggestion is given all the same.
- `cost_is_provisional` is given even when the amounts are null, and changes no number or other mark.
- A foreman's suggestion has none of the three fields, not even as null, since a null or the mark would tell him something about the costs.

**Limits**
- An entry or a pile has up to 100 million tiles, a cost or a bill is up to 100 million euros, a name has up to 100 characters, a note 500, and a request 64 KiB.
- The owner accepts the limits on size that README.md gives for bills.
- A design's name and its list of stages can't be changed.

**Names**
- In comparing names, any run of white space between words is one space, even a single tab or no-break space. Capitals go by Unicode's rules, so "Straße" and "STRASSE" are one name.
- Accents count, and so do other characters, even an invisible one such as a zero-width space.
- The limit of 100 characters is on the name as it's typed.
