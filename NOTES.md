# Notes

## Rules that must always hold
1. No cent appears or vanishes. Opening value plus new costs equals finished goods, unfinished work and unusual loss. A month opens with just what the last one left, and when it closes its new costs are just its costs plus its bills.
2. A broken tile bears no cost from stages that it never reached.
3. Breakage within the allowance is part of the good tiles' cost, and breakage beyond it never is.
4. If I start the suggested number of blanks, and every stage loses what it has been losing, I can fill the order.
5. No stage passes on, breaks or repaints tiles that it didn't have.
6. A closed month's figures stay as they are, unless the owner reopens it.
7. A foreman never sees or enters money.
8. When a month closes, no cost has been passed on or written off from a stage that still holds tiles, unless its piles were counted on that month's last day.
9. A suggestion is marked `provisional` whenever any of its yields is.
10. When a month closes, every standing bill's shares add up to it, to the cent. Each share is within a cent of its exact part by work times weight, and a stage that did no work bears nothing.
11. An order's cost, if it's given, is within half a cent of its tiles at the design's exact real cost. So an order for just as many tiles as the closed months finished costs just their finished goods.
12. A stage that opens a month with work in its piles, and ends it empty, keeps no cost.
13. Repainting counts in painting's equivalent tiles, whatever becomes of the tiles.

## Other rules
**Costs**
- Once any tile has begun a stage, all of the stage's costs are shared out. A cost that no tile can bear yet waits in that stage's unfinished work, for the next tiles that are worked on. So one that comes after a design's last tile stays there, outside the real cost, unless it's dated in the month that used it.
- No cost or bill is negative. For a supplier's credit note, the bookkeeper voids it and enters the net amount, after the owner has reopened the month if it's closed.

**Bills**
- A bill that names no designs covers even those that are added later.
- Its lists may be in any order. An empty list, a repeat, and a named design that doesn't exist or has none of the stages are refused with 400.
- Shares are listed by design id and then stage, including one that rounds to 0.00. A voided bill has none. A share isn't in its design's list of costs.
- A bill with no work doesn't wait for a later month. Its month's close is refused with `unshared_bill`, once no count is missing.

**Allowances and weights**
- A weight is 0.01 to 1,000, with two decimals at most. It's shown beside the allowance, in the design and on its sheets, so a foreman can see it.
- A changed allowance or weight applies to every open month, including one that's reopened. A request that gives neither is refused.

**Breakage**
- The allowance is a percentage of the tiles that a stage passed on or broke that month, plus its piles as equivalent finished tiles, rounded down to whole tiles.
- It applies afresh each month, even to a pile that stays put. At 5%, 1,000 pressed tiles that wait two months can lose 50 and then 47 with no unusual loss.
- A pile that's waiting pays nothing for ordinary breakage, unless no sound tile has begun.
- Ordinary and unusual tiles are valued alike, at the average `percent_done` of the month's breakage, or at the missing work that it holds. That work counts toward a bill's shares too, and the entries stay as they were made.

**Repainting**
- Only tiles in painting or the second firing can be repainted. They stay on that stage's books, so count them and record their breakage there.
- When repainting goes with the breakage, it's rounded with it, and a line shows it in `ordinary_breakage` and `unusual_loss`, and not in `repainting`. Otherwise painting's sound tiles pay for their own, however few are left.
- The second firing's joins the painting cost of all that stage's tiles, so it may be partly written off with that stage's unusual loss, even if those tiles broke before it.

**Rounding**
- Costs and bills are shared in whole cents, and the odd ones go to the parts that lost the most by rounding down. In a tie, a cost's go to the tiles passed on, then the unfinished, then the broken, and a bill's go to the share that's listed first.
- The ordinary part of breakage is rounded to the nearest cent, with a half going up. So is the part of it, and of repainting, that goes on with the tiles.

**Counts**
- Piles that need no count keep their last one, and may be counted on any day. The latest count of a month is the one that's used.
- A count that disagrees is accepted, and blocks the close until the missing entry is made or the count is voided or redone. It's also set aside if the stage's last tiles leave on a later day.
- A stage that still needs a count in one open month shows that in the next too, unless it's counted or emptied there. A reopened month needs its counts like any other, even if it once closed without them.
- While a stage needs a count, its piles are taken to be as far along as at that month's latest count, or else as they were when the month began. In a stage that was empty then, they haven't begun.
- The close's refusal for a missing count names the month's last day.

**Days and months**
- Days go by Lisbon's clock, and no entry, cost or bill can be dated in the future. The order of entries within a day doesn't matter.
- A month closes for the whole workshop, once it has ended. The first close may be of any month that has nothing before it, and closes the earlier ones too.
- A design that had no tiles or costs in a closed month has a blank sheet there, with no lines, which shows today's allowances and weights. The owner accepts that.
- Work that was in progress before the service was first used is entered as the entries and costs of an earlier month.

**Voiding**
- A voided entry, cost or bill counts for nothing, but stays in its list, with who voided it. Voiding it again succeeds and changes nothing, even in a closed month.
- Any foreman may void any entry.

**Blanks and costs of tiles**
- A stage's yield is the tiles that it has passed on, out of those plus the ones that it has broken, over all of the design's entries. Unusual loss counts as broken, so it raises the suggested blanks until later work outnumbers it.
- There's no suggestion while a stage's yield is zero.
- The real cost with unusual loss adds all of the period's, even from batches that aren't finished.
- Each of an order's two amounts is held to its limit by itself, once it's rounded, so `cost` may be given without the other. The rest of the suggestion, with `cost_is_provisional`, is given even when both are null.

**Sizes and names**
- An entry or a pile has up to 100 million tiles, a cost or a bill is up to 100 million euros, a name has up to 100 characters as it's typed, a note 500, and a request 64 KiB.
- A design's name and its list of stages can't be changed.
- In comparing designs' names, any run of white space between words is one space, even a single tab or no-break space. Capitals go by Unicode's rules, so "Straße" and "STRASSE" are one name. Accents count, and so do other characters, even an invisible one such as a zero-width space.
- Accounts may have the same name.
