# Reviews

## 2027-01-09, at 9f6f9f7
Read all of the program's code, and ran the built program on Postgres. Unless it says otherwise, each design below has only painting, with an allowance of 0% and a weight of 1.

### Bug: repainting bears none of a bill if all of those tiles then break
So another design's good tiles pay for it.

**Input,** in January 2026:
1. Ornate starts 100 tiles on the 5th, repaints all 100 at 100% on the 10th, and breaks all 100 at 100% on the 20th.
2. Plain starts 100 tiles on the 5th, and passes them on on the 20th.
3. A bill of 3,000.00 for painting's wages is dated the 31st, and covers both. The month is closed.

**The right answer.** Ornate's work is 200 and Plain's is 100, so Ornate bears 2,000.00, as unusual loss, and Plain bears 1,000.00. README.md says that work is the tiles passed on "plus the work in its breakage, repainting and piles". NOTES.md says that work "includes breakage and repainting", and that repainting "takes its share of that stage's materials and wages". Neither gives an exception. The program gives just those shares if 99 break and one is passed on.

**What it did.** Ornate's work was 100, and each design bore 1,500.00. The month closed with no warning. Plain's real cost is 15.0000 a tile and not 10.0000, and an order of 100 costs 1,500.00 and not 1,000.00. The unusual loss is 500.00 too low. The month still balances.

**It can also block a close.** A design counts 100 tiles at 100% on January 31st. In February it repaints them all at 100% and breaks them all at 100%, and no other design is painted. February's 500.00 bill for painting's wages should go to that design, for work of 100. It got no shares, and the close was refused with `unshared_bill`: "Nothing that bill 3 covers had any work in 2026-02."

### For the owner to decide
These follow the written rules, or are the server library's doing, but could mislead or hold up a user.
1. **Wages entered for one design call for no count, so that work can be charged again.** A design counts 100 tiles at 0% on March 31st, and has 1,000.00 of its own wages in April, with no entries. April closes without a count. The tiles are passed on on May 1st, and take 500.00 of May's 1,000.00 payroll from a design that painted 100 tiles in May. A bill in April would have called for a count. Should a cost too?
2. **An order's cost has no warning of its own.** A design with only pressing starts 1,000 tiles for 1,000.00 of materials, and its first month closes with 1 finished and 100 broken. Once the other 899 are passed on in the open month, an order of 500 shows `provisional: false`, a `cost` of 500.00 and a `cost_with_unusual_loss` of 50,500.00. The whole batch would give 555.56. Should the suggestion say how many finished tiles its amounts rest on?
3. **A late cost is left out of an order's cost.** A design finishes 100 tiles on March 31st, and their 1,000.00 of wages is dated April 2nd. Both months close, with the 1,000.00 as unfinished work in a stage that has no tiles, and an order of 100 costs 0.00. Should the close point that out?
4. **A share that's an estimate isn't marked.** One design finishes 100 tiles, and another holds 900 that aren't counted yet. The first bears all of a 1,000.00 bill, and 100.00 once those are counted at 100%. Until then neither the bill nor the first design's sheet shows that anything needs a count. The month's report does, and the close waits for it.
5. **A long close can be refused while entries are being made.** With 2,000 designs and 30 bills that each cover all 8,000 stages, a close takes under 5 s by itself, well within README.md's 30 s. With about one entry a second arriving for a later month, five closes out of five got 503, and the month stayed open. At one entry every five seconds all five went through, and with two such bills all did, even at five entries a second. The library only holds other writes back for a transaction that takes under 2 s.
6. **The kiln's unusual loss can bear repainting that came after it.** A design with painting and a second firing paints 200 tiles, and has 200.00 of wages. In the second firing 100 break, and the other 100 are then repainted at 100% and finished. The loss is 100.00, though the broken tiles had a third of the painting, or 66.67.
7. **A pile that stays put earns a new allowance each month.** At 5%, 1,000 fired tiles that wait in their stage lost 50 and then 47, with no unusual loss.

### Also tried, with nothing wrong
- An order's cost: the ticket's cases 1, 2, 4 and 6, malformed orders, yields of 0.01%, and an order for all that eleven closed months finished.
- A stranger, a revoked token, and a foreman and a bookkeeper on routes above their roles.
- A repeated `Idempotency-Key`: from another caller, with another body or path, and eight at once.
- Three closes at once, eight transfers of the same tiles at once, and killing the server during a close and then retrying it.
- NUL, emoji and SQL in text, odd amounts, days from the year 1 to tomorrow, months up to 9999-12, and paging.
- 2,000 designs with twelve open months and 360 bills, whose reports took under a second.
- test/model.py with three other seeds. Its model treats repainting as the program does, so it can't see the bug above.
