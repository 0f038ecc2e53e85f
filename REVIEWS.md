# Reviews

## 2027-01-09, at 9f6f9f7
Read all of the program's code, and ran the built program on Postgres. Unless it says otherwise, each design below has only painting, with an allowance of 0% and a weight of 1.

### Bug: repainting bears none of a bill if all of those tiles then break
So another design's good tiles pay for it.

**Input,** in January 2026:
1. Ornate starts 100 tiles on the 5th, repaints all 100 at 100% on the 10th, and breaks all 100 at 100% on the 20th.
2. Plain starts 100 tiles on the 5th, and passes them on on the 20th.
3. A bill of 3,000.00 for painting's wages is dated the 31st, and covers both. The month is closed.

**The right answer.** Ornate's work is 200 and Plain's is 100, so Ornate bears 2,000.00, as unusual loss, and Plain bears 1,000.00. README.md says that work is the tiles passed on "plus the work in its breakage, repainting and piles". NOTES.md says that work "includes breakage and repainting", and that repainting "takes its share of that stage's materials and wages". Neither gives an exception. The program gives just those shares if 99 break and one is passed on.

**What it did.** Ornate's work was 100, and each design bore 1,500.00. The month closed with no warning. Plain's real cost is 15.0000 a tile and not 10.0000, and an order of 100 costs 1,500.00 and not 1,000.00. The unusual loss is 500.00 too low. The month still balances.

**It can also block a close.** A design counts 100 tiles at 100% on January 31st. In February it repaints them all at 100% and breaks them all at 100%, and no other design is painted. February's 500.00 bill for painting's wages should go to that design, for work of 100. It got no shares, and the close was refused with `unshared_bill`: "Nothing that bill 3 covers had any work in 2026-02."

### For the owner to decide
These follow the written rules, or are the server library's doing, but could mislead or hold up a user.
1. **Wages entered for one design call for no count, so that work can be charged again.** A design counts 100 tiles at 0% on March 31st, and has 1,000.00 of its own wages in April, with no entries. April closes without a count. The tiles are passed on on May 1st, and take 500.00 of May's 1,000.00 payroll from a design that painted 100 tiles in May. A bill in April would have called for a count. Should a cost too?
2. **An order's cost has no warning of its own.** A design with only pressing starts 1,000 tiles for 1,000.00 of materials, and its first month closes with 1 finished and 100 broken. Once the other 899 are passed on in the open month, an order of 500 shows `provisional: false`, a `cost` of 500.00 and a `cost_with_unusual_loss` of 50,500.00. The whole batch would give 555.56. Should the suggestion say how many finished tiles its amounts rest on?
3. **A late cost is left out of an order's cost.** A design finishes 100 tiles on March 31st, and their 1,000.00 of wages is dated April 2nd. Both months close, with the 1,000.00 as unfinished work in a stage that has no tiles, and an order of 100 costs 0.00. Should the close point that out?
4. **A share that's an estimate isn't marked.** One design finishes 100 tiles, and another holds 900 that aren't counted yet. The first bears all of a 1,000.00 bill, and 100.00 once those are counted at 100%. Until then neither the bill nor the first design's sheet shows that anything needs a count. The month's report does, and the close waits for it.
5. **A long close can be refused while entries are being made.** With 2,000 designs and 30 bills that each cover all 8,000 stages, a close takes under 5 s by itself, well within README.md's 30 s. With about one entry a second arriving for a later month, five closes out of five got 503, and the month stayed open. At one entry every five seconds all five went through, and with two such bills all did, even at five entries a second. The library only holds other writes back for a transaction that takes under 2 s.
6. **The kiln's unusual loss can bear repainting that came after it.** A design with painting and a second firing paints 200 tiles, and has 200.00 of wages. In the second firing 100 break, and the other 100 are then repainted at 100% and finished. The loss is 100.00, though the broken tiles had a third of the painting, or 66.67.
7. **A pile that stays put earns a new allowance each month.** At 5%, 1,000 fired tiles that wait in their stage lost 50 and then 47, with no unusual loss.

### Also tried, with nothing wrong
- An order's cost: the ticket's cases 1, 2, 4 and 6, malformed orders, yields of 0.01%, and an order for all that eleven closed months finished.
- A stranger, a revoked token, and a foreman and a bookkeeper on routes above their roles.
- A repeated `Idempotency-Key`: from another caller, with another body or path, and eight at once.
- Three closes at once, eight transfers of the same tiles at once, and killing the server during a close and then retrying it.
- NUL, emoji and SQL in text, odd amounts, days from the year 1 to tomorrow, months up to 9999-12, and paging.
- 2,000 designs with twelve open months and 360 bills, whose reports took under a second.
- test/model.py with three other seeds. Its model treats repainting as the program does, so it can't see the bug above.

## 2027-01-09, a second look, at e5463b8
Read all of the program's code, and ran the built program on Postgres, looking where the review above didn't. Days are in 2026, allowances are 0% and weights are 1, unless it says otherwise.

### Bug 1: a batch that all breaks at 0% isn't written off, and the next batch pays for it
**Input.** A design has painting and a second firing.
1. It starts 100 tiles on January 5th, and passes them on to the second firing on the 6th. That stage has 500.00 of materials in January, and counts the 100 at 100% on the 31st.
2. On February 3rd they're all repainted at 100%, so they need firing again. On the 4th they all break, and the foreman records that in the second firing, at 0%.
3. In March another 100 tiles are started and finished, with 500.00 of the second firing's materials. All three months are closed.

**The right answer.** February has 500.00 of unusual loss and no unfinished work, and March's tiles cost 500.00. The 500.00 was the value of just those tiles, and none survived. Rule 3 in NOTES.md says that breakage beyond the allowance is never part of the good tiles' cost. NOTES.md does let "a cost that no tile can bear yet" wait, but January's closed sheet had already put this one on those tiles. The program gives the right figures if they break at 1%. Refusing the entry or the close, because 0% is less than the count found, would also keep the rule.

**What it did.** February closed with no warning. It shows 100 tiles of unusual loss that are worth 0.00, and 500.00 of unfinished work in a stage with no tiles. March's finished goods are 1,000.00, so the real cost is 10.0000 a tile and not 5.0000. An order of 100 costs 1,000.00 and not 500.00, and no month has any unusual loss in euros.

It needs no repainting. With only painting, 100 tiles that are counted at 50%, worth 500.00, and all break at 0% the next month, put that 500.00 on the next batch too.

### Bug 2: the repainting bug above also gives a wrong cost with no bill at all
So a cure for bills alone would miss it. README.md only mentions it under bills.

**Input.** A design has painting and a second firing, and ends January with 100 tiles counted at 0% in the second firing, and no costs. In February:
1. It starts 100 more, repaints them all at 100% in painting, and breaks them all there at 100%.
2. The second firing's 100 are repainted at 100%, and finished.
3. Painting has 3,000.00 of its own wages, and the month is closed.

**The right answer.** Painting did 300 tiles' work, and 100 of that was on the finished tiles. So they cost 1,000.00, and 2,000.00 is unusual loss. NOTES.md says that repainting "takes its share of that stage's materials and wages". The finished tiles do cost 1,000.00 if only 99 of the others break, and the last is counted at 100%.

**What it did.** Finished goods and unusual loss were 1,500.00 each, so the real cost is 15.0000 a tile and not 10.0000.

### For the owner to decide
These follow the written rules, or are the server library's doing, but could mislead or hold up a user.
1. **Piles that go backward cancel work that was really done.** A second firing opens February with 100 tiles at 100%. They're repainted and counted at 0% on the 28th, while it fires and finishes 100 others. Its work is 0, so the close is refused with `unshared_bill` for the 1,000.00 gas bill. If another design fired 100, that one pays all 1,000.00. You settled that catching up later is work. Should the month of the setback lose as much?
2. **Firing again within a month isn't work.** Two designs each fire 100 tiles, and one repaints its 100 and fires them again. A 300.00 gas bill is split 150/150 and not 200/100, even with counts of 100% and then 0% in between. No entry can record the extra firing.
3. **Nothing compares a breakage's `percent_done` with the last count.** 200 painted tiles are counted at 100%, and are worth 2,000.00. Next month 100 break at 0% and the rest are finished. The unusual loss is 0.00, and the good tiles cost 20.0000 each and not 10.0000. Should that be refused or marked?
4. **A pile that hasn't begun pays for repainting tiles that all broke.** 100 tiles are painted, repainted and broken, for 2,000.00, which is all unusual loss. If another 100 are only waiting in painting at 0%, the loss is 1,000.00. The other 1,000.00 goes on those, which end up at 20.0000 each after 1,000.00 of their own wages.
5. **The month's end can make ordinary breakage unusual.** At 5%, a firing of 1,000 tiles for 1,000.00 passes on 960 on January 31st. The other 40 are found broken on February 1st, with nothing else in the stage. All 40.00 is unusual loss, though only 4% broke.
6. **An `Idempotency-Key` lasts for a day,** and README.md gives no limit. With a key's stored row aged by 25 hours, the same request started the tiles a second time. A foreman's device that retries after a weekend would do that.
7. **A misspelled query name is ignored.** `real-cost?form=2026-04` gives the cost over all of the closed months, and the reply doesn't say which period it covers. A misspelled name in a body is refused.

### Also tried, with nothing wrong
- Upgrading a database with a closed month from the first build (95d132e) and from the one before bills (199e5eb), and then billing, closing and reopening. The stored figures stayed, and 199e5eb refused to start on the upgraded database.
- `pg_dump` and a restore, after which the figures were the same and closed months still refused entries. Cutting the database's connections.
- Two copies of the server on one database. Sixteen foremen made 8,000 entries with no refusal. Then eight callers closed, reopened, billed, voided and changed weights at random for a minute, and each month's new costs were just what had been accepted.
- A repeated key after the caller's token was replaced, on the other copy, and on a close of 2,000 designs.
- 2,000 designs with up to 130 bills over all stages, which closed in 28 s and reopened in 11 s. With 60 open months the report took 3.4 s, and each of the 60 closes under 2 s. Stale statistics in the database didn't slow a close.
- Unknown, repeated and null fields, half a surrogate pair, a name of 5,000 accents, and ids and months out of range.
