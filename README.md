# The Cost of Unfinished Tiles

This program keeps the cost books of a tile workshop. It's an HTTP service, on Postgres, that carries cost through pressing, first firing, painting and second firing. Foremen record what happens to the tiles, and the bookkeeper enters materials and wages, for one design or as a bill that several share. Each month the service values the half-finished work and separates ordinary breakage from unusual loss. The owner gets each design's real cost, how many blanks to start for an order, and what the order will cost.

## Running it
It needs Postgres 14 or later. `stet build` writes the program to tmp/main, which takes its database from DATABASE_URL, takes the owner's token from OWNER_TOKEN, and listens on HOST and PORT (127.0.0.1:8080).

Its main job is to close a month. This example starts it on the development database, which has to be empty. It records November for one design, closes that month and asks what an order will take. The comments say what the replies show.

    export OWNER_TOKEN=$(openssl rand -hex 16)
    stet run > server.log 2>&1 &
    until curl -sf 127.0.0.1:8080/healthz; do sleep 1; done

    api() { path=$1; shift; curl -s "127.0.0.1:8080$path" -H "Authorization: Bearer $OWNER_TOKEN" "$@"; echo; }

    api /designs --json '{"name": "Terracotta", "stages": [{"stage": "pressing", "allowance_percent": 2}, {"stage": "first_firing", "allowance_percent": 5}]}'
    api /designs/1/starts    --json '{"day": "2026-11-02", "tiles": 1000}'
    api /designs/1/transfers --json '{"day": "2026-11-16", "stage": "pressing", "tiles": 600}'
    api /designs/1/breakages --json '{"day": "2026-11-23", "stage": "first_firing", "tiles": 60, "percent_done": 100}'
    api /designs/1/transfers --json '{"day": "2026-11-23", "stage": "first_firing", "tiles": 540}'
    api /designs/1/counts    --json '{"day": "2026-11-30", "stage": "pressing", "piles": [{"tiles": 400, "percent_done": 50}]}'
    api /designs/1/costs     --json '{"day": "2026-11-02", "stage": "pressing", "kind": "materials", "amount": 500}'
    api /designs/1/costs     --json '{"day": "2026-11-30", "stage": "pressing", "kind": "wages", "amount": 240}'
    api /bills               --json '{"day": "2026-11-30", "stages": ["first_firing", "second_firing"], "kind": "materials", "amount": 120, "note": "Gas"}'

    api /bills/1                         # one share so far: 120.00 to Terracotta's first firing, for work of 600
    api /months/2026-11/close -X POST    # 860.00 = 570.00 finished + 260.00 unfinished + 30.00 lost
    api /designs/1/real-cost             # 1.0556 a tile, or 1.1111 with the unusual loss
    api '/designs/1/blanks?tiles=500'    # 556 blanks, and a cost of 527.78, or 555.56 with the unusual loss

    kill $!

## Routes
The roles are `foreman`, `bookkeeper` and `owner`, and each may do all that the ones before it may. Amounts are in euros. Entries, costs and bills may have a `note`. Lists take `limit` and `after`. A write that's repeated with the same `Idempotency-Key` header is done once, unless it makes a token.

| Role | Route | Takes, or gives |
|-|-|-|
| foreman | `GET /designs`, `GET /designs/:id` | The designs and their stages |
| | `POST /designs/:id/starts` | `day`, `tiles`: blanks that enter the first stage |
| | `POST /designs/:id/transfers` | `day`, `stage`, `tiles`: on to the next stage, or from the last to finished goods |
| | `POST /designs/:id/breakages` | `day`, `stage`, `tiles`, and `percent_done` of that stage when they broke |
| | `POST /designs/:id/repaintings` | `day`, the `stage` that holds the `tiles`, and `percent_done` of their painting over again |
| | `POST /designs/:id/counts` | `day`, `stage`, and all of its `piles`, each with `tiles` and `percent_done` |
| | `GET /designs/:id/entries`, `DELETE /entries/:id` | Lists those five kinds of entry, or voids one |
| | `GET /designs/:id/stock` | The tiles that each stage should hold |
| | `GET /designs/:id/blanks?tiles=N` | The blanks to start for an order, each stage's yield, and whether they're `provisional`. The bookkeeper and the owner also get its `cost`, `cost_with_unusual_loss` and `cost_is_provisional` |
| bookkeeper | `POST /designs/:id/costs` | `day`, `stage`, `kind` (`materials` or `wages`), `amount`. Materials are entered when they're used, and bought-in bisque as pressing's (see below) |
| | `GET /designs/:id/costs`, `DELETE /costs/:id` | Lists the costs that were entered for the design, or voids one |
| | `POST /bills` | `day`, `stages`, `kind`, `amount`, and the ids of its `designs` unless it covers them all |
| | `GET /bills`, `DELETE /bills/:id` | Lists bills, or voids one |
| | `GET /bills/:id` | A bill and its `shares`, each with `design_id`, `stage`, `work`, `weight` and `amount` |
| | `GET /months/:month` | The workshop's balance, each design's, the stages that need a count, and the `unshared_bills` |
| | `GET /designs/:id/months/:month` | The cost sheet: each stage's tiles, equivalent tiles and costs |
| | `POST /months/:month/close` | Closes the month |
| | `GET /designs/:id/real-cost?from=&to=` | A finished tile's cost over the closed months, by stage and kind |
| owner | `DELETE /months/:month/close` | Reopens the last closed month |
| | `POST /designs` | `name`, and `stages`: any of `pressing`, `first_firing`, `painting` and `second_firing`, in that order. Each has an `allowance_percent`, and may have a `weight` |
| | `PUT /designs/:id/stages/:stage` | `allowance_percent`, `weight` or both |
| | `POST /accounts`, `GET /accounts` | `name`, `role` |
| | `POST /accounts/:id/token`, `DELETE /accounts/:id/token` | Gives out a new token, or revokes it |

A design's name is kept as it's typed. One that's all white space gets 400. One gets `name_taken` if it differs from another design's only in capitals, in white space that's repeated or at its ends, or in how an accent is typed. Older designs stay and work, even if their names clash.

## How a month is valued
A stage pools its opening value with the month's costs, and shares them among equivalent finished tiles. A tile counts as a whole one for earlier stages' costs and for pressing's materials, and by its `percent_done` for the rest. Breakage is ordinary up to the stage's allowance, and the sound tiles pay for it. The rest is unusual loss.

Repainting is always painting's work, so it takes a share of painting's costs, which stays with the stage that holds the tiles. If painting passes on no tile in a month, and has no closing pile that has begun, its own repainting goes with that month's breakage, and is ordinary or unusual as those tiles are. If nothing broke, it stays with the piles.

Nobody can tell which pile a broken tile came from, so there's one rule for breakage that's entered as less far along than the piles were. The missing work is that in the stage's opening piles, less the month's tiles passed on and the work in its closing piles. If the month's breakage was entered with less work than that, but has at least that many tiles, it holds that much work. Otherwise it stands as entered. So if 100 half-painted tiles all break at 0%, their whole value is written off. The rule has [limits](#limits), so enter how far along the tiles really were.

Enter materials when they're used, and not when they're bought. Enter bought-in bisque as pressing's materials, in a design that begins with pressing, so that each tile bears its price from the start.

## When a stage needs a count
Count the piles at the month's end. A stage that still holds tiles needs a count dated the month's last day if any came, left or broke there that month, and so does painting if any were repainted. Painters can work on a pile all month without moving a tile, so it also needs one if it has a cost that month or a bill covers it. Only pressing's materials call for none, since they go by the tiles started. Until the stage has a count that agrees with its entries, its figures are an estimate and the month can't close. A count taken after the last working day is dated the month's last day, and is entered once that day has come. NOTES.md has the finer rules.

## How a bill is shared
Enter a payroll or a gas bill once, as above, and **date it in the month that used it,** even if it comes or is paid later. It's shared among the stages that it covers by that month's work times their weights, and each share counts as a cost of that design and stage.

A stage's work is the equivalent tiles that would share its own cost of that kind, less those that it opened the month with, and is never under zero. So it includes breakage and repainting, and for pressing's materials it's the tiles started. A stage's weight is 1 unless the owner sets it. If painters finish 1,000 plain tiles, and do 250 tiles' work on an ornate design at weight 3, a payroll of 3,500.00 gives 2,000.00 to the first and 1,500.00 to the second. Shares follow the entries and the weights until the month closes.

If nothing that a bill covers had any work, it's in no balance. The month's report lists it in `unshared_bills`, and the month can't close until the missing entries are made or the bill is voided.

## When a suggestion is provisional
Nobody can know how unfinished tiles will fare, so a yield leaves them out. A stage is marked `provisional` if it has passed on no tile, or holds more tiles than it has passed on, over all of the design's entries that aren't voided. The suggestion is marked too if any of its stages is, and may then be far too high or too low. If 20 of a new design's 1,000 tiles have broken and only 10 have gone on, an order of 500 gets 1,500 blanks. Once the rest have followed, it gets 511. The mark is about unfinished work, so a small batch that has all been finished doesn't get it.

## What an order will cost
A suggestion's `cost` is the tiles ordered, times the design's finished goods over its finished tiles in all of the closed months. `cost_with_unusual_loss` adds those months' unusual loss to the finished goods. Neither goes by the blanks, since the real cost already pays for ordinary breakage. Each is rounded once, to the nearest cent, so it can differ from the tiles times the four-place figure for one.

Both are null until a closed month has finished a tile, and either is null if it's over 1,000,000,000,000.00.

Both leave out unfinished work, so they can be far off while most of a batch is unfinished, or if a cost is dated after the last tile. `cost_is_provisional` is true just when the design's unfinished work at the last close is worth more than its finished goods in all of the closed months, and is false if no month is closed.

A foreman never sees money, so a foreman's suggestion has none of these three fields.

## Limits
**Breakage.** The rule for missing work only sees a month's totals, so it misses these cases:
- Too few tiles broke to hold the work. If 10 of 200 painted tiles break at 0% and the other 190 are counted at 0%, the 190 keep all of the value.
- Work on other tiles in the same month hides what's missing. If 100 painted tiles break at 0% and 100 new ones are painted and passed on, those pay for both.
- A pile that was counted at 0% has no work to miss. If it all breaks at 0%, any of the stage's own cost that it held waits for the next tiles.

**Bills**
- Firing tiles again within a month isn't work, so it takes no share of a bill.
- Piles that go backward cancel as much of that month's work. Making up that ground in a later month is work.
- While a stage that a bill covers needs a count, all of the bill's shares are estimates. The bill doesn't show that, but the month's report does, by listing the stages that need a count.

**Requests**
- An `Idempotency-Key` lasts a day. A write that's repeated after that is done again.
- An unknown name in a query is ignored, so `real-cost?form=2026-02` gives the cost over all of the closed months. An unknown name in a body gets 400.

**Size**
- A close has to end within 30 s. A month of 2,000 designs closes in under two seconds, with two bills that each cover all 8,000 stages. Each such bill adds about 0.2 s.
- A very large close, such as 2,000 designs with 30 bills over all stages, can get 503 while entries are arriving. The month then stays open.
- A stage's work times its weight has to stay under 900 trillion, which is 900 billion tiles a month at the largest weight.

**Other programs that write to the database**
- One that writes at the very moment of a close has to use a serializable transaction, as this one does. Otherwise what it writes can land in the month and be missing from its sheets.
- The database only refuses a design with the very same name as another, and not one that looks like it.

The owner has accepted the limits on a bill's size, and the one on writing during a close.

## What's proved and what's tested
The numbered rules below are those of NOTES.md, and each says which of these checks it:
- **Proved** means that a calculation gives such an answer for every input, whenever it returns. A proof takes the figures that go in as given, and can't see what any SQL does. So gathering those figures, and storing and sending the results, are only tested, for every rule.
- **The database** checks its rules itself, whichever route or program writes.
- **Only tested** means that it was tried on examples. Most of it is also tried by test/model.py, which keeps a year of random books, with bills, reopened months and changed allowances and weights. It compares every sheet, share, stock, suggestion and cost with a plain model's.

**1. No cent appears or vanishes.**
- Proved: Each design's sheet balances to the cent, and so does each of its lines. The sheet opens with the unfinished value of the one before, and its new costs are the month's. The workshop's figures are the sums of the designs' that it lists.
- The database: At each close, every design and line balances. In total, the month opens with what the last one left, and its new costs are just its costs plus its bills.
- Only tested: Each amount goes in the right month, and on the right stage and line.

**2. A broken tile bears no cost from stages that it never reached.**
- Proved: Nothing that a later stage spends, or has spent, changes an earlier stage's figures. Nor does anything done to later tiles, except sending them back to be repainted. In an open month no stage holds a later one's cost, as long as none did in the last closed month.
- The database: In a closed month, no stage holds a later one's cost.
- The proof takes each stage's shares of bills as given. A later stage's work can change an earlier one's share of a bill that covers both.

**3. Good tiles pay for breakage within the allowance, and for none beyond it.**
- Proved: Broken tiles are ordinary up to the allowance, and the rest are unusual. If no tile survived, all are unusual. On each line they bear their equivalent tiles' share, which is divided between ordinary and unusual as the tiles are, both to within a cent. Nothing is written off when all breakage is ordinary.
- Proved: The tiles passed on and the unfinished ones each bear at least their own share, to within a cent.
- Only tested: The sound tiles divide ordinary breakage and repainting between them by how far along they are.

**4. The suggested blanks fill the order.**
- Proved: If every stage loses the share that it has been losing, the blanks fill the order, and one fewer wouldn't. The same goes for the tiles that each stage needs. Each stage's survivors are rounded down, and a stage that has neither passed on nor broken a tile is taken to lose its allowance.
- Only tested: An order gets a suggestion at all.

**5. No stage uses tiles that it didn't have.**
- The database: No stage is left short of tiles on any day. At each close, every stage's tiles balance.
- Proved: A sheet shows the tiles that each stage received, passed on and broke, and none appears or vanishes.

**6. A closed month stays as it is.**
- The database: No entry, cost or bill in a closed month is added, changed or deleted, and nor are its sheets and shares, unless it's reopened. Months close in order, and reopen from the last. [Limits](#limits) has the one exception.
- Only tested: Those checks leave no way around them. test/closed.py tries each kind of statement on every table that has a month.
- Only tested: A write that races a close is either in the month or refused. src/races.tests starts each of nine kinds of write at every point of a close.

**7. A foreman never sees or enters money.**
- Only tested: Each route keeps to its roles. src/privacy.tests also plays one scene with large costs and bills and with none, and a foreman's replies and refusals have to be the same. It doesn't compare how long they take.

**8. A month can't close with cost taken from piles that weren't counted on its last day.**
- Proved: If a stage holds piles and passes on or writes off any cost, either they were counted on the month's last day or the sheet says that they need a count. A close stores no sheet that needs one.
- Proved: A stage that holds piles, and had moves, repainting, a cost or a bill [as above](#when-a-stage-needs-a-count), needs a count until its latest is dated the last day and agrees with its entries.
- Only tested: The program finds the stages that a bill covers, and a month's latest count. It also decides when an idle or empty stage needs a count, and estimates how far along uncounted piles are.

**9. A suggestion is provisional whenever one of its yields is.**
- Proved: A stage is marked just when it has passed on no tile or holds more than it has passed on, and a suggestion just when one of its stages is. So in one that isn't marked, no yield is a guess from an allowance, and the tiles still in a stage couldn't more than halve its yield.
- That mark says nothing about an order's cost.

**10. A bill is shared in full, by work times weight.**
- Proved: A bill has a share for each covered stage that did work, and for no other. If there are any, they add up to it, and each is less than a cent from its exact part. A close stores no month with a bill that was found to have no shares.
- Proved: A stage's work in a month is the tiles passed on, plus the work in its breakage, repainting and piles, less the work in its opening piles, and never under zero. For pressing's materials, it's the tiles received. No cost changes it.
- The database: At each close, each standing bill's shares add up to it.
- Only tested: A bill gets the right stages, with that month's work and their weights. Its odd cents go to the right shares, and each share goes on the right sheet.

**11. An order's cost is its tiles at the exact real cost.**
- Proved: It's rounded to the nearest cent, with a half going up. So is the figure with unusual loss, which is never the smaller. Each is null just when no tile was finished or it's over 1,000,000,000,000.00. Up to that limit, an order for as many tiles as were finished costs just their finished goods.
- Proved: A real cost for one tile is its amount over its tiles, to the nearest of four places.
- Only tested: The closed months' totals are right, and so is `cost_is_provisional`.

**12. A stage that opens a month with work in its piles, and ends it empty, keeps no cost.**
- Proved: It keeps none, and breakage holds the work that's missing from the opening piles by the rule above.

**13. Repainting always counts as painting's work.**
- Proved: All repainting counts in the equivalent tiles that share painting's own costs, even for the second firing's tiles, and whatever becomes of them. Painting's own counts as part of the broken tiles' share just when some broke, none was passed on and no closing pile has begun.

**Everything else is only tested.** That includes accepting a valid request, and refusing a design's name that's blank or looks like another's, even if both are sent at once. test/large.py runs the largest entries and 2,000 designs. It needs psql, as test/closed.py does.

To run all of the checks, run `stet prove --thorough` and then `stet test --thorough --scripts`.
