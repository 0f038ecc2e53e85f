# The Cost of Unfinished Tiles

An HTTP service, on Postgres, that carries cost through a tile workshop's pressing, first firing, painting and second firing. Foremen record what happens to the tiles, and the bookkeeper enters materials and wages, for one design or as a bill that several share. Each month it values the half-finished work and separates ordinary breakage from unusual loss. The owner gets each design's real cost, how many blanks to start for an order, and what the order will cost.

## Running it
It needs Postgres 14 or later. `stet build` writes the program to tmp/main, which takes its database from DATABASE_URL and listens on HOST and PORT (127.0.0.1:8080). To try it on a development database:

    export OWNER_TOKEN=$(openssl rand -hex 16)
    stet run

Then, in a shell with the same OWNER_TOKEN:

    api() { path=$1; shift; curl -s "127.0.0.1:8080$path" -H "Authorization: Bearer $OWNER_TOKEN" "$@"; echo; }

    api /designs --json '{"name": "Terracotta", "stages": [{"stage": "pressing", "allowance_percent": 2}, {"stage": "first_firing", "allowance_percent": 5}]}'
    api /designs/1/starts    --json '{"day": "2026-11-02", "tiles": 1000}'
    api /designs/1/transfers --json '{"day": "2026-11-16", "stage": "pressing", "tiles": 600}'
    api /designs/1/breakages --json '{"day": "2026-11-23", "stage": "first_firing", "tiles": 60, "percent_done": 100}'
    api /designs/1/transfers --json '{"day": "2026-11-23", "stage": "first_firing", "tiles": 540}'
    api /designs/1/counts    --json '{"day": "2026-11-30", "stage": "pressing", "piles": [{"tiles": 400, "percent_done": 50}]}'
    api /designs/1/costs     --json '{"day": "2026-11-02", "stage": "pressing", "kind": "materials", "amount": 500}'
    api /designs/1/costs     --json '{"day": "2026-11-30", "stage": "pressing", "kind": "wages", "amount": 240}'
    api /bills               --json '{"day": "2026-11-30", "stages": ["first_firing", "second_firing"], "kind": "materials", "amount": 120, "note": "Gas"}'

    api /bills/1                         # one share so far: 120.00 to Terracotta's first firing, for work of 600
    api /months/2026-11/close -X POST    # 860.00 = 570.00 finished + 260.00 unfinished + 30.00 lost
    api /designs/1/real-cost             # 1.0556 a tile, or 1.1111 with the unusual loss
    api '/designs/1/blanks?tiles=500'    # 556 blanks, and a cost of 527.78, or 555.56 with the unusual loss

## Routes
The roles are `foreman`, `bookkeeper` and `owner`, and each may do all that the ones before it may. Amounts are in euros. Entries, costs and bills may have a `note`. Lists take `limit` and `after`. A write that's repeated with the same `Idempotency-Key` header is done once, unless it makes a token.

| Role | Route | Takes, or gives |
|-|-|-|
| foreman | `GET /designs`, `GET /designs/:id` | The designs and their stages |
| | `POST /designs/:id/starts` | `day`, `tiles`: blanks that enter the first stage |
| | `POST /designs/:id/transfers` | `day`, `stage`, `tiles`: on to the next stage, or from the last to finished goods |
| | `POST /designs/:id/breakages` | `day`, `stage`, `tiles`, and `percent_done` of that stage when they broke |
| | `POST /designs/:id/repaintings` | `day`, the `stage` that holds the `tiles`, and `percent_done` of their painting over again |
| | `POST /designs/:id/counts` | `day`, `stage`, and all of its `piles`, each with `tiles` and `percent_done` |
| | `GET /designs/:id/entries`, `DELETE /entries/:id` | Lists those five kinds of entry, or voids one |
| | `GET /designs/:id/stock` | The tiles that each stage should hold |
| | `GET /designs/:id/blanks?tiles=N` | The blanks to start for an order, each stage's yield, and whether they're `provisional`. The bookkeeper and the owner also get its `cost`, `cost_with_unusual_loss` and `cost_is_provisional` |
| bookkeeper | `POST /designs/:id/costs` | `day`, `stage`, `kind` (`materials` or `wages`), `amount`. Materials are entered when they're used, and bought-in bisque as pressing's (see below) |
| | `GET /designs/:id/costs`, `DELETE /costs/:id` | Lists the costs that were entered for the design, or voids one |
| | `POST /bills` | `day`, `stages`, `kind`, `amount`, and the ids of its `designs` unless it covers them all |
| | `GET /bills`, `DELETE /bills/:id` | Lists bills, or voids one |
| | `GET /bills/:id` | A bill and its `shares`, each with `design_id`, `stage`, `work`, `weight` and `amount` |
| | `GET /months/:month` | The workshop's balance, each design's, the stages that need a count, and the `unshared_bills` |
| | `GET /designs/:id/months/:month` | The cost sheet: each stage's tiles, equivalent tiles and costs |
| | `POST /months/:month/close` | Closes the month |
| | `GET /designs/:id/real-cost?from=&to=` | A finished tile's cost over the closed months, by stage and kind |
| owner | `DELETE /months/:month/close` | Reopens the last closed month |
| | `POST /designs` | `name`, and `stages`: any of `pressing`, `first_firing`, `painting` and `second_firing`, in that order. Each has an `allowance_percent`, and may have a `weight` |
| | `PUT /designs/:id/stages/:stage` | `allowance_percent`, `weight` or both |
| | `POST /accounts`, `GET /accounts` | `name`, `role` |
| | `POST /accounts/:id/token`, `DELETE /accounts/:id/token` | Gives out a new token, or revokes it |

A design's name is kept as it's typed. One that's all white space gets 400. One gets `name_taken` if it differs from another design's only in capitals, in white space that's repeated or at its ends, or in how an accent is typed. Older designs stay and work, even if their names clash.

## How a month is valued
A stage pools its opening value with the month's costs, and shares them among equivalent finished tiles. A tile counts as a whole one for earlier stages' costs and for pressing's materials, and by its `percent_done` for the rest. Breakage is ordinary up to the stage's allowance, and the sound tiles pay for it. The rest is unusual loss.

Repainting is always painting's work, so it takes a share of painting's costs, which stays with the stage that holds the tiles. If painting passes on no tile in a month, and has no closing pile that has begun, its own repainting goes with that month's breakage, and is ordinary or unusual as those tiles are. If nothing broke, it stays with the piles.

Nobody can tell which pile a broken tile came from, so there's one rule for breakage that's entered as less far along than the piles were. The missing work is that in the stage's opening piles, less the month's tiles passed on and the work in its closing piles. If the month's breakage was entered with less work than that, but has at least that many tiles, it holds that much work. Otherwise it stands as entered. So if 100 half-painted tiles all break at 0%, their whole value is written off.

**That rule has a limit,** since it only sees a month's totals. If 10 of 200 painted tiles break at 0% and the other 190 are counted at 0%, ten tiles can't hold the missing work of 200, so the 190 keep all of the value. Work on other tiles in the same month hides what's missing too: if 100 painted tiles break at 0% and 100 new ones are painted and passed on, those pay for both. And a pile that was counted at 0% has no work to miss, so any of the stage's own cost that it held waits for the next tiles, if it all breaks at 0%. So enter how far along the tiles really were.

Enter materials when they're used, and not when they're bought. Enter bought-in bisque as pressing's materials, in a design that begins with pressing, so that each tile bears its price from the start.

Count the piles at the month's end. A stage that still holds tiles needs a count dated the month's last day if any came, left or broke there that month, and so does painting if any were repainted. Painters can work on a pile all month without moving a tile, so it also needs one if it has a cost that month or a bill covers it. Only pressing's materials call for none, since they go by the tiles started. Until the stage has a count that agrees with its entries, its figures are an estimate and the month can't close. A count taken after the last working day is dated the month's last day, and is entered once that day has come. NOTES.md has the finer rules.

## How a bill is shared
Enter a payroll or a gas bill once, as above, and **date it in the month that used it,** even if it comes or is paid later. It's shared among the stages that it covers by that month's work times their weights, and each share counts as a cost of that design and stage.

A stage's work is the equivalent tiles that would share its own cost of that kind, less those that it opened the month with. Its weight is 1 unless the owner sets it. If painters finish 1,000 plain tiles, and do 250 tiles' work on an ornate design at weight 3, a payroll of 3,500.00 gives 2,000.00 to the first and 1,500.00 to the second. Shares follow the entries and the weights until the month closes.

If nothing that a bill covers had any work, it's in no balance. The month's report lists it in `unshared_bills`, and the month can't close until the missing entries are made or the bill is voided.

## When a suggestion is provisional
Nobody can know how unfinished tiles will fare, so a yield leaves them out. A stage is marked `provisional` if it has passed on no tile, or holds more tiles than it has passed on, over all of the design's entries that aren't voided. The suggestion is marked too if any of its stages is, and may then be far too high or too low. If 20 of a new design's 1,000 tiles have broken and only 10 have gone on, an order of 500 gets 1,500 blanks. Once the rest have followed, it gets 511. The mark is about unfinished work, so a small batch that has all been finished doesn't get it.

## What an order will cost
A suggestion's `cost` is the tiles ordered, times the design's finished goods over its finished tiles in all of the closed months. `cost_with_unusual_loss` adds those months' unusual loss to the finished goods. Neither goes by the blanks, since the real cost already pays for ordinary breakage. Each is rounded once, to the nearest cent, so it can differ from the tiles times the four-place figure for one.

Both are null until a closed month has finished a tile, and either is null if it's over 1,000,000,000,000.00.

Both leave out unfinished work, so they can be far off while most of a batch is unfinished, or if a cost is dated after the last tile. `cost_is_provisional` is true just when the design's unfinished work at the last close is worth more than its finished goods in all of the closed months, and is false if no month is closed.

A foreman never sees money, so a foreman's suggestion has none of these three fields.

## What's proved, checked and tested
**Proved,** for every calculation that returns. The proofs cover the calculations, and can't see what any SQL does. Gathering the figures that go in, and storing and sending the results, are only tested. Each heading below says which figures its proofs take as given.

*A month's sheet,* given the sheet before it and each stage's totals for the month, with its shares of bills:
- Opening value plus new costs equals finished goods, unfinished work and unusual loss, to the cent. Each line balances too. The workshop's figures are the sums of the designs' that it lists.
- A sheet opens with the unfinished value of the one before, and its new costs are the month's. That's proved of the design's totals. Which stage and line each amount goes on is only tested.
- Nothing that a later stage spends, or has spent, changes an earlier stage's figures, so a tile that broke there bears none of it. Nor does anything done to later tiles, except sending them back to be repainted. But a later stage's work can change an earlier one's share of a bill that covers both.
- In an open month, no stage holds a cost of a later one, as long as none did in the last closed month.
- Each stage shows the tiles that it received, passed on and broke, and none appears or vanishes.
- Broken tiles are ordinary up to the stage's allowance, and the rest are unusual. If no tile survived, all are unusual.
- On each line, the broken tiles bear their equivalent tiles' share, to within a cent. It's divided between ordinary breakage and unusual loss as the tiles are, to within a cent, and nothing is written off when all breakage is ordinary.
- The tiles passed on and the unfinished ones each bear at least their equivalent tiles' share, to within a cent.
- Breakage holds the work that's missing from the opening piles, by the rule above. A stage that opens a month with work in its piles, and ends it empty, keeps no cost.
- All repainting counts in the equivalent tiles that share painting's own costs, whatever becomes of the tiles. Painting's own counts as part of the broken tiles' share just when some broke, none was passed on and no closing pile has begun.

*Counts,* given the same:
- If a stage holds piles and any of its cost is passed on or written off, either they were counted on the month's last day, or the sheet says that they need a count.
- A stage that holds piles, and where tiles came, left or broke that month, needs a count until its latest is dated the last day and agrees with its totals. So does painting after a repainting, a stage with any cost but pressing's materials, and one that's marked as covered by a bill for its work.
- A close stores no sheet that needs a count. So a month can't close with cost taken from piles that weren't counted on its last day.

*A bill,* given the stages that it covers, with their totals and weights:
- It has a share for each stage that did work, and for no other. If there are any they add up to it, to the cent, and each is less than a cent from its exact part by work times weight. A close stores no month with a bill that was found to have no shares.
- A stage's work is the tiles passed on, plus the work in its breakage, repainting and piles, less the work in the piles that it opened with, and never under zero. All repainting is painting's work, even for the second firing's tiles. For pressing's materials, work is the tiles received. No cost changes it.

*A suggestion,* given each stage's totals:
- If every stage loses the share that it has been losing, the suggested blanks fill the order, and one fewer wouldn't. The same goes for the tiles that each stage needs. Each stage's survivors are rounded down, and a stage that has neither passed on nor broken a tile is taken to lose its allowance.
- A stage is provisional just when it has passed on no tile or holds more than it has passed on, and a suggestion just when one of its stages is. So in one that isn't marked, no yield is a guess from an allowance, and the tiles still in a stage couldn't more than halve its yield. The mark says nothing about an order's cost.

*The real cost and an order's cost,* given the closed months' totals:
- A real cost for one tile is its amount over its tiles, to the nearest of four places.
- An order's cost is its tiles at the exact real cost, to the nearest cent with a half going up, and so is within half a cent of it. The same goes for the figure with unusual loss, which is never the smaller.
- Each of those two amounts is null just when no tile was finished or it's over 1,000,000,000,000.00. Up to that limit, an order for as many tiles as were finished costs just their finished goods.

**Checked by the database,** whichever route or program writes:
- No stage is left short of tiles on any day.
- No entry, cost or bill in a closed month is added, changed or deleted. Another program that writes at the very moment of a close has to use a serializable transaction, as this one does, or what it writes can land in the month and be missing from its sheets.
- A closed month's stored sheets and shares aren't added to, changed or deleted unless it's reopened. Months close in order, and reopen from the last.
- At each close, every design, stage and line balances, and no stage holds a later one's cost. In total, the month opens with what the last one left, and its new costs are just its costs plus its bills. Each standing bill's shares add up to it.

**Only tested:**
- Adding up the entries and costs and giving each sheet its own month's, which stage and line a cost goes on, how far along uncounted piles are, which count is a month's latest, when an idle or empty stage needs one, how the sound tiles share repainting and ordinary breakage, the closed months' totals behind the real cost and an order's cost, when that cost is provisional, and storing and showing the sheets. test/model.py keeps a year of random books, with reopened months and changed allowances, and compares each sheet with a plain model's to the cent. It checks the stock, the blanks, the real cost and an order's cost and its mark too.
- Which stages a bill covers and so marks for a count, giving it their work and weights, who gets its odd cents, and putting each share on the right sheet. The same model has bills and changed weights, and compares every share.
- That a valid request is accepted, and an order gets a suggestion.
- That a new design's name isn't blank and doesn't look like another's, even if both are sent at once. The database itself only refuses the very same name.
- That a write which races a close is either in the month or refused. src/races.tests starts each of nine kinds of write at every point of a close.
- The roles, and that a foreman learns nothing about money. src/privacy.tests plays the same scene with large costs and bills and with none, and a foreman's replies and refusals have to be the same. It doesn't compare how long they take.
- That the database's rules leave no way to change a closed month. test/closed.py, which needs psql, tries each kind of statement on every table that has a month.
- Size. test/large.py, which needs psql, runs the largest entries and 2,000 designs, whose month closes in under two seconds, with two bills that each cover all 8,000 stages. Such a bill adds about 0.2 s to a close, which has to end within 30 s. A stage's work times its weight has to stay under 900 trillion, which is 900 billion tiles a month at the largest weight.
