#!/usr/bin/env python3
"""Keeps a year of random books in the built program and in plain_books.py, and compares the two.

Set SEED to try other books.
"""
import os
import random
from fractions import Fraction

from client import STAGES, add_design, call, ok, server
from plain_books import KINDS, MONTHS, Books, is_blank, last_day, share_bill

rng = random.Random(int(os.environ.get("SEED", 2027)))
ALLOWANCES = [0, 2.5, 10, 100]
WEIGHTS = [0.01, 1, 1, 2.75, 1000]

# A sheet has to match to the cent. But the textbook's totals aren't rounded at all, while each of up
# to eight costs is rounded in each stage, and later months inherit that.
ROUNDING = Fraction(10, 100)

bills = {}  # those that aren't void, by id


class Design(Books):
    def __init__(self, name):
        stages = STAGES if rng.random() < 0.5 else [s for s in STAGES if rng.random() < 0.6]
        allowances = {stage: rng.choice(ALLOWANCES) for stage in stages or ["painting"]}
        self.path = add_design(name, allowances)
        super().__init__(int(self.path.split("/")[-1]), name, allowances, bills)

    def record(self, route, stage, **body):
        entry = dict(body, route=route, stage=stage)
        if route != "starts":
            body["stage"] = stage
        status, reply = call("POST", f"{self.path}/{route}", body)
        if body["day"][:7] in self.closed:
            assert (status, reply["code"]) == (409, "month_closed"), (entry, reply)
            return
        is_possible = self.replay({**self.entries, "new": entry}) is not None
        assert status == (201 if is_possible else 409), (entry, reply)
        if is_possible:
            self.entries[f"/{'costs' if route == 'costs' else 'entries'}/{reply['id']}"] = entry

    def void(self, path):
        rest = {other: entry for other, entry in self.entries.items() if other != path}
        is_possible = self.replay(rest) is not None and self.entries[path]["day"][:7] not in self.closed
        assert call("DELETE", path)[0] == (204 if is_possible else 409), path
        if is_possible:
            self.entries = rest

    def count(self, stage, day, tiles):
        sizes = [size for size in (tiles // 3, tiles - tiles // 3) if size]
        piles = [dict(tiles=size, percent_done=rng.choice([0, 45, 100])) for size in sizes]
        self.record("counts", stage, day=day, piles=piles)

    def do_something(self, month):
        # There are few days, so that a count and a move often have the same one.
        days = [f"{month}-{day:02}" for day in (1, 2, 9, 15, 27, 28)] + [last_day(month)]
        day, stage = rng.choice(days), rng.choice(self.stages)
        held = self.held(stage, month)
        tiles = max(1, rng.choice([held, held + 1, held // 2, held // 10]))
        percent = rng.choice([0, 35, 100])
        action = rng.choice("start pass pass break repaint count cost cost void allow weigh".split())
        voidable = [path for path, entry in self.entries.items() if entry["day"] >= month]
        if action == "start":
            self.record("starts", self.stages[0], day=day, tiles=rng.randint(1, 3000))
        elif action == "pass":
            self.record("transfers", stage, day=day, tiles=tiles)
        elif action == "break":
            self.record("breakages", stage, day=day, tiles=tiles, percent_done=percent)
        elif action == "repaint" and "painting" in self.stages and stage in STAGES[2:]:
            self.record("repaintings", stage, day=day, tiles=tiles, percent_done=percent)
        elif action == "count":
            self.count(stage, day, rng.choice([held, held, tiles, 0]))
        elif action == "cost":
            self.record("costs", stage, day=day, kind=rng.choice(KINDS), amount=rng.randint(1, 500_000) / 100)
        elif action == "void" and voidable:
            self.void(rng.choice(voidable))
        elif action == "allow":
            self.allowances[stage] = rng.choice(ALLOWANCES)
            ok("PUT", f"{self.path}/stages/{stage}", dict(allowance_percent=self.allowances[stage]))
        elif action == "weigh":
            weight = rng.choice(WEIGHTS)
            self.stage_weights[stage] = Fraction(str(weight))
            ok("PUT", f"{self.path}/stages/{stage}", dict(weight=weight))

    def uncounted(self, month):
        return [stage for stage in self.stages if self.needs_count(stage, month)]

    def check_sheet(self, month):
        shown, expected = ok("GET", f"{self.path}/months/{month}"), self.sheet(month)
        where = (self.path, month)
        assert shown["is_closed"] == (month in self.closed), where
        assert shown["balance"] == expected["balance"], (where, shown["balance"], expected["balance"])
        assert len(shown["stages"]) == len(self.stages), where
        for stage, expected_stage in zip(shown["stages"], expected["stages"]):
            if month in self.closed and is_blank(expected):  # It isn't stored.
                allowance, weight = self.allowances[stage["stage"]], self.stage_weights[stage["stage"]]
                expected_stage = {**expected_stage, "allowance_percent": allowance, "weight": weight, "costs": []}
            assert stage == expected_stage, (where, stage, expected_stage)

        for name, exact in self.textbook(month)[0].items():
            assert abs(shown["balance"][name] - exact) <= ROUNDING, (where, name, float(exact))

    def check_piles_were_counted(self, month):
        """In a closed month, no stage that holds tiles gave up any cost without a count on the last day."""
        for stage in ok("GET", f"{self.path}/months/{month}")["stages"]:
            given_up = sum(line["shares"]["passed_on"] + line["shares"]["unusual_loss"] for line in stage["costs"])
            if given_up and self.held(stage["stage"], month):
                assert self.find("counts", stage["stage"], last_day(month)), (self.path, month, stage)

    def check_stock(self):
        shown = {stage["stage"]: stage["on_hand"] for stage in ok("GET", f"{self.path}/stock")["stages"]}
        assert shown == self.replay(self.entries), self.path

    def check_blanks(self, order):
        status, plan = call("GET", f"{self.path}/blanks?tiles={order}")
        if self.survivors(2**63, self.stages) == 0:
            assert (status, plan["code"]) == (409, "no_survivors"), (self.path, plan)
            return
        assert status == 200 and plan["blanks"] == plan["stages"][0]["needs"], (self.path, plan)
        assert [stage["stage"] for stage in plan["stages"]] == self.stages
        provisional = [self.is_provisional(stage) for stage in self.stages]
        assert [stage["provisional"] for stage in plan["stages"]] == provisional, (self.path, plan)
        assert plan["provisional"] == any(provisional), (self.path, plan)
        assert [plan["cost"], plan["cost_with_unusual_loss"]] == self.order_cost(order), (self.path, plan)
        assert plan["cost_is_provisional"] is self.cost_is_provisional(), (self.path, plan)
        for at, stage in enumerate(plan["stages"]):
            needs, rest = stage["needs"], self.stages[at:]
            assert self.survivors(needs, rest) >= order > self.survivors(needs - 1, rest), (self.path, plan)

    def check_real_cost(self):
        first, last = sorted(rng.choices(MONTHS, k=2))
        for query, period in [
            ("", (MONTHS[0], MONTHS[-1])),
            (f"?from={first}", (first, MONTHS[-1])),
            (f"?to={last}", (MONTHS[0], last)),
            (f"?from={first}&to={last}", (first, last)),
        ]:
            shown = ok("GET", f"{self.path}/real-cost{query}")
            assert shown == self.real_cost(*period), (self.path, query, shown)

    def check_order_for_all_that_was_finished(self):
        real = ok("GET", f"{self.path}/real-cost")
        if real["finished_tiles"]:
            plan = ok("GET", f"{self.path}/blanks?tiles={real['finished_tiles']}")
            assert plan["cost"] == real["finished_goods"], (self.path, real, plan)


def enter_bill(designs, month):
    bill = dict(
        day=rng.choice([f"{month}-01", last_day(month)]),
        stages=rng.sample(STAGES, rng.choice([1, 1, 2, 4])),
        kind=rng.choice(KINDS),
        amount=rng.choice([3, rng.randint(1, 5_000_000)]) / 100,
    )
    named = rng.sample(designs, rng.choice([0, 0, 1, 3]))
    if named:
        bill["designs"] = [design.id for design in named]
    status, reply = call("POST", "/bills", bill)
    if any(set(design.stages).isdisjoint(bill["stages"]) for design in named):
        assert (status, reply["code"]) == (400, "no_such_stage"), (bill, reply)
    elif month in designs[0].closed:
        assert (status, reply["code"]) == (409, "month_closed"), (bill, reply)
    else:
        assert status == 201, (bill, reply)
        bills[reply["id"]] = bill


def void_bill(designs, id):
    is_open = bills[id]["day"][:7] not in designs[0].closed
    assert call("DELETE", f"/bills/{id}")[0] == (204 if is_open else 409), id
    if is_open:
        del bills[id]
        assert ok("GET", f"/bills/{id}")["shares"] == [], id


def check_bills(designs):
    """Shares the open months' bills afresh. The closed months' have to be as they were."""
    for id, bill in bills.items():
        if bill["day"][:7] not in designs[0].closed:
            bill["shares"] = share_bill(bill, designs)
        shown = ok("GET", f"/bills/{id}")["shares"]
        assert shown == bill["shares"], (bill, shown)


def unshared_bills(month):
    return [id for id, bill in bills.items() if bill["day"].startswith(month) and not bill["shares"]]


def check_month(designs, month):
    """Checks the bills, the workshop's report and each design's sheet, and returns the report."""
    check_bills(designs)
    report = ok("GET", f"/months/{month}")
    assert report["unshared_bills"] == unshared_bills(month), month
    sheets = [(design, design.sheet(month)) for design in designs]
    assert [(each["name"], each["balance"], each["needs_count"]) for each in report["designs"]] == [
        (design.name, sheet["balance"], design.uncounted(month))
        for design, sheet in sheets
        if not is_blank(sheet)
    ], month

    sums = report["balance"]
    for name, amount in sums.items():
        assert amount == sum(sheet["balance"][name] for _, sheet in sheets), (month, name)
    accounted_for = sums["finished_goods"] + sums["unfinished_work"] + sums["unusual_loss"]
    assert sums["opening"] + sums["new_costs"] == accounted_for
    if month != MONTHS[0]:
        before = ok("GET", f"/months/{MONTHS[MONTHS.index(month) - 1]}")
        assert sums["opening"] == before["balance"]["unfinished_work"]

    for design in designs:
        design.check_sheet(month)
    return report


def close(designs, month):
    """Counts just the piles that need it. The close has to be refused until the last is counted."""
    check_month(designs, month)
    for design in designs:
        for stage in design.uncounted(month):
            assert call("POST", f"/months/{month}/close")[1]["code"] == "needs_count"
            design.count(stage, last_day(month), design.held(stage, month))

    check_bills(designs)
    for id in unshared_bills(month):
        assert call("POST", f"/months/{month}/close")[1]["code"] == "unshared_bill"
        void_bill(designs, id)

    preview = ok("GET", f"/months/{month}")
    closed = ok("POST", f"/months/{month}/close")
    for design in designs:
        design.closed[month] = design.sheet(month)
        design.check_piles_were_counted(month)
    costs = [cost for design in designs for cost in design.entries.values() if cost["route"] == "costs"]
    entered = [cost for cost in costs + list(bills.values()) if cost["day"].startswith(month)]
    assert closed["balance"]["new_costs"] == sum(Fraction(str(cost["amount"])) for cost in entered), month
    assert closed == {**preview, "is_closed": True} == check_month(designs, month)


def reopen(designs, month):
    ok("DELETE", f"/months/{month}/close")
    for design in designs:
        del design.closed[month]
    check_month(designs, month)


def keep_a_year():
    designs = [Design(f"Design {number}") for number in range(12)]
    closed = 0  # how many months are
    for now, month in enumerate(MONTHS):
        # The owner reopens one month in every third, and two in every sixth.
        for _ in range(min(closed, (now % 3 == 2) + (now % 6 == 5))):
            closed -= 1
            reopen(designs, MONTHS[closed])

        for design in designs:
            for _ in range(rng.choice([0, 3, 45])):
                is_backdated = rng.random() < 0.25
                design.do_something(rng.choice(MONTHS[max(closed - 1, 0) : now + 1]) if is_backdated else month)

        for _ in range(rng.choice([0, 5, 10])):
            enter_bill(designs, rng.choice([month, rng.choice(MONTHS[max(closed - 1, 0) : now + 1])]))
        if bills:
            void_bill(designs, rng.choice(list(bills)[-6:]))

        # This may rest on several open months, some with nothing in them.
        check_month(designs, MONTHS[min(now + 1, 11)])

        # The bookkeeper falls behind now and then.
        while closed <= now and now % 4 != 0:
            close(designs, MONTHS[closed])
            closed += 1

        for design in designs:
            design.check_stock()
            design.check_blanks(rng.choice([1, 500, rng.randint(1, 100_000_000)]))
            design.check_real_cost()
            design.check_order_for_all_that_was_finished()

    for month in MONTHS:
        check_month(designs, month)


with server():
    keep_a_year()
