#!/usr/bin/env python3
"""Keeps a year of random books in the built program, and in a plain model with exact fractions.

The model pools all earlier stages' costs, as a textbook does, and never rounds. So the program's
amounts may differ from the model's by a few cents.
"""
import math
import random
from fractions import Fraction

from client import STAGES, add_design, call, ok, server

rng = random.Random(2027)
MONTHS = [f"2025-{month:02}" for month in range(1, 13)]

# Each of up to eight costs is rounded in each stage, and later months inherit that.
ROUNDING = Fraction(10, 100)


class Design:
    def __init__(self, name):
        self.stages = STAGES if rng.random() < 0.5 else [s for s in STAGES if rng.random() < 0.6]
        self.stages = self.stages or ["painting"]
        self.allowances = {stage: rng.choice([0, 2.5, 10, 100]) for stage in self.stages}
        self.path = add_design(name, self.allowances)
        self.entries = {}
        self.opening = {stage: dict(earlier=0, materials=0, wages=0) for stage in self.stages}

    def total(self, route, stage, month, by=lambda entry: entry["tiles"]):
        return sum(
            by(entry)
            for entry in self.entries.values()
            if (entry["route"], entry["stage"], entry["day"][:7]) == (route, stage, month)
        )

    def replay(self, entries):
        """Returns each stage's tiles after these entries, or None if they're impossible."""
        held = dict.fromkeys(self.stages, 0)
        order = ["starts", "repaintings", "breakages", "transfers"]
        moves = [entry for entry in entries.values() if entry["route"] in order]
        moves.sort(key=lambda e: (e["day"], STAGES.index(e["stage"]), order.index(e["route"])))
        for entry in moves:
            route, stage, tiles = entry["route"], entry["stage"], entry["tiles"]
            if route != "starts" and tiles > held[stage]:
                return None
            held[stage] += {"starts": tiles, "repaintings": 0}.get(route, -tiles)
            if route == "transfers" and stage != self.stages[-1]:
                held[self.stages[self.stages.index(stage) + 1]] += tiles
        return held

    def record(self, route, stage, **body):
        entry = dict(body, route=route, stage=stage)
        if route != "starts":
            body["stage"] = stage
        status, reply = call("POST", f"{self.path}/{route}", body)
        is_possible = self.replay({**self.entries, "new": entry}) is not None
        assert status == (201 if is_possible else 409), (entry, reply)
        if is_possible:
            self.entries[f"/{'costs' if route == 'costs' else 'entries'}/{reply['id']}"] = entry

    def void(self, path):
        rest = {other: entry for other, entry in self.entries.items() if other != path}
        is_possible = self.replay(rest) is not None
        assert call("DELETE", path)[0] == (204 if is_possible else 409), path
        if is_possible:
            self.entries = rest

    def do_something(self, month):
        day, stage = f"{month}-{rng.randint(1, 28):02}", rng.choice(self.stages)
        held = self.replay(self.entries)[stage]
        tiles = max(1, rng.choice([held, held + 1, held // 2, held // 10]))
        percent = rng.choice([0, 35, 100])
        action = rng.choice(["start", "pass", "pass", "break", "repaint", "cost", "cost", "void"])
        voidable = [path for path, entry in self.entries.items() if entry["day"] >= month]
        if action == "start":
            self.record("starts", self.stages[0], day=day, tiles=rng.randint(1, 3000))
        elif action == "pass":
            self.record("transfers", stage, day=day, tiles=tiles)
        elif action == "break":
            self.record("breakages", stage, day=day, tiles=tiles, percent_done=percent)
        elif action == "repaint" and "painting" in self.stages and stage in STAGES[2:]:
            self.record("repaintings", stage, day=day, tiles=tiles, percent_done=percent)
        elif action == "cost":
            kind, amount = rng.choice(["materials", "wages"]), rng.randint(1, 500_000) / 100
            self.record("costs", stage, day=day, kind=kind, amount=amount)
        elif action == "void" and voidable:
            self.void(rng.choice(voidable))

    def count_piles(self, month):
        self.piles = {}
        for stage, held in self.replay(self.entries).items():
            sizes = [size for size in (held // 3, held - held // 3) if size]
            piles = [dict(tiles=size, percent_done=rng.choice([0, 45, 100])) for size in sizes]
            ok("POST", f"{self.path}/counts", dict(day=f"{month}-28", stage=stage, piles=piles))
            self.piles[stage] = (held, sum(map(equivalent, piles)))

    def close(self, month):
        """Returns the month's finished goods, unfinished work and unusual loss."""
        carried = lost = 0
        for stage in self.stages:
            carried, lost_here = self.close_stage(month, stage, carried)
            lost += lost_here
        unfinished = sum(sum(pools.values()) for pools in self.opening.values())
        return dict(finished_goods=carried, unfinished_work=unfinished, unusual_loss=lost)

    def close_stage(self, month, stage, received):
        held, held_work = self.piles[stage]
        passed = self.total("transfers", stage, month)
        broken = self.total("breakages", stage, month)
        broken_work = self.total("breakages", stage, month, equivalent)
        repainted = sent_back = ordinary = 0
        if stage == "painting":
            sent_back = self.total("repaintings", "second_firing", month, equivalent)
        if passed or held:
            allowed = (passed + broken + held_work) * Fraction(self.allowances[stage]) / 100
            ordinary = min(broken, math.floor(allowed))
            if stage == "painting":
                repainted = self.total("repaintings", stage, month, equivalent)

        added = {"earlier": received}
        for kind in ("materials", "wages"):
            added[kind] = self.total("costs", stage, month, lambda cost: amount_of(cost, kind))

        carried = lost = 0
        for kind in added:
            pool = self.opening[stage][kind] + added[kind]
            if kind == "earlier" or (stage, kind) == ("pressing", "materials"):
                leaving, staying, spoiled, redone = passed, held, broken, 0
            else:
                leaving, staying, spoiled, redone = passed + sent_back, held_work, broken_work, repainted
            bearers = leaving + staying + spoiled + redone
            rate = Fraction(pool, bearers) if bearers else 0
            unusual = rate * spoiled * Fraction(broken - ordinary, broken or 1)
            absorbed = rate * (spoiled + redone) - unusual
            passed_on = rate * leaving + (absorbed * Fraction(passed, passed + held_work) if passed else 0)
            self.opening[stage][kind] = pool - passed_on - unusual
            carried, lost = carried + passed_on, lost + unusual
        return carried, lost


def equivalent(entry):
    return Fraction(entry["tiles"] * entry["percent_done"], 100)


def amount_of(cost, kind):
    return Fraction(str(cost["amount"])) if cost["kind"] == kind else 0


with server():
    designs = [Design(f"Design {number}") for number in range(12)]
    left = 0
    for month in MONTHS:
        for design in designs:
            for _ in range(rng.choice([0, 3, 30])):
                design.do_something(month)
            design.count_piles(month)

        preview = ok("GET", f"/months/{month}")
        closed = ok("POST", f"/months/{month}/close")
        assert closed == {**preview, "is_closed": True} == ok("GET", f"/months/{month}")

        sums = closed["balance"]
        assert sums["opening"] == left
        accounted_for = sums["finished_goods"] + sums["unfinished_work"] + sums["unusual_loss"]
        assert left + sums["new_costs"] == accounted_for
        left = sums["unfinished_work"]

        for design in designs:
            sums = ok("GET", f"{design.path}/months/{month}")["balance"]
            for name, exact in design.close(month).items():
                assert abs(sums[name] - exact) <= ROUNDING, (design.path, month, name, sums, float(exact))
