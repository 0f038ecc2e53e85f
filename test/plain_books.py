"""Each design's books, and the bills' shares, worked out plainly from the rules in README.md and NOTES.md."""
import calendar
import math
from fractions import Fraction

from client import STAGES

MONTHS = [f"2025-{month:02}" for month in range(1, 13)]
KINDS = ["materials", "wages"]
SPLIT = ["passed_on", "unfinished", "unusual_loss", "ordinary_breakage", "repainting"]
CENT = Fraction(1, 100)
MAX_ORDER_COST = 1_000_000_000_000


class Books:
    def __init__(self, id, name, allowances, bills):
        self.id = id
        self.name = name
        self.stages = list(allowances)
        self.allowances = allowances
        self.stage_weights = dict.fromkeys(allowances, 1)
        self.entries = {}  # the entries and costs that aren't void, oldest first, by their paths
        self.bills = bills  # all of the workshop's that aren't void, by id, each with its `shares`
        self.closed = {}  # each closed month's sheet

    def replay(self, entries):
        """Returns each stage's tiles after these entries, or None if they're impossible."""
        held = dict.fromkeys(self.stages, 0)
        order = ["starts", "repaintings", "breakages", "transfers"]
        moves = [entry for entry in entries.values() if entry["route"] in order]
        moves.sort(key=lambda e: (e["day"], STAGES.index(e["stage"]), order.index(e["route"])))
        for entry in moves:
            route, stage, tiles = entry["route"], entry["stage"], entry["tiles"]
            if route != "starts" and tiles > held[stage]:
                return None
            held[stage] += {"starts": tiles, "repaintings": 0}.get(route, -tiles)
            if route == "transfers" and stage != self.stages[-1]:
                held[self.stages[self.stages.index(stage) + 1]] += tiles
        return held

    def held(self, stage, month):
        """Returns the stage's tiles at the end of the month."""
        so_far = {path: entry for path, entry in self.entries.items() if entry["day"][:7] <= month}
        return self.replay(so_far)[stage]

    def find(self, route, stage, month=""):
        return [
            entry
            for entry in self.entries.values()
            if (entry["route"], entry["stage"]) == (route, stage) and entry["day"].startswith(month)
        ]

    def total(self, route, stage, month="", by=lambda entry: entry["tiles"]):
        return sum(map(by, self.find(route, stage, month)))

    def spent(self, stage, month, kind):
        costs = [cost for cost in self.find("costs", stage, month) if cost["kind"] == kind]
        shares = [
            share
            for bill in self.covering(stage)
            if bill["day"].startswith(month) and bill["kind"] == kind
            for share in bill["shares"]
            if (share["design_id"], share["stage"]) == (self.id, stage)
        ]
        return sum(Fraction(str(cost["amount"])) for cost in costs + shares)

    def covering(self, stage):
        return [bill for bill in self.bills.values() if self.is_covered(stage, bill)]

    def is_covered(self, stage, bill):
        return stage in bill["stages"] and self.id in bill.get("designs", [self.id])

    def work(self, stage, month, kind):
        if (stage, kind) == ("pressing", "materials"):
            return self.total("starts", stage, month)
        done = sum(self.bearers(stage, month, self.tiles(stage, month), stage, kind))
        return max(done - self.opening_work(stage, month), 0)

    def opening_work(self, stage, month):
        last = self.tiles(stage, month_before(month))
        return last["unfinished_equivalent"] if last else 0

    def arrivals(self, stage, month=""):
        at = self.stages.index(stage)
        return self.find("transfers", self.stages[at - 1], month) if at else self.find("starts", stage, month)

    def last_count(self, stage, month):
        """Returns the latest count up to the end of the month, or None."""
        counts = [count for count in self.find("counts", stage) if count["day"][:7] <= month]
        return max(reversed(counts), key=lambda count: count["day"], default=None)

    def moves(self, stage, month):
        """Returns the entries by which tiles came, left or broke that month."""
        gone = self.find("transfers", stage, month) + self.find("breakages", stage, month)
        return self.arrivals(stage, month) + gone

    def calls_for_count(self, stage, month):
        """Whether what happened in the month calls for a count of the stage's piles on its last day."""
        repainted = stage == "painting" and any(self.find("repaintings", each, month) for each in self.stages)
        bills = [bill for bill in self.covering(stage) if bill["day"].startswith(month)]
        paid_for = any(
            (stage, cost["kind"]) != ("pressing", "materials") for cost in self.find("costs", stage, month) + bills
        )
        return bool(self.moves(stage, month)) or repainted or paid_for

    def needs_count(self, stage, month):
        count, held = self.last_count(stage, month), self.held(stage, month)
        so_far = [each for each in MONTHS if each <= month]
        if held > 0:
            # Piles are counted on the last day of the latest month that called for it, or failing that, later.
            due = last_day(max(each for each in so_far if self.calls_for_count(stage, each)))
            if count is None or count["day"] < due:
                return True
        else:
            # An empty stage needn't be counted, and a count is set aside if its last tiles left afterward.
            moves = [move for each in so_far for move in self.moves(stage, each)]
            if count is None or any(count["day"] < move["day"] for move in moves):
                return False
        return sum(pile["tiles"] for pile in count["piles"]) != held

    def sheet(self, month):
        """Returns the month's `balance` and `stages`, as the program should show them."""
        if month in self.closed:
            return self.closed[month]
        at = MONTHS.index(month)
        before = self.sheet(MONTHS[at - 1])["stages"] if at else [None] * len(self.stages)

        stages, received = [], []
        for stage, last in zip(self.stages, before):
            tiles = self.tile_flow(stage, month, last and last["tiles"])
            added = received + [(stage, kind, self.spent(stage, month, kind)) for kind in KINDS]
            costs = []
            for place, (spent_in, kind, amount) in enumerate(added):
                opening = last["costs"][place]["shares"]["unfinished"] if last else 0
                bearers = self.bearers(stage, month, tiles, spent_in, kind)
                costs.append(dict(
                    source=dict(spent_in=spent_in, kind=kind),
                    equivalent_tiles=sum(bearers),
                    opening=opening,
                    added=amount,
                    shares=split(opening + amount, bearers, tiles),
                ))
            received = [(*line["source"].values(), line["shares"]["passed_on"]) for line in costs]
            stages.append(dict(
                stage=stage,
                allowance_percent=self.allowances[stage],
                weight=self.stage_weights[stage],
                needs_count=self.needs_count(stage, month),
                tiles=tiles,
                costs=costs,
            ))

        lines = [line for stage in stages for line in stage["costs"]]
        return dict(stages=stages, balance=dict(
            opening=sum(line["opening"] for line in lines),
            new_costs=sum(self.spent(stage, month, kind) for stage in self.stages for kind in KINDS),
            finished_goods=sum(amount for _, _, amount in received),
            unfinished_work=sum(line["shares"]["unfinished"] for line in lines),
            unusual_loss=sum(line["shares"]["unusual_loss"] for line in lines),
        ))

    def tiles(self, stage, month):
        """Returns the `tiles` on the stage's sheet, without working out any cost."""
        if month in self.closed:
            return self.closed[month]["stages"][self.stages.index(stage)]["tiles"]
        return month and self.tile_flow(stage, month, self.tiles(stage, month_before(month)))

    def tile_flow(self, stage, month, last):
        opening = last["unfinished"] if last else 0
        held, count = self.held(stage, month), self.last_count(stage, month)
        seen, seen_work = opening, last["unfinished_equivalent"] if last else 0
        if count and count["day"].startswith(month):
            seen = sum(pile["tiles"] for pile in count["piles"])
            seen_work = sum(map(equivalent, count["piles"]))
        held_work = round_down(Fraction(seen_work * held, seen or 1))

        passed, broken = self.total("transfers", stage, month), self.total("breakages", stage, month)
        allowed = (passed + broken + held_work) * Fraction(self.allowances[stage]) / 100
        ordinary = min(broken, math.floor(allowed)) if passed or held else 0
        return dict(
            opening=opening,
            received=sum(entry["tiles"] for entry in self.arrivals(stage, month)),
            passed_on=passed,
            ordinary_breakage=ordinary,
            unusual_loss=broken - ordinary,
            unfinished=held,
            unfinished_equivalent=held_work,
            repainted=self.total("repaintings", stage, month),
        )

    def bearers(self, stage, month, tiles, spent_in, kind):
        """Returns the equivalent tiles passed on, unfinished, broken, repainted, and repainted for the kiln."""
        passed, held = tiles["passed_on"], tiles["unfinished"]
        if spent_in != stage or (stage, kind) == ("pressing", "materials"):
            return [passed, held, self.total("breakages", stage, month), 0, 0]
        repainted = sent_back = 0
        if stage == "painting":
            repainted = self.total("repaintings", stage, month, equivalent)
            sent_back = self.total("repaintings", "second_firing", month, equivalent)
        broken = self.total("breakages", stage, month, equivalent)
        missing = self.opening_work(stage, month) - passed - tiles["unfinished_equivalent"]
        if broken < missing <= self.total("breakages", stage, month):
            broken = missing
        if not passed and not tiles["unfinished_equivalent"] and self.find("breakages", stage, month):
            broken, repainted = broken + repainted, 0
        return [passed, tiles["unfinished_equivalent"], broken, repainted, sent_back]

    def textbook(self, month):
        """Returns three of the month's totals, and what's left in each stage.

        This pools all earlier stages' costs, as a textbook does, and never rounds.
        """
        at = MONTHS.index(month)
        left = self.textbook(MONTHS[at - 1])[1] if at else {}
        carried = lost = 0
        for shown in self.sheet(month)["stages"]:
            stage, tiles = shown["stage"], shown["tiles"]
            added = {"earlier": carried, **{kind: self.spent(stage, month, kind) for kind in KINDS}}
            carried = 0
            for kind, amount in added.items():
                pool = left.get((stage, kind), 0) + amount
                bearers = self.bearers(stage, month, tiles, None if kind == "earlier" else stage, kind)
                passed, _, spoiled, redone, sent_back = bearers
                rate = Fraction(pool, sum(bearers)) if any(bearers) else 0
                unusual = rate * spoiled * ratio(tiles["unusual_loss"], tiles["ordinary_breakage"])
                absorbed = rate * (spoiled + redone) - unusual
                passed_on = rate * (passed + sent_back) + absorbed * ratio(passed, tiles["unfinished_equivalent"])
                left[stage, kind] = pool - passed_on - unusual
                carried, lost = carried + passed_on, lost + unusual
        return dict(finished_goods=carried, unfinished_work=sum(left.values()), unusual_loss=lost), left

    def survivors(self, tiles, stages):
        """Returns how many of these tiles get through, if each stage loses what it has been losing."""
        for stage in stages:
            passed, broken = self.total("transfers", stage), self.total("breakages", stage)
            rate = ratio(passed, broken) if passed or broken else 1 - Fraction(self.allowances[stage]) / 100
            tiles = math.floor(tiles * rate)
        return tiles

    def is_provisional(self, stage):
        passed = self.total("transfers", stage)
        return passed == 0 or self.replay(self.entries)[stage] > passed

    def real_cost(self, first, last):
        sheets = [sheet for month, sheet in self.closed.items() if first <= month <= last]
        ends = [sheet["stages"][-1] for sheet in sheets if not is_blank(sheet)]
        tiles = sum(end["tiles"]["passed_on"] for end in ends)
        finished = sum(sheet["balance"]["finished_goods"] for sheet in sheets)
        lost = sum(sheet["balance"]["unusual_loss"] for sheet in sheets)

        def per_tile(amount):
            return nearest(Fraction(amount, tiles), CENT / 100) if tiles else None

        parts = []
        for lines in zip(*(end["costs"] for end in ends)):
            amount = sum(line["shares"]["passed_on"] for line in lines)
            parts.append(dict(source=lines[0]["source"], amount=amount, per_tile=per_tile(amount)))
        return dict(
            name=self.name,
            closed_through=max(self.closed, default=None),
            finished_tiles=tiles,
            finished_goods=finished,
            unusual_loss=lost,
            per_tile=per_tile(finished),
            per_tile_with_unusual_loss=per_tile(finished + lost),
            parts=parts,
        )

    def order_cost(self, order):
        """Returns the order's cost, and its cost with the unusual loss."""
        real = self.real_cost(MONTHS[0], MONTHS[-1])
        if not real["finished_tiles"]:
            return [None, None]
        amounts = [real["finished_goods"], real["finished_goods"] + real["unusual_loss"]]
        costs = [nearest(Fraction(order * amount, real["finished_tiles"])) for amount in amounts]
        return [cost if cost <= MAX_ORDER_COST else None for cost in costs]

    def cost_is_provisional(self):
        """Whatever the closed months spent, and didn't finish or lose, is missing from an order's cost."""
        real = self.real_cost(MONTHS[0], MONTHS[-1])
        spent = sum(self.spent(stage, month, kind) for stage in self.stages for month in self.closed for kind in KINDS)
        return spent - real["finished_goods"] - real["unusual_loss"] > real["finished_goods"]


def share_bill(bill, designs):
    """Returns the bill's shares, as the entries stand. `designs` are in order of id."""
    shares = [
        dict(design_id=design.id, stage=stage, work=work, weight=design.stage_weights[stage])
        for design in designs
        for stage in design.stages
        if design.is_covered(stage, bill) and (work := design.work(stage, bill["day"][:7], bill["kind"]))
    ]
    amounts = in_cents(Fraction(str(bill["amount"])), [share["work"] * share["weight"] for share in shares])
    return [dict(share, amount=amount) for share, amount in zip(shares, amounts)]


def in_cents(cost, ratios):
    """The odd cents go to the shares that lose the most by rounding down."""
    exact = [Fraction(cost * each, sum(ratios)) for each in ratios]
    parts = [round_down(part) for part in exact]
    for at in sorted(range(len(parts)), key=lambda at: parts[at] - exact[at]):
        if sum(parts) < cost:
            parts[at] += CENT
    return parts


def split(cost, bearers, tiles):
    if not any(bearers):
        return {**dict.fromkeys(SPLIT, 0), "unfinished": cost}

    passed, unfinished, broken, repainted, sent_back = in_cents(cost, bearers)
    ordinary = nearest(broken * ratio(tiles["ordinary_breakage"], tiles["unusual_loss"]))
    absorbed = ordinary + repainted
    leaving = nearest(absorbed * ratio(tiles["passed_on"], tiles["unfinished_equivalent"]))
    return dict(
        passed_on=passed + sent_back + leaving,
        unfinished=unfinished + absorbed - leaving,
        unusual_loss=broken - ordinary,
        ordinary_breakage=ordinary,
        repainting=repainted + sent_back,
    )


def month_before(month):
    at = MONTHS.index(month)
    return MONTHS[at - 1] if at else None


def last_day(month):
    year, number = map(int, month.split("-"))
    return f"{month}-{calendar.monthrange(year, number)[1]}"


def is_blank(sheet):
    has_tiles = any(stage["needs_count"] or any(stage["tiles"].values()) for stage in sheet["stages"])
    return not has_tiles and not any(sheet["balance"].values())


def equivalent(entry):
    return Fraction(entry["tiles"] * entry["percent_done"], 100)


def ratio(part, rest):
    return Fraction(part, part + rest) if part else 0


def round_down(amount):
    return amount // CENT * CENT


def nearest(amount, unit=CENT):
    return (amount + unit / 2) // unit * unit
