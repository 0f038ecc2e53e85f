#!/usr/bin/env python3
"""Runs the largest entries, and years of a large workshop's books, through the built program."""
import os
import subprocess
import time
from concurrent.futures import ThreadPoolExecutor

from client import STAGES, add_design, call, ok, server

MOST = 100_000_000  # tiles in an entry, and euros in a cost
DESIGNS = 2000
BUSIEST_DESIGN_ENTRIES = 100_000


def timed(method, path, body=None):
    began = time.monotonic()
    reply = ok(method, path, body)
    print(f"{time.monotonic() - began:6.2f} s  {method} {path}")
    return reply


def record_largest():
    """Each stage breaks one full entry's tiles, and pressing is left with 1,500 full piles."""
    design = add_design("Largest", dict.fromkeys(STAGES, 100))
    day = {"day": "2025-01-31"}
    for _ in range(1505):
        ok("POST", f"{design}/starts", {**day, "tiles": MOST})
    for stage in STAGES:
        here = {**day, "stage": stage}
        ok("POST", f"{design}/breakages", {**here, "tiles": MOST, "percent_done": 100})
        for kind in ("materials", "wages"):
            ok("POST", f"{design}/costs", {**here, "kind": kind, "amount": MOST, "note": "ã" * 500})
        if stage == "pressing":
            piles = [{"tiles": MOST, "percent_done": 99}] * 1500
            timed("POST", f"{design}/counts", {**here, "piles": piles})
        for _ in range(len(STAGES) - STAGES.index(stage)):
            ok("POST", f"{design}/transfers", {**here, "tiles": MOST})
    return design


def fill_books():
    """Adds designs that each have a year of work in every stage, and makes design 2 a busy one."""
    psql = ["psql", "-q", "-v", "ON_ERROR_STOP=1", os.environ["DATABASE_URL"]]
    subprocess.run(psql, check=True, text=True, input=f"""
        insert into design (name) select 'Design ' || n from generate_series(1, {DESIGNS}) n;
        insert into design_stage select id, stage, 5 from design, unnest(enum_range(null::stage)) stage where id > 1;
        create temporary table slot as
          select design_id, stage, lead(stage) over (partition by design_id, n order by stage) as to_stage,
            make_date(2025, n, 15) as day
          from design_stage, generate_series(1, 12) n where design_id > 1;
        insert into entry (design_id, kind, day, stage, to_stage, tiles, recorded_by)
          select design_id, 'start', day, stage, null, 900, 1 from slot where stage = 'pressing'
          union all select design_id, 'transfer', day, stage, to_stage, 900, 1 from slot
          union all select 2, 'start', date '2026-01-01' + n % 300, 'pressing', null, 1, 1
            from generate_series(1, {BUSIEST_DESIGN_ENTRIES}) n;
        insert into cost (design_id, day, stage, kind, amount, recorded_by)
          select design_id, day, stage, kind, 123.45, 1 from slot, unnest(array['materials', 'wages']) kind;
        analyze design, design_stage, entry, cost
        """)


def share_a_year_of_bills(largest):
    """Each month has a payroll and a materials bill of the largest amount, for all of every design."""
    for stage in STAGES:
        ok("PUT", f"{largest}/stages/{stage}", {"weight": 1000})
    for month in range(1, 13):
        bill = {"day": f"2025-{month:02}-28", "stages": STAGES, "amount": MOST, "note": "ã" * 500}
        ok("POST", "/bills", {**bill, "kind": "materials", "designs": list(range(1, DESIGNS + 2))})
        ok("POST", "/bills", {**bill, "kind": "wages"})

    assert len(timed("GET", "/bills")["items"]) == 24
    assert len(timed("GET", "/bills/24")["shares"]) == 4 * DESIGNS
    sheet = timed("GET", "/designs/2/months/2025-12")
    assert timed("GET", "/months/2025-12")["designs"][1]["balance"] == sheet["balance"]

    payroll = timed("GET", "/bills/2")
    assert sum(share["amount"] for share in payroll["shares"]) == MOST
    january = timed("POST", "/months/2025-01/close")
    assert january["balance"]["new_costs"] * 100 == 10 * MOST * 100 + 8 * DESIGNS * 12345
    assert timed("GET", "/bills/2") == payroll
    timed("DELETE", "/months/2025-01/close")
    timed("DELETE", "/bills/2")


def add_longest_names():
    """Eight requests at once have the same name, typed in eight ways."""
    stages = [{"stage": "painting", "allowance_percent": 0}]
    timed("POST", "/designs", {"name": "ã" * 100, "stages": stages})
    names = [gap + letter * 49 for gap in ("", " ") for letter in ("ã", "Ã", "a\u0303", "A\u0303")]
    with ThreadPoolExecutor(8) as owners:
        replies = owners.map(lambda name: call("POST", "/designs", {"name": name, "stages": stages}), names)
        statuses = sorted(status for status, _ in replies)
    assert statuses == [201] + [409] * 7, statuses


with server():
    largest = record_largest()
    fill_books()

    # With nothing closed, this has to work through the whole year.
    december = timed("GET", "/months/2025-12")
    assert len(december["designs"]) == DESIGNS + 1

    january = timed("POST", "/months/2025-01/close")
    assert january["balance"]["new_costs"] * 100 == 8 * (MOST * 100 + DESIGNS * 12345)
    assert timed("GET", "/months/2025-01") == january
    timed("POST", "/months/2025-02/close")
    assert timed("GET", "/months/2025-12") == december
    timed("DELETE", "/months/2025-02/close")

    real_cost = timed("GET", f"{largest}/real-cost")
    assert real_cost["finished_tiles"] == MOST
    order = timed("GET", f"{largest}/blanks?tiles={MOST}")
    assert order["blanks"] == 5 * MOST
    assert order["cost"] == real_cost["finished_goods"]
    assert order["cost_with_unusual_loss"] == real_cost["finished_goods"] + real_cost["unusual_loss"]
    for path in ("entries", "costs", "stock", "months/2026-12", "blanks?tiles=1"):
        timed("GET", f"/designs/2/{path}")

    # Eight foremen at once ask for more of the busy design's tiles than there are.
    transfer = {"day": "2026-12-01", "stage": "pressing", "tiles": BUSIEST_DESIGN_ENTRIES // 5}
    timed("POST", "/designs/2/transfers", transfer)
    with ThreadPoolExecutor(8) as foremen:
        replies = foremen.map(lambda _: call("POST", "/designs/2/transfers", transfer), range(8))
        statuses = sorted(status for status, _ in replies)
    assert statuses == [201] * 4 + [409] * 4, statuses

    ok("DELETE", "/months/2025-01/close")
    share_a_year_of_bills(largest)
    add_longest_names()
