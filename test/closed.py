#!/usr/bin/env python3
"""Tries every kind of statement on every table that has a month, as another program might.

None may change a closed month's rows. The tables and their columns come from the database, so new
ones are tried too.
"""
import os
import subprocess

from client import STAGES, add_design, ok, server

CLOSED = "month <= '2025-01-01'"  # February is closed too, so that January can't be reopened.


def psql(statement):
    """Returns the lines that it printed, or None if it was refused."""
    command = ["psql", "-qAt", "-v", "VERBOSITY=sqlstate", os.environ["DATABASE_URL"], "-c", statement]
    done = subprocess.run(command, capture_output=True, text=True)
    if done.returncode == 0:
        return done.stdout.splitlines()
    # Class 42 is a mistake in the statement, which would be refused whatever the rules are.
    assert "ERROR:" in done.stderr and "ERROR:  42" not in done.stderr, (statement, done.stderr)
    return None


def close_two_months():
    design = add_design("Bisque bought in", {"painting": 5, "second_firing": 5})
    add_design("Never made", {"painting": 5})
    here = {"day": "2025-01-31", "stage": "painting"}
    ok("POST", f"{design}/starts", {"day": here["day"], "tiles": 10})
    ok("POST", f"{design}/counts", {**here, "piles": [{"tiles": 10, "percent_done": 50}]})
    ok("POST", f"{design}/costs", {**here, "kind": "wages", "amount": 7})
    ok("POST", "/bills", {"day": here["day"], "stages": ["painting"], "kind": "wages", "amount": 9})
    for month in ("2025-01", "2025-02"):
        ok("POST", f"/months/{month}/close")


def other_values(column, kind):
    return {
        "int8": [f"{column} + 1", f"{column} + 100"],
        "int4": ["1"],
        "numeric": [f"{column} + 1"],
        "date": [f"{column} - 31", f"{column} + 365"],
        "timestamptz": ["now()"],
        "text": ["'other'"],
        "jsonb": ["'[]'"],
        "_int8": ["'{2}'"],
        "_stage": ["'{pressing}'"],
        "stage": [f"'{stage}'" for stage in STAGES],
    }[kind]


def statements(table):
    """Empties the table, and deletes, changes or copies a closed row."""
    columns = dict(line.split("|") for line in psql(f"""
        select column_name, udt_name from information_schema.columns
        where table_name = '{table}' and is_generated = 'NEVER'
        """))
    one_row = f"ctid = (select max(ctid) from {table} where {CLOSED})"
    yield f"truncate {table} cascade"
    yield f"delete from {table} where {one_row}"
    for column, kind in columns.items():
        for value in other_values(column, kind):
            yield f"update {table} set {column} = {value} where {one_row}"
            copy = ", ".join(value if name == column else name for name in columns)
            yield f"insert into {table} ({', '.join(columns)}) select {copy} from {table} where {one_row}"


with server():
    close_two_months()

tables = psql("select table_name from information_schema.columns where column_name = 'month'")
assert "cost" in tables and all(psql(f"select 1 from {table} where {CLOSED}") for table in tables)
closed_rows = " union all ".join(f"select {table}::text from {table} where {CLOSED}" for table in tables)
closed_rows += " order by 1"
before = psql(closed_rows)

harmful = [
    statement
    for table in tables
    for statement in statements(table)
    if psql(f"begin; {statement}; set constraints all immediate; {closed_rows}; rollback") not in (None, before)
]
assert not harmful, "These changed a closed month:\n" + "\n".join(harmful)
