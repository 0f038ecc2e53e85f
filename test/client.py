"""Starts the built program for a script, and calls it."""
import contextlib
import json
import os
import subprocess
import time
import urllib.error
import urllib.request
from fractions import Fraction

TOKEN = "the-owners-token-for-scripts"
STAGES = ["pressing", "first_firing", "painting", "second_firing"]


def call(method, path, body=None):
    """Returns a reply's status and JSON, with its decimals as exact fractions."""
    request = urllib.request.Request(
        os.environ["URL"] + path,
        method=method,
        data=None if body is None else json.dumps(body).encode(),
        headers={"Authorization": f"Bearer {TOKEN}", "Content-Type": "application/json"},
    )
    try:
        reply = urllib.request.urlopen(request, timeout=60)
    except urllib.error.HTTPError as refusal:
        reply = refusal
    with reply:
        return reply.status, json.loads(reply.read() or "null", parse_float=Fraction)


def ok(method, path, body=None):
    status, reply = call(method, path, body)
    assert status < 300, (method, path, status, reply)
    return reply


def add_design(name, allowances):
    """Takes each stage's allowance, and returns the design's path."""
    stages = [{"stage": stage, "allowance_percent": rate} for stage, rate in allowances.items()]
    return f"/designs/{ok('POST', '/designs', {'name': name, 'stages': stages})['id']}"


@contextlib.contextmanager
def server():
    settings = {**os.environ, "OWNER_TOKEN": TOKEN}
    with open("server.log", "w") as log:
        process = subprocess.Popen([os.environ["PROGRAM"]], env=settings, stdout=log, stderr=log)
    try:
        for _ in range(600):
            assert process.poll() is None, open("server.log").read()
            with contextlib.suppress(OSError):
                urllib.request.urlopen(os.environ["URL"] + "/healthz", timeout=5).close()
                break
            time.sleep(0.1)
        yield
    finally:
        process.terminate()
        process.wait()
