#!/usr/bin/env python3
"""Tools that take minutes to read their results, on real sockets. It runs for about ten minutes.

    PROGRAM=tmp/main PORT=9000 slow/ten_minutes_of_reading.py
"""
import concurrent.futures, os, sys

sys.path.append(os.path.join(os.path.dirname(__file__), "..", "test"))
from harness import SAMPLE, connect, serving, slow_tool

tools = {
    "five lines a second": dict(size=1_000, pause=0.2, slow_for=300),
    "more than the sockets hold": dict(size=10_000, pause=0.2, slow_for=400),
    "a late answer after a bad line": dict(size=1_000, first_pause=590, ending=b"oops\n"),
    "a closed sending side": dict(size=1_000, first_pause=590, closes=True),
}


def run(settings):
    with connect(timeout=300) as connection:
        slow_tool(connection, **settings)


with serving(SAMPLE), concurrent.futures.ThreadPoolExecutor(len(tools)) as pool:
    running = {title: pool.submit(run, settings) for title, settings in tools.items()}
for title, done in running.items():
    print(f"{title}: {done.exception()!r}" if done.exception() else f"{title}: ok")
assert not any(done.exception() for done in running.values())
