#!/usr/bin/env python3
"""Tools that take minutes to read their results, on real sockets. It runs for about ten minutes.

    PROGRAM=tmp/main PORT=9000 slow/slow_tools.py
"""
import concurrent.futures, json, os, socket, subprocess, time

PORT = int(os.environ["PORT"])


def tool(size, pause=0.0, slow_for=0, first_pause=0, ending=b"", closes=False):
    """Pauses after each line until `slow_for` seconds have passed, and answers ticket 500's question."""
    texts = ["12 Maple, Springfield" if i == 500 else "13 High St, Springfield" for i in range(size)]
    batch = {"type": "batch", "addresses": [{"id": str(i), "text": text} for i, text in enumerate(texts)]}
    with socket.create_connection(("127.0.0.1", PORT), timeout=300) as connection:
        connection.sendall(json.dumps(batch).encode() + b"\n" + ending)
        if closes:
            connection.shutdown(socket.SHUT_WR)
        time.sleep(first_pause)
        began, messages = time.time(), []
        for line in connection.makefile():
            messages.append(json.loads(line))
            if messages[-1]["type"] == "question" and not closes:
                connection.sendall(b'{"type":"choose","ticket":500,"candidate":0}\n')
            if time.time() - began < slow_for:
                time.sleep(pause)
    assert sorted(it["ticket"] for it in messages if it["type"] == "result") == list(range(size))
    assert (messages[-1]["type"] == "goodbye") != closes


tools = {
    "five lines a second": dict(size=1_000, pause=0.2, slow_for=300),
    "more than the sockets hold": dict(size=10_000, pause=0.2, slow_for=400),
    "a late answer after a bad line": dict(size=1_000, first_pause=590, ending=b"oops\n"),
    "a closed sending side": dict(size=1_000, first_pause=590, closes=True),
}

command = [os.environ["PROGRAM"], "--listen", f"127.0.0.1:{PORT}", "--register", "sample/register.csv"]
server = subprocess.Popen(command, stdout=subprocess.PIPE)
try:
    assert server.stdout.readline().startswith(b"listening on")
    with concurrent.futures.ThreadPoolExecutor(len(tools)) as pool:
        running = {title: pool.submit(tool, **settings) for title, settings in tools.items()}
    for title, done in running.items():
        print(f"{title}: {done.exception()!r}" if done.exception() else f"{title}: ok")
    assert not any(done.exception() for done in running.values())
finally:
    server.kill()
