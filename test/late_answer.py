#!/usr/bin/env python3
"""A tool that reads slowly and answers late, on real sockets, whose buffers hold much of the reply."""
from harness import ASKED, SAMPLE, connect, serving, slow_tool

with serving(SAMPLE) as server, connect(timeout=60) as connection:
    messages = slow_tool(connection, size=1_000, pause=1 / 150, ending=b"oops\n")
    [result] = [it for it in messages if it["type"] == "result" and it["ticket"] == ASKED]
    assert (result["status"], result["reason"]) == ("ambiguous", "input_ended")
    assert messages[-1]["reason"] == "bad_message"

    # The tool hasn't closed its side, and a shutdown doesn't wait for it to.
    server.terminate()
    assert server.wait(3) == 0
