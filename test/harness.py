"""What the scripts share: the built server, and a tool that reads its results slowly."""
import contextlib, json, os, socket, subprocess, time

PORT = int(os.environ["PORT"])
SAMPLE = os.path.join(os.path.dirname(__file__), "..", "sample", "register.csv")
ASKED = 500  # the ticket of the one address that gets a question


@contextlib.contextmanager
def serving(register, *flags):
    command = [os.environ["PROGRAM"], "--listen", f"127.0.0.1:{PORT}", "--register", register, *flags]
    server = subprocess.Popen(command, stdout=subprocess.PIPE)
    try:
        assert server.stdout.readline().startswith(b"listening on")
        yield server
    finally:
        server.kill()


def connect(timeout):
    return socket.create_connection(("127.0.0.1", PORT), timeout=timeout)


def slow_tool(connection, size, pause=0.0, slow_for=float("inf"), first_pause=0, ending=b"", closes=False):
    """Sends a batch for the sample, and answers its question on reading it. Pauses after each line until
    `slow_for` seconds have passed. Returns the messages, after checking that each address has one result."""
    texts = ["12 Maple, Springfield" if i == ASKED else "13 High St, Springfield" for i in range(size)]
    batch = {"type": "batch", "addresses": [{"id": str(i), "text": text} for i, text in enumerate(texts)]}
    connection.sendall(json.dumps(batch).encode() + b"\n" + ending)
    if closes:
        connection.shutdown(socket.SHUT_WR)
    time.sleep(first_pause)
    began, messages = time.time(), []
    for line in connection.makefile():
        messages.append(json.loads(line))
        if messages[-1]["type"] == "question" and not closes:
            connection.sendall(json.dumps({"type": "choose", "ticket": ASKED, "candidate": 0}).encode() + b"\n")
        if time.time() - began < slow_for:
            time.sleep(pause)
    tickets = sorted(it["ticket"] for it in messages if it["type"] == "result")
    assert tickets == list(range(size)), len(tickets)
    assert (messages[-1]["type"] == "goodbye") != closes
    return messages
