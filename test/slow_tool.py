#!/usr/bin/env python3
"""A tool that reads slowly and answers late, on real sockets, whose buffers hold much of the reply."""
import json, os, socket, subprocess, time

PORT = int(os.environ["PORT"])

with open("register.csv", "w") as register:
    register.write("street,town,region,postcode,first,last,side\n")
    for street in ["High Street", "Maple Avenue", "Maple Court"]:
        register.write(f"{street},Springfield,IL,62704,1,99,both\n")

texts = ["12 Maple, Springfield" if i == 500 else "13 High St, Springfield" for i in range(1000)]
batch = {"type": "batch", "addresses": [{"id": str(i), "text": text} for i, text in enumerate(texts)]}
command = [os.environ["PROGRAM"], "--listen", f"127.0.0.1:{PORT}", "--register", "register.csv"]
server = subprocess.Popen(command, stdout=subprocess.PIPE)
try:
    assert server.stdout.readline().startswith(b"listening on")
    with socket.create_connection(("127.0.0.1", PORT), timeout=60) as connection:
        connection.sendall(json.dumps(batch).encode() + b"\noops\n")
        messages = []
        for line in connection.makefile():
            messages.append(json.loads(line))
            if messages[-1]["type"] == "question":
                connection.sendall(b'{"type":"choose","ticket":500,"candidate":0}\n')
            time.sleep(1 / 150)

        results = sorted((it for it in messages if it["type"] == "result"), key=lambda it: it["ticket"])
        assert [it["ticket"] for it in results] == list(range(1000)), len(results)
        assert (results[500]["status"], results[500]["reason"]) == ("ambiguous", "input_ended")
        assert (messages[-1]["type"], messages[-1]["reason"]) == ("goodbye", "bad_message")

        # The tool hasn't closed its side, and a shutdown doesn't wait for it to.
        server.terminate()
        assert server.wait(3) == 0
finally:
    server.kill()
