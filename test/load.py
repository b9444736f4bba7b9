#!/usr/bin/env python3
"""Runs the built server on real sockets, with a large register, many aliases and the largest lines."""
import collections, concurrent.futures, contextlib, json, os, random, socket, time
from harness import connect, serving

MAX_LINE = 1 << 20
MAX_OPEN_QUESTIONS = 20_000
STREETS = int(os.environ.get("STREETS", 50_000))
rng = random.Random(1)


def name():
    syllables = (rng.choice("bcdfghklmnprstvw") + rng.choice("aeiou") for _ in range(rng.randint(3, 5)))
    return "".join(syllables).title()


towns = [(name() + "ton", str(10_000 + i)) for i in range(500)]
streets = list({name(): rng.choice(towns) for _ in range(STREETS)}.items())
with open("register.csv", "w") as register:
    register.write("street,town,postcode,first,last,side\n")
    for street, (town, postcode) in streets:
        register.write(f"{street} Road,{town},{postcode},1,99,odd\n")
    for town, postcode in towns:
        register.write(f"High Street,{town},{postcode},1,99,both\n")
    for town, postcode in towns[:10]:
        register.write(f"Mill Lane,{town},{postcode},1,99,both\n")

# Written out, the last three kinds would give the first town's streets billions of combinations.
renamed = [(name() + " Way", name() + "ville", street, town) for street, (town, _) in rng.choices(streets, k=10_000)]
with open("aliases.csv", "w") as aliases:
    aliases.write("type,alias,street,town,region\ncountry,USA,,,\n")
    for street_alias, town_alias, street, town in renamed:
        aliases.write(f"street,{street_alias},{street} Road,{town},\ntown,{town_alias},,{town},\n")
    for i in range(10_000):
        aliases.write(f"street,Route {i},High Street,,\ntown,Ward {i},,{towns[0][0]},\nregion,Zone {i},,{towns[0][0]},\n")


def batches(texts, id_size):
    """Packs the addresses into lines that are each exactly as long as is allowed."""
    lines, items, size = [], [], 0
    for ticket, text in enumerate(texts):
        item = json.dumps({"id": str(ticket).zfill(id_size), "text": text})
        if size + len(item) > MAX_LINE - 50:
            lines.append(items)
            items, size = [], 0
        items.append(item)
        size += len(item) + 1
    return [('{"type":"batch","addresses":[%s]}' % ",".join(items)).ljust(MAX_LINE) + "\n" for items in lines + [items]]


def run(title, texts, choose=False, read_while_sending=True, id_size=1):
    """Returns each address's result, after checking that it has exactly one."""
    began = time.time()
    with connect(timeout=60) as connection:
        with concurrent.futures.ThreadPoolExecutor(1) as writer:
            for line in batches(texts, id_size):
                sent = writer.submit(connection.sendall, line.encode())
            if not read_while_sending:
                sent.result()
            if not choose:
                writer.submit(connection.shutdown, socket.SHUT_WR)
            results = []
            for line in connection.makefile():
                message = json.loads(line)
                if message["type"] != "question":
                    assert message["type"] == "result", message
                    results.append(message)
                    if choose and len(results) == len(texts):
                        writer.submit(connection.shutdown, socket.SHUT_WR)
                elif choose:
                    answer = {"type": "choose", "ticket": message["ticket"], "candidate": 3}
                    writer.submit(connection.sendall, json.dumps(answer).encode() + b"\n")
    results.sort(key=lambda result: result["ticket"])
    assert [(r["ticket"], int(r["id"])) for r in results] == [(i, i) for i in range(len(texts))]
    print(f"{title}: {len(texts)} addresses in {time.time() - began:.2f} s")
    return results


def reasons(results):
    return collections.Counter(result["reason"] for result in results)


def misspelled_addresses():
    picked = rng.choices(streets, k=20_000)
    texts = [f"7b {street[:3]}x{street[4:]} Rd {town}" for street, (town, _) in picked]
    results = run("misspelled", texts)
    for result, (street, _) in zip(results, picked):
        offered = result.get("candidates") or [result["address"]]
        assert any((it["number"], it["street"]) == ("7b", street + " Road") for it in offered), result
    assert reasons(results)["clear"] > 0.99 * len(texts)


def addresses_with_aliases():
    picked = renamed[:2_000]
    results = run("aliases", [f"7 {street}, {town}, USA" for street, town, _, _ in picked])
    for result, (alias, _, street, town) in zip(results, picked):
        offered = result.get("candidates") or [result["address"]]
        found = [(it.get("alias"), it["street"], it["town"], it["score"]) for it in offered]
        assert (alias, street + " Road", town, 85) in found, result
    results = run("every kind of alias", [f"7 Rte {i}, Ward {i}, Zone {i} 10000" for i in range(100)])
    found = [(it["address"]["alias"], it["address"]["town"], it["address"]["score"]) for it in results]
    assert found == [(f"Route {i}", towns[0][0], 90) for i in range(100)], found


def the_most_questions():
    texts = ["1 Mill Ln, flat " + "9" * 30] * (MAX_OPEN_QUESTIONS + 100)
    results = run("unanswered, all sent before reading", texts, read_while_sending=False)
    assert reasons(results) == {"input_ended": MAX_OPEN_QUESTIONS, "too_many_questions": 100}


def the_largest_questions():
    texts = ["x" * 271 + ", " + "0" * 17 + "1b Mill Ln"] * MAX_OPEN_QUESTIONS
    assert reasons(run("largest questions", texts, id_size=200)) == {"input_ended": MAX_OPEN_QUESTIONS}


def the_largest_questions_with_double_numbers():
    number = "0" * 17 + "1–" + "0" * 17 + "3"
    texts = ["x" * 251 + f", {number} Mill Ln"] * MAX_OPEN_QUESTIONS
    results = run("largest questions with double numbers", texts, id_size=200)
    assert reasons(results) == {"input_ended": MAX_OPEN_QUESTIONS}
    assert all([it["number"] for it in result["candidates"]] == [number] * 10 for result in results)


def the_most_addresses_in_a_line():
    assert reasons(run("empty", [""] * 45_000)) == {"no_house_number": 45_000}


def many_tools_at_once():
    def tool(number):
        for result in run(f"tool {number}", [f"{number} High St"] * 200, choose=True):
            assert (result["address"]["number"], result["address"]["town"]) == (str(number), towns[3][0])

    with concurrent.futures.ThreadPoolExecutor(20) as tools:
        list(tools.map(tool, range(1, 21)))


def the_slowest_addresses_hold_nobody_up(title, text):
    with concurrent.futures.ThreadPoolExecutor(1) as other:
        slow = other.submit(run, title, [text] * 3_000)
        while not slow.done():
            with connect(timeout=5) as connection:
                connection.sendall(b'{"type":"batch","addresses":[{"id":"a","text":"1 High St 10000"}]}\n')
                assert json.loads(connection.makefile().readline())["status"] == "matched"
            time.sleep(0.1)
        assert reasons(slow.result()) == {"no_such_street": 3_000}


@contextlib.contextmanager
def timed_server(*flags):
    began = time.time()
    with serving("register.csv", "--answer-timeout", "5m", *flags) as server:
        print(f"started in {time.time() - began:.2f} s")
        assert time.time() - began < 30
        yield
        server.terminate()
        assert server.wait(10) == 0


with timed_server():
    misspelled_addresses()
    the_most_questions()
    the_largest_questions()
    the_largest_questions_with_double_numbers()
    the_most_addresses_in_a_line()
    many_tools_at_once()
    the_slowest_addresses_hold_nobody_up("most words", "1 b" + " a" * 148)
    the_slowest_addresses_hold_nobody_up("most units", "1 a," + "#1" * 148)

with timed_server("--aliases", "aliases.csv"):
    addresses_with_aliases()
