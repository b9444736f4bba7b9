// These tests run the real main on a simulated network and clock.
import json
import net
import tasks
import server/scenarios { checkpoint, run_command, send_sigterm, wait, write_bytes }
import ./helpers { alias_header, sample_alias_file, sample_file }

fn with_server(
  flags: [Str] = [],
  register: [u8] = sample_file,
  aliases: [u8] = [],
  scenario: fn(),
) {
  scenarios.run(
    main,
    settings: ["--listen", "127.0.0.1:8090", "--register", "register.csv"] + flags,
    files: [("register.csv", register), ("aliases.csv", aliases)],
    scenario,
  )
}

// Sends text on the named connection, which stays open, and returns what arrives within a second.
fn send(connection: Str, text: Str) -> Text {
  write_bytes(connection, text, 1s).bytes().utf8_lossy()
}

// A batch in which each address is its own id.
fn batch(texts: [Str]) -> Text {
  addresses = texts.map(text => "\{\"id\":{json.quote(text)},\"text\":{json.quote(text)}}")
  `{"type":"batch","addresses":[` + addresses.join(",") + "]}\n"
}

fn choose(ticket: Int, candidate: Int) -> Text {
  "\{\"type\":\"choose\",\"ticket\":{ticket},\"candidate\":{candidate}}\n"
}

// The main fields of each message, as in "result 0 matched clear 12 High Street".
fn briefly(messages: Str) -> List<Text> {
  messages.lines().map(line => {
    message = json.parse(line)
    address = message.at("address")
    parts = [
      message.at("type").opt_text(),
      message.at("ticket").opt_int().map(ticket => "{ticket}"),
      message.at("status").opt_text(),
      message.at("reason").opt_text(),
      address.at("number").opt_text(),
      address.at("street").opt_text(),
    ]
    parts.filter_map(part => part).join(" ")
  })
}

const easy = "742 Evergreen Terrace"
const contested = "12 Maple, Springfield"  // Maple Avenue or Maple Court

test "each address in a batch gets a result" with scenarios {
  with_server(() => {
    expect send("a", batch(["742 Evergreen Terrace", "743 Evergreen Terrace"])).lines() == [
      `{"type":"result","ticket":0,"id":"742 Evergreen Terrace","status":"matched","reason":"clear","address":{"number":"742","street":"Evergreen Terrace","town":"Springfield","region":"IL","postcode":"62704","score":90}}`,
      `{"type":"result","ticket":1,"id":"743 Evergreen Terrace","status":"unmatched","reason":"no_such_number"}`,
    ]
  })
}

test "a result keeps the flat and the house number as they were written" with scenarios {
  with_server(() => {
    expect send("a", batch(["Flat 2, 7b CAFE ROW st albans"])).contains(
      `"address":{"extra":"Flat 2","number":"7b","street":"Café Row","town":"St Albans","postcode":"AL1 3LD","score":95}`
    )
  })
}

// The result for one address, as in "matched|clear|Apt 4|13|High Street|Springfield|IL|62704|95".
fn result_for(text: Str) -> Text {
  message = json.parse(send("a", batch([text])))
  address = message.at("address")
  fields = ["extra", "number", "street", "town", "region", "postcode"]
  parts = ["status", "reason"].filter_map(field => message.at(field).opt_text())
    + fields.filter_map(field => address.at(field).opt_text())
  parts.join("|") + (address.at("score").opt_int().map(score => "|{score}") else "")
}

test "a flat's number is kept, and isn't the house number, however it's spaced" with scenarios {
  with_server(() => {
    high_street = "13|High Street|Springfield|IL|62704"
    expect result_for("13 High St Apt # 4, Springfield, IL 62704")
      == "matched|clear|Apt # 4|{high_street}|100"
    expect result_for("13 High St, Apt4, Springfield IL 62704")
      == "matched|clear|Apt4|{high_street}|100"
    expect result_for("13 High St Apt#4, Springfield IL 62704")
      == "matched|clear|Apt#4|{high_street}|100"
    expect result_for("Flat No. 4, 13 High St, Springfield")
      == "matched|clear|Flat No. 4|{high_street}|95"
    expect result_for("Suite # 5, 13 High St, Springfield")
      == "matched|clear|Suite # 5|{high_street}|95"
    expect result_for("742 Evergreen Ter Apt.4B Springfield")
      == "matched|clear|Apt.4B|742|Evergreen Terrace|Springfield|IL|62704|95"
    expect result_for("Apt # 4 High St, Springfield") == "unmatched|no_house_number"
    expect result_for("Apt # 742, 743 Evergreen Terrace") == "unmatched|no_such_number"
  })
}

test "a question lists the candidates" with scenarios {
  with_server(() => {
    expect send("a", batch([contested])).lines() == [
      `{"type":"question","ticket":0,"id":"12 Maple, Springfield","candidates":[`
        + `{"number":"12","street":"Maple Avenue","town":"Springfield","region":"IL","postcode":"62704","score":85},`
        + `{"number":"12","street":"Maple Court","town":"Springfield","region":"IL","postcode":"62704","score":85}],"omitted":0}`,
    ]
  })
}

// A batch of one address, with an id that isn't its text.
fn named(id: Str, text: Str) -> Text {
  `{"type":"batch","addresses":[{"id":` + json.quote(id) + `,"text":` + json.quote(text) + "}]}\n"
}

test "a long contest is listed the same way in its question and in its result" with scenarios {
  rows = List.filled_by(13, i => "Oak Lane,Ely,CB{i},1,9,odd\n").join("")
  register = "street,town,postcode,first,last,side\nOak Road,Ely,CB99,1,9,odd\n{rows}"
  addresses = List.filled_by(10, i => {
    `{"extra":"Apt 2","number":"3b","street":"Oak Lane","town":"Ely",`
      + "\"postcode\":\"CB{i}\",\"score\":90}"
  })

  listed = "\"candidates\":[{addresses.join(",")}],\"omitted\":4}\n"
  with_server(register: register.bytes, () => {
    expect send("a", named("ann", "3b Oak Ln Apt 2"))
      == `{"type":"question","ticket":0,"id":"ann",` + listed
    expect briefly(send("a", choose(0, 10))) == ["refused 0 no_such_candidate"]
    expect send("a", `{"type":"skip","ticket":0}` + "\n")
      == `{"type":"result","ticket":0,"id":"ann","status":"ambiguous","reason":"skipped",` + listed
    _ = send("a", named("bo", "3b Oak Ln Apt 2"))
    expect send("a", choose(1, 9))
      == `{"type":"result","ticket":1,"id":"bo","status":"matched","reason":"chosen","address":`
        + "{addresses[9]}}\n"
  })
}

test "an address that doesn't match is told why, under its own id" with scenarios {
  with_server(() => {
    for ticket, (text, reason) in [
      ("1 Nowhere Road", "no_such_street"),
      ("743 Evergreen Terrace", "no_such_number"),
      ("High St", "no_house_number"),
      ("14-12 High St", "unclear_house_number"),
      ("13 High St".pad_end(301)[..], "too_long"),
    ] {
      expect send("a", named("id", text))
        == "\{\"type\":\"result\",\"ticket\":{ticket},\"id\":\"id\",\"status\":\"unmatched\",\"reason\":\"{reason}\"}\n"
    }
  })
}

test "the rest carry on while a question is open, and answers may come in any order"
    with scenarios {
  with_server(() => {
    expect briefly(send("a", batch([contested, easy]) + batch(["7 Maple", "9 Maple", "3 Maple"])))
      == [
        "question 0",
        "result 1 matched clear 742 Evergreen Terrace",
        "question 2",
        "question 3",
        "question 4",
      ]
    expect briefly(send("a", choose(2, 0) + choose(0, 2) + choose(0, 1) + choose(0, 0))) == [
      "result 2 matched chosen 7 Maple Avenue",
      "refused 0 no_such_candidate",
      "result 0 matched chosen 12 Maple Court",
      "refused 0 no_open_question",
    ]
    expect briefly(
      send("a", `{"type":"skip","ticket":4}` + "\n" + `{"type":"reject","ticket":3}` + "\n")
    ) == ["result 4 ambiguous skipped", "result 3 unmatched rejected"]
  })
}

test "tools that work at the same time each answer their own questions" with scenarios {
  with_server(() => {
    replies = simulate(only: [], () => tasks.map_index(3, i => {
      send("tool-{i}", batch(["{i + 1} Maple"])) + send("tool-{i}", choose(0, i % 2))
    }))

    expect replies.map(reply => briefly(reply)) == [
      ["question 0", "result 0 matched chosen 1 Maple Avenue"],
      ["question 0", "result 0 matched chosen 2 Maple Court"],
      ["question 0", "result 0 matched chosen 3 Maple Avenue"],
    ]
  })
}

test "an unanswered question leaves the address ambiguous, and a late answer is refused"
    with scenarios {
  with_server(() => {
    expect briefly(send("a", batch([contested]))) == ["question 0"]
    wait(28s)
    expect briefly(send("a", batch([contested]))) == ["question 1"]
    wait(2s)
    expired = send("a", "")
    expect briefly(expired) == ["result 0 ambiguous timed_out"]
    expect json.parse(expired).at("candidates").item(1).at("street").text() == "Maple Court"
    expect briefly(send("a", choose(0, 0) + choose(1, 0)))
      == ["refused 0 no_open_question", "result 1 matched chosen 12 Maple Avenue"]
    wait(40s)
    expect send("a", "") == ""
  })
}

test "a question is open for just as long as the answer timeout" with scenarios {
  with_server(["--answer-timeout", "2100ms"], () => {
    socket = net.connect("127.0.0.1", 8090)
    socket.add(batch([contested]))
    expect briefly(next_text(socket)) == ["question 0"]
    asked = Clock.monotonic()
    expect briefly(next_text(socket)) == ["result 0 ambiguous timed_out"]
    expect 2090ms <= Clock.monotonic() - asked <= 2110ms
  })
}

fn next_text(socket: net.Conn) -> Text { (socket.next() else panic("closed")).utf8_lossy() }

test "a question expires while half of a line has arrived, and the line is read later"
    with scenarios {
  with_server(() => {
    line = batch([easy])
    expect briefly(send("a", batch([contested]) + line[..20])) == ["question 0"]
    wait(31s)
    expect briefly(send("a", "")) == ["result 0 ambiguous timed_out"]
    expect briefly(send("a", line[20..])) == ["result 1 matched clear 742 Evergreen Terrace"]
  })
}

// Sends text, and returns the messages that come before the server closes the connection.
fn last_words(connection: Str, text: Str) -> List<Text> {
  reply = write_bytes(connection, text, 1s)
  expect reply.is_closed()
  briefly(reply.bytes().utf8_lossy())
}

test "a bad line closes the connection, once the addresses before it have results" with scenarios {
  bad = each("hello", `{"type":"choose","ticket":0}`, `{"type":"batch","addresses":[{"id":"a"}]}`)
  with_server(() => {
    expect last_words("a", batch([contested]) + bad + "\n" + batch([easy]))
      == ["question 0", "result 0 ambiguous input_ended", "goodbye bad_message"]
  })
}

test "one bad address, or an unknown field, makes the whole line bad" with scenarios {
  bad = each(`{"id":"` + "x".repeat(201) + `","text":""}`, `{"id":"a","text":"","zip":"1"}`)
  with_server(() => {
    reply = send("a", `{"type":"batch","addresses":[{"id":"a","text":""},` + bad + "]}\n")
    expect briefly(reply) == ["goodbye bad_message"]
    expect json.parse(reply).at("detail").text().contains("addresses[1]")
  })
}

test "the longest id and line are accepted, and blank lines are ignored" with scenarios {
  id = "x".repeat(200)
  with_server(() => {
    reply = send("a", "\n \t\r\n" + named(id, easy).trim().pad_end(1 << 20) + "\n")
    expect briefly(reply) == ["result 0 matched clear 742 Evergreen Terrace"]
    expect json.parse(reply).at("id").text() == id
  })
}

test "a line that's too long closes the connection in the same way" with scenarios {
  ending = each("", "\n")
  with_server(() => {
    expect briefly(send("a", batch([contested]))) == ["question 0"]
    expect last_words("a", "x".repeat((1 << 20) + 1) + ending)
      == ["result 0 ambiguous input_ended", "goodbye line_too_long"]
  })
}

test "a silent tool is disconnected, but not while it has time to answer" with scenarios {
  with_server(["--answer-timeout", "5m"], () => {
    _ = send("silent", batch([easy]))
    _ = send("thinking", batch([contested]))
    _ = send("stalled", batch([contested]) + `{"type":`)
    wait(4m)
    expect last_words("silent", "") == ["goodbye idle"]
    expect last_words("stalled", "") == ["result 0 ambiguous input_ended", "goodbye idle"]
    expect briefly(send("thinking", choose(0, 0))) == ["result 0 matched chosen 12 Maple Avenue"]
  })
}

test "a shutdown doesn't wait for an idle tool" with scenarios {
  with_server(() => {
    expect send("a", batch([])) == ""
    since = checkpoint()
    send_sigterm()
    expect since.exit_codes() == [0]
    expect checkpoint().at - since.at < 1000
    expect send("a", "") == `{"type":"goodbye","reason":"shutdown"}` + "\n"
  })
}

test "a shutdown leaves open questions ambiguous" with scenarios {
  with_server(() => {
    expect briefly(send("a", batch([contested]))) == ["question 0"]
    since = checkpoint()
    send_sigterm()
    expect since.exit_codes() == [0]
    expect last_words("a", "") == ["result 0 ambiguous shutdown", "goodbye shutdown"]
  })
}

fn read_to_end(socket: net.Conn) -> List<Text> {
  var received = List<u8>()
  while socket.next() is some(bytes) { received.append(bytes) }
  briefly(received.utf8_lossy())
}

test "a tool that closes its sending side gets every result, even without a last newline"
    with scenarios {
  with_server(() => {
    socket = net.connect("127.0.0.1", 8090)
    socket.add(batch([contested, easy]).trim())
    _ = Net.shutdown(socket)
    expect read_to_end(socket) == [
      "question 0",
      "result 1 matched clear 742 Evergreen Terrace",
      "result 0 ambiguous input_ended",
    ]
  })
}

type Piece { size: u8, pause_ms: u8 }

// Every question expires or is answered, or is still open when the input ends.
test "however the input is cut up and delayed, each address gets one result" (pieces: List<Piece>)
    with scenarios {
  with_server(["--answer-timeout", "200ms"], () => {
    input = named("0", contested)
      + named("1", easy)
      + named("2", contested)
      + choose(0, 1)
      + choose(0, 0)
      + named("3", "")
      + choose(2, 0)
      + named("4", contested)
    socket = net.connect("127.0.0.1", 8090)
    var unsent = input[..]
    for piece in pieces.first_items(12) {
      sent = unsent.first_bytes(piece.size)
      socket.add(sent)
      unsent = unsent[sent.size..]
      _ = tasks.sleep(Duration.from_ms(piece.pause_ms))
    }

    socket.add(unsent)
    _ = Net.shutdown(socket)
    var received = List<u8>(), results = List<(Int, Text)>()
    while socket.next() is some(bytes) { received.append(bytes) }
    for line in received.utf8_lossy().lines() {
      message = json.parse(line)
      if message.at("type").text() == "result" {
        results.push((message.at("ticket").int(), message.at("id").text()))
      }
    }

    expect results.sorted() == List.filled_by(5, ticket => (ticket, "{ticket}"))
  })
}

test "the time that a long batch takes doesn't count against its questions" with scenarios {
  with_server(() => {
    socket = net.connect("127.0.0.1", 8090)
    socket.add(batch([contested, contested] + List.filled(1000, easy)))
    wait(1s)
    socket.add(choose(0, 0))
    wait(40s)  // The server can't finish the batch until the tool reads.
    (_, messages) = tasks.all(
      () => {
        _ = tasks.sleep(5s)
        socket.add(choose(1, 1))
        _ = Net.shutdown(socket)
      },
      () => read_to_end(socket),
    )
    expect messages.last_items(2)
      == ["result 0 matched chosen 12 Maple Avenue", "result 1 matched chosen 12 Maple Court"]
  })
}

// The server is held up partway through the batch, because the tool isn't reading.
test "a shutdown in the middle of a batch still gives each address one result" with scenarios {
  with_server(() => {
    texts = List.filled_by(1000, i => if i % 2 == 0 { easy } else { contested })
    socket = net.connect("127.0.0.1", 8090)
    socket.add(batch(texts))
    wait(1s)
    (_, messages) = tasks.all(
      () => send_sigterm(),
      () => {
        _ = tasks.sleep(500ms)
        read_to_end(socket)
      },
    )

    results = messages.filter(message => message.starts_with("result"))
    expect results.filter_map(it => it.words().get(1)?.to_int()).sorted()
      == List.filled_by(1000, i => i)
    expect results.has("result 1 ambiguous shutdown")
      and results.has("result 999 unchecked shutdown")
    expect messages.last() == "goodbye shutdown"
  })
}

// A thousand addresses, of which ticket 500 needs a question.
fn long_batch() -> Text {
  batch(List.filled_by(1000, i => if i == 500 { contested } else { "13 High St, Springfield" }))
}

// Pauses after each message, and answers each question as it's read. Returns all the messages, and
// fails if the connection is reset.
fn read_slowly(socket: net.Conn, pause: Duration) -> List<Text> {
  var messages = List<Text>(), unread = List<u8>()
  loop {
    while unread.find('\n') is some(end) {
      messages.append(briefly(unread[..end].utf8_lossy()))
      if messages.last()?.strip_prefix("question ")?.to_int() is some(ticket) {
        socket.add(choose(ticket, 0))
      }

      unread.remove_range(0, end + 1)
      _ = tasks.sleep(pause)
    }

    read = Net.read(socket, edit unread, 1024)
    if read is :closed { return messages }
    expect read is :ok(_)
  }
}

fn tickets_of_results(messages: [Text]) -> List<Int> {
  messages.filter_map(it => it.strip_prefix("result ")?.words().first()?.to_int()).sorted()
}

test "a tool that reads five lines a second and answers late gets every result" with scenarios {
  with_server(() => {
    socket = net.connect("127.0.0.1", 8090)
    socket.add(long_batch())
    messages = read_slowly(socket, 200ms)
    expect tickets_of_results(messages) == List.filled_by(1000, i => i)
    expect messages.last() == "goodbye idle"
  })
}

test "an answer that follows a bad line costs no result, nor the goodbye" with scenarios {
  with_server(() => {
    socket = net.connect("127.0.0.1", 8090)
    socket.add(long_batch() + "oops\n")
    messages = read_slowly(socket, each(1s / 150, 200ms))
    expect tickets_of_results(messages) == List.filled_by(1000, i => i)
    expect messages.last_items(2) == ["result 500 ambiguous input_ended", "goodbye bad_message"]
  })
}

type BatchSize = Int where 1 <= it <= 700
type Ending = stays_open | bad_line | long_line | half_a_line

fn Ending.input(self) -> Text {
  match self {
    :stays_open => ""
    :bad_line => "oops\n"
    :long_line => "x".repeat((1 << 20) + 1)
    :half_a_line => " "
  }
}

// The simulated network holds about 300 results, which the slowest tool takes 9 minutes to read.
test "however slowly a tool reads and answers, it gets each result and then a goodbye" (
  size: BatchSize,
  asked: List<u16>,
  ending: Ending,
  pause: u8,
  first_pause: u8,
) with scenarios {
  set_time_limit(120s)
  with_server(() => {
    socket = net.connect("127.0.0.1", 8090)
    texts =
      List.filled_by(size, i => if asked.any(at => at % size == i) { contested } else { easy })
    socket.add(batch(texts) + ending.input())
    _ = tasks.sleep(200ms * Int(first_pause))
    messages = read_slowly(socket, 7ms * Int(pause))
    expect tickets_of_results(messages) == List.filled_by(size, i => i)
    expect messages.last() is some(last) and last.starts_with("goodbye")
  })
}

test "a tool may leave its results unread for ten minutes, and then answer" with scenarios {
  size = each(1, 1000)
  ending = each(Ending.all)
  with_server(() => {
    socket = net.connect("127.0.0.1", 8090)
    socket.add(batch([contested] + List.filled(size - 1, easy)) + ending.input())
    wait(10m - 1s)
    messages = read_slowly(socket, 0s)
    expect tickets_of_results(messages) == List.filled_by(size, i => i)
    expect messages.last() is some(last) and last.starts_with("goodbye")
  })
}

test "a shutdown doesn't wait for a tool that has had its goodbye" with scenarios {
  ending = each(Ending.all)
  with_server(() => {
    socket = net.connect("127.0.0.1", 8090)
    socket.add(batch([easy]) + ending.input())
    wait(2m)
    since = checkpoint()
    send_sigterm()
    expect since.exit_codes() == [0]
    expect checkpoint().at - since.at < 1000
    expect read_to_end(socket).count(message => message.starts_with("goodbye")) == 1
  })
}

test "a tool that's still connected after its goodbye holds up no other" with scenarios {
  with_server(() => {
    replies = simulate(only: [], () => tasks.map_index(3, i => {
      _ = tasks.sleep(5s * i)
      socket = net.connect("127.0.0.1", 8090)
      socket.add(batch([contested, contested]) + "oops\n")
      read_slowly(socket, 5s).last_items(3).join(", ")
    }))

    expect replies == List.filled(
      3,
      "result 0 ambiguous input_ended, result 1 ambiguous input_ended, goodbye bad_message",
    )
  })
}

test "the server doesn't wait forever for a tool to close" with scenarios {
  with_server(() => {
    socket = net.connect("127.0.0.1", 8090)
    socket.add("oops\n")
    wait(11m)
    socket.add("\n")
    wait(1s)
    expect Net.peek(socket) is :broken
  })
}

test "the server doesn't start with no time to answer" with scenarios {
  scenarios.run(main, autostart: false, files: [("register.csv", sample_file)], () => {
    ended = run_command("--listen 127.0.0.1:8090 --register register.csv --answer-timeout 0s")
    expect ended.exit_code == 2
    expect ended.stderr.contains("--answer-timeout")
  })
}

test "the server doesn't start with a bad register" with scenarios {
  bad = "street,town,postcode,first,last,side\nElm Road,Ely,CB7,9,1,odd\n"
  scenarios.run(main, autostart: false, files: [("bad.csv", bad)], () => {
    ended = run_command("--listen 127.0.0.1:8090 --register bad.csv")
    expect ended.exit_code == 1
    expect ended.stderr.contains("line 2 of the register: first is greater than last")
  })
}

test "the server doesn't start with a file that has no streets" with scenarios {
  file = each(
    "",
    "Export failed\n",
    "street,town,postcode,first,last,side\n",
    "Elm Road,Ely,CB7,1,9,odd\n",
  )
  scenarios.run(main, autostart: false, files: [("bad.csv", file)], () => {
    ended = run_command("--listen 127.0.0.1:8090 --register bad.csv")
    expect ended.exit_code == 1
    expect ended.stderr.contains("the register has no streets")
  })
}

test "the server doesn't start with a bad alias" with scenarios {
  row = each(
    "county,Herts,,St Albans,",
    "street,---,High Street,,",
    "town,Spfld,,,IL",
    "country,USA,,,IL",
    "street,Old Road,HIGH STREET,,",
    "country,USA",
    "country,\"USA,,,",
  )
  bad = "{alias_header}{row}\n"
  files = [("register.csv", sample_file), ("bad.csv", bad.bytes)]
  scenarios.run(main, autostart: false, files: files, () => {
    ended = run_command("--listen 127.0.0.1:8090 --register register.csv --aliases bad.csv")
    expect ended.exit_code == 1
    expect ended.stderr.contains("line 2 of the aliases: ")
  })
}

test "the server starts with just the header of its aliases" with scenarios {
  with_server(["--aliases", "aliases.csv"], aliases: alias_header, () => {
    expect result_for("13 High St, Springfield, Illinois") == "unmatched|no_such_street"
  })
}

test "a match has the register's street, and the alias that found it" with scenarios {
  with_server(["--aliases", "aliases.csv"], aliases: sample_alias_file, () => {
    expect send("a", batch(["13 MARKET ST, Springfield"])).contains(
      `"address":{"number":"13","street":"High Street","town":"Springfield","region":"IL","postcode":"62704","alias":"Market Street","score":90}`
    )
  })
}

test "a chosen or ambiguous result keeps the alias that its question showed" with scenarios {
  text = "Apt 2, 12 Grnd Ave, Lincoln Park, Illinois"
  address = `{"extra":"Apt 2","number":"12","street":"Maple Avenue","town":"Springfield",`
    + `"region":"IL","postcode":"62704","alias":"Grand Avenue","score":75}`
  listed = "\"candidates\":[{address}],\"omitted\":0}\n"
  with_server(["--aliases", "aliases.csv"], aliases: sample_alias_file, () => {
    expect send("a", named("ann", text)) == `{"type":"question","ticket":0,"id":"ann",` + listed
    expect send("a", choose(0, 0))
      == `{"type":"result","ticket":0,"id":"ann","status":"matched","reason":"chosen","address":`
        + "{address}}\n"
    _ = send("a", named("bo", text))
    expect send("a", `{"type":"skip","ticket":1}` + "\n")
      == `{"type":"result","ticket":1,"id":"bo","status":"ambiguous","reason":"skipped",` + listed
  })
}

test "a double number comes back whole in a match, with its own dash" with scenarios {
  number = each("13-15", "13–15")
  with_server(() => {
    expect result_for("{number} High St, Springfield 62704")
      == "matched|clear|{number}|High Street|Springfield|IL|62704|100"
  })
}

test "a double number comes back whole in a question, and in its result" with scenarios {
  [avenue, court] = ["Avenue", "Court"].map(kind => {
    "\{\"number\":\"12-14\",\"street\":\"Maple {kind}\","
      + `"town":"Springfield","region":"IL","postcode":"62704","score":85}`
  }) else panic("there are two")

  listed = "\"candidates\":[{avenue},{court}],\"omitted\":0}\n"
  with_server(["--aliases", "aliases.csv"], aliases: sample_alias_file, () => {
    expect send("a", named("ann", "12-14 Maple, Springfield"))
      == `{"type":"question","ticket":0,"id":"ann",` + listed
    expect send("a", choose(0, 1))
      == `{"type":"result","ticket":0,"id":"ann","status":"matched","reason":"chosen","address":`
        + "{court}}\n"
    _ = send("a", named("bo", "12-14 Maple, Springfield"))
    expect send("a", `{"type":"skip","ticket":1}` + "\n")
      == `{"type":"result","ticket":1,"id":"bo","status":"ambiguous","reason":"skipped",` + listed
  })
}

type SmallTicket = Int where 0 <= it <= 3
type SmallChoice = Int where 0 <= it <= 2
type Action = send_easy | send_contested | send_junk | pick(SmallTicket, SmallChoice) | pause
type Actions = List<Action> where it.size <= 12

// An action takes at most a second and a pause takes 45, so with a timeout of a minute, a question
// expires during the second pause after it.
test "the server agrees with a plain list of questions" (actions: Actions) with scenarios {
  with_server(["--answer-timeout", "1m"], () => {
    var count = 0, pauses_seen = Map<Int, Int>()
    for action in actions {
      var expected = List<Text>()
      line = match action {
        :send_easy => {
          expected.push("result {count} matched clear 742 Evergreen Terrace")
          batch([easy])
        }
        :send_junk => {
          expected.push("result {count} unmatched no_such_street")
          batch(["1 Nowhere"])
        }
        :send_contested => {
          expected.push("question {count}")
          pauses_seen[count] = 0
          batch([contested])
        }
        :pick(ticket, choice) => {
          expected.push(match (pauses_seen.has(ticket), choice) {
            (false, _) => "refused {ticket} no_open_question"
            (true, 0) => "result {ticket} matched chosen 12 Maple Avenue"
            (true, 1) => "result {ticket} matched chosen 12 Maple Court"
            (true, _) => "refused {ticket} no_such_candidate"
          })

          if choice < 2 { pauses_seen.swap_remove(ticket) }
          choose(ticket, choice)
        }
        :pause => {
          wait(45s)
          for ticket in pauses_seen.keys().sorted() {
            pauses_seen[ticket] += 1
            if pauses_seen[ticket] == 2 { expected.push("result {ticket} ambiguous timed_out") }
          }

          pauses_seen.retain((_, pauses) => pauses < 2)
          "\n"  // A blank line keeps the connection from going idle.
        }
      }

      if action is :send_easy | :send_junk | :send_contested { count += 1 }
      expect briefly(send("a", line)) == expected
    }

    left = pauses_seen.keys().sorted().map(ticket => "result {ticket} ambiguous input_ended")
    expect last_words("a", "bye\n") == left + ["goodbye bad_message"]
  })
}
