// These tests run the real main on a simulated network and clock.
import json
import server/scenarios { checkpoint, run_command, send_sigterm, write_bytes }

const sample_register: [u8] = embed "../sample/register.csv"

fn with_server(scenario: fn()) {
  scenarios.run(
    main,
    settings: ["--listen", "127.0.0.1:8090", "--register", "register.csv"],
    files: [("register.csv", sample_register)],
    scenario,
  )
}

// Sends text on the named connection, which stays open, and returns what arrives within a second.
fn send(connection: Str, text: Str) -> Text {
  write_bytes(connection, text, 1s).bytes().utf8_lossy()
}

// A batch in which each address is its own id.
fn batch(texts: [Str]) -> Text {
  addresses = texts.map(text => "\{\"id\":{json.quote(text)},\"text\":{json.quote(text)}}")
  `{"type":"batch","addresses":[` + addresses.join(",") + "]}\n"
}

test "each address in a batch gets a result" with scenarios {
  with_server(() => {
    expect send("a", batch(["742 Evergreen Terrace", "743 Evergreen Terrace"])).lines() == [
      `{"type":"result","id":"742 Evergreen Terrace","status":"matched","address":{"number":"742","street":"Evergreen Terrace","town":"Springfield","region":"IL","postcode":"62704","score":90}}`,
      `{"type":"result","id":"743 Evergreen Terrace","status":"unmatched","reason":"no_such_number"}`,
    ]
  })
}

test "a result keeps the flat and the house number as they were written" with scenarios {
  with_server(() => {
    expect send("a", batch(["Flat 2, 7b CAFE ROW st albans"])).contains(
      `"address":{"extra":"Flat 2","number":"7b","street":"Café Row","town":"St Albans","postcode":"AL1 3LD","score":95}`
    )
  })
}

test "a bad line closes the connection" with scenarios {
  with_server(() => {
    reply = write_bytes("a", "hello\n" + batch(["742 Evergreen Terrace"]), 1s)
    expect reply.bytes().starts_with(`{"type":"goodbye","reason":"bad_message"`)
    expect reply.bytes().utf8_lossy().lines().size == 1 and reply.is_closed()
  })
}

test "a shutdown doesn't wait for an idle tool" with scenarios {
  with_server(() => {
    expect send("a", batch([])) == ""
    since = checkpoint()
    send_sigterm()
    expect since.exit_codes() == [0]
    expect checkpoint().at - since.at < 1000
    expect send("a", "") == `{"type":"goodbye","reason":"shutdown"}` + "\n"
  })
}

test "the server doesn't start with a bad register" with scenarios {
  bad = "street,town,postcode,first,last,side\nElm Road,Ely,CB7,9,1,odd\n"
  scenarios.run(main, autostart: false, files: [("bad.csv", bad)], () => {
    ended = run_command("--listen 127.0.0.1:8090 --register bad.csv")
    expect ended.exit_code == 1
    expect ended.stderr.contains("line 2 of the register: first is greater than last")
  })
}
