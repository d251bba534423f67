// These tests run the real main on a simulated network and clock.
import server/scenarios { checkpoint, send_sigterm, write_bytes }

fn with_server(scenario: fn()) {
  scenarios.run(main, settings: ["--listen", "127.0.0.1:8090"], scenario)
}

// Sends text on the named connection, which stays open, and returns what arrives within a second.
fn send(connection: Str, text: Str) -> Text {
  write_bytes(connection, text, 1s).bytes().utf8_lossy()
}

test "an empty bay has the arch at home and every brush retracted" with scenarios {
  with_server(() => {
    reply = send("panel", "poll\r\n")
    expect reply.starts_with("state empty\narch -3500\nbrush left 0 0\n")
    expect reply.ends_with("brush top 5 0\nok\n")
    expect reply.count("brush ") == 24
  })
}

test "a line that isn't a command closes the connection" with scenarios {
  with_server(() => {
    reply = write_bytes("panel", "{each("wax", "", "poll now")}\npoll\n", 1s)
    expect reply.bytes() == "error bad_command\n"
    expect reply.is_closed()
  })
}

test "an endless line closes the connection" with scenarios {
  with_server(() => {
    reply = write_bytes("panel", "x".repeat(2000), 1s)
    expect reply.bytes() == "error too_long\n"
    expect reply.is_closed()
  })
}

test "a shutdown doesn't wait for an idle client" with scenarios {
  with_server(() => {
    expect send("panel", "poll\n").ends_with("ok\n")
    since = checkpoint()
    send_sigterm()
    expect since.exit_codes() == [0]
    elapsed_ms = checkpoint().at - since.at
    expect elapsed_ms < 1000
  })
}
