// The server as a whole: its options, its shutdown and its limit on panels. Every test that calls
// `with_server`, here or in another file, runs the real main on a simulated network and clock.
import server/scenarios { checkpoint, send_sigterm, wait, write_bytes }
import ./session { describe_two_mirror_van, send, start_wash, stays_quiet }

// With no speed, the server isn't given that option, and so runs at its default.
pub fn with_server(speed: Speed? = none, scenario: fn()) {
  var settings: List<Text> = ["--listen", "127.0.0.1:8090"]
  if speed is some(times) { settings.append(["--speed", "{times}"]) }
  scenarios.run(main, settings: settings, scenario)
}

test "--speed shortens a wash" with scenarios {
  with_server(speed: 10, () => {
    _ = start_wash(describe_two_mirror_van)
    wait(7500ms)
    expect send("a", "poll\n").starts_with("state washing\n")
    wait(1s)
    expect send("a", "poll\n").starts_with("state done\n")
  })
}

test "a shutdown doesn't wait for an idle client" with scenarios {
  with_server(() => {
    expect send("panel", "poll\n").ends_with("ok\n")
    since = checkpoint()
    send_sigterm()
    expect since.exit_codes() == [0]
    elapsed_ms = checkpoint().at - since.at
    expect elapsed_ms < 1000
  })
}

test "a shutdown isn't called a timeout" with scenarios {
  unfinished = each("", "pol", "vehicle van-7\n")
  with_server(() => {
    expect send("a", "leave\n{unfinished}") == "error no_vehicle\n"
    wait(30s)
    send_sigterm()
    reply = write_bytes("a", "", 1s)
    expect reply.bytes().is_empty() and reply.is_closed()
  })
}

// The real main works out how many panels fit, and that's too many to fill here.
fn serve_two_panels() -> u8 {
  pace = Pace { start: Clock.monotonic(), speed: 1 }
  with Bay = shared_state.new(Gantry()) {
    _ = listener.serve(
      "127.0.0.1",
      8090,
      listener.Options { ..talk.options, max_connections: 2 },
      _ => {},
      connection => talk.handle_connection(edit connection, pace),
      talk.send_goodbye,
    )
  }

  0
}

test "a full server turns a newcomer away, and takes no quiet panel's place" with scenarios {
  scenarios.run(serve_two_panels, () => {
    expect send("a", "leave\n") == "error no_vehicle\n"
    expect stays_quiet("b", "", 30s)
    expect send("c", "leave\n") == "error server_full\n"
    for name in ["a", "b"] { expect send(name, "leave\n") == "error no_vehicle\n" }
  })
}
