// A connection: lines that are refused, then blank lines, and then the time limits.
import server/scenarios { checkpoint, close, wait, write_bytes }
import ./fleet
import ./main { with_server }
import ./session { describe_one_mirror_van, poll_now, send, sound_counts, start_wash, stays_quiet }

test "a line that isn't a command closes the connection" with scenarios {
  with_server(() => {
    reply = write_bytes(
      "panel",
      "{each("wax", "poll now", "map under", "move 1", "move 0 1000001")}\npoll\n",
      1s,
    )
    expect reply.bytes() == "error bad_command\n"
    expect reply.is_closed()
  })
}

test "a fault or a repair that isn't well formed is a bad command" with scenarios {
  line = each(
    "fault top 6 jam",
    "fault left 9 jam",
    "fault right -1 clog",
    "fault left 02 jam",
    "fault front 0 jam",
    "fault left 2",
    "fault left 2 leak",
    "fault left 2 jam at",
    "fault left 2 jam by 5",
    "fault left 2 jam at 5 5",
    "fault left 2 jam at 1000001",
    "fault left 2 jam at -1000001",
    "repair left",
    "repair top 6",
    "repair left 2 jam",
  )
  with_server(() => {
    reply = write_bytes("panel", "{line}\npoll\n", 1s)
    expect reply.bytes() == "error bad_command\n" and reply.is_closed()
    expect poll_now().faults == []
  })
}

test "an endless line closes the connection" with scenarios {
  with_server(() => {
    reply = write_bytes("panel", "x".repeat(2000), 1s)
    expect reply.bytes() == "error too_long\n"
    expect reply.is_closed()
  })
}

test "a description that is bad, cut off or endless admits nothing" with scenarios {
  with_server(() => {
    expect send("a", "vehicle van\n{fleet.two_mirror_van}\nfitting hoze 0..1 0..1 0..1\nend\n")
      == "error bad_vehicle line 7: a fitting is a mirror, a beacon or a hose\n"

    expect send("b", "vehicle van\n{fleet.two_mirror_van}\n") == ""
    close("b")
    expect send("c", "vehicle van\n{"section 1 1:1\n".repeat(351)}") == "error too_long\n"
    expect send("a", "poll\n").starts_with("state empty\n")
  })
}

test "a blank line between requests gets no reply" with scenarios {
  with_server(() => {
    poll = send("b", "poll\n")
    expect send("a", "poll\n\n  \t\r\nleave\n") == "{poll}error no_vehicle\n"
    expect send("a", "wax\n") == "error bad_command\n"
  })
}

test "a blank line in a description is passed over, but has a line number" with scenarios {
  spaced = describe_one_mirror_van
    .replace("van-7\n", "van-7\n\n")
    .replace("fitting mirror", "\nfitting mirror")
    .replace("end", "\nend")
  with_server(() => {
    expect send("a", spaced.replace("mirror", "hoze"))
      == "error bad_vehicle line 6: a fitting is a mirror, a beacon or a hose\n"
    expect send("a", "vehicle a\n\n\nend\n")
      == "error bad_vehicle line 4: the vehicle has no body\n"

    expect send("a", "{spaced}wash\n") == "ok\nok\n"
    wait(81s)
    poll = poll_now()
    expect poll.state == "done" and poll.cells == sound_counts
  })
}

test "blank lines count toward a description's 350" with scenarios {
  (blanks, expected) = each((346, "ok\n"), (347, "error too_long\n"))
  with_server(() => {
    expect send("a", describe_one_mirror_van.replace("end", "{"\n".repeat(blanks)}end")) == expected
  })
}

test "a blank line may have 1024 bytes, like any other" with scenarios {
  (before, after) = each(("", "repair top 0\n"), ("vehicle a\n", "section 1 1:1\nend\n"))
  (size, expected) = each((1024, "ok\n"), (1025, "error too_long\n"))
  with_server(() => {
    expect send("a", "{before}{" ".repeat(size)}\r\n{after}") == expected
  })
}

test "a line with any other white space isn't blank" with scenarios {
  line = each("\r\r", " \r ", "\u{b}", "\u{c}", "\u{a0}", "\u{feff}", "\u{0}")
  with_server(() => {
    expect send("a", "vehicle a\nsection 1 1:1\n{line}\nend\n")
      == "error bad_vehicle line 3: expected section, fitting or end\n"

    reply = write_bytes("a", "{line}\npoll\n", 1s)
    expect reply.bytes() == "error bad_command\n" and reply.is_closed()
  })
}

// Checks that the connection is told and closed within a second of `due`, in milliseconds.
fn expect_timeout(connection: Str, due: Int) {
  expect stays_quiet(connection, "", Duration.from_ms(due - 1000 - checkpoint().at))
  reply = write_bytes(connection, "", 2s)
  expect reply.bytes() == "error timeout\n" and reply.is_closed()
}

test "a panel may wait silently for ten minutes, and is then told why it's cut off" with scenarios {
  with_server(() => {
    _ = start_wash(describe_one_mirror_van)
    expect stays_quiet("a", "", 590s)
    poll = poll_now()
    expect poll.state == "done" and poll.cells == sound_counts

    expect_timeout("a", checkpoint().at + 600_000)
    expect send("b", "poll\n").starts_with("state done\nvehicle van-7 0 0\n")
  })
}

test "the ten minutes start again from a blank line" with scenarios {
  with_server(() => {
    for _ in 0..2 { expect stays_quiet("a", "\n", 9m) }
    expect poll_now().state == "empty"
  })
}

test "a description has a minute to arrive, even if its lines keep coming" with scenarios {
  more_sections = each(0, 2)
  with_server(() => {
    due = checkpoint().at + 60_000
    expect stays_quiet("a", "vehicle van-7\nsection 1000 300:0 1100:1800\n", 20s)
    for _ in 0..more_sections { expect stays_quiet("a", "section 1000 2000:1900\n", 19s) }

    expect_timeout("a", due)
    expect send("b", "poll\n").starts_with("state empty\n")
  })
}

// What a panel may send, and what an empty bay answers.
table Message | sent: Str             | reply: Str {
  leave       | "leave\n"             | "error no_vehicle\n"
  repair      | " repair top 0\r\n"   | "ok\n"
  vehicle     | "vehicle a\nend\n"    | "error bad_vehicle line 2: the vehicle has no body\n"
  spaced      | "vehicle a\n \nend\n" | "error bad_vehicle line 3: the vehicle has no body\n"
  empty       | "\n"                  | ""
  blank       | " \t\r\n"             | ""
}

// These count steps of 7 seconds, so that nothing arrives just as a limit runs out.
type ShortPause = Int where 1 <= it <= 9
type LongPause = Int where 80 <= it <= 87

type MessageCount = Int where 0 <= it <= 2
type ByteCount = Int where 1 <= it <= 12

// After a pause, a packet finishes some messages, and may have a part of the next.
data Packet { pause: ShortPause, silence: LongPause?, finishes: MessageCount, part: ByteCount? }

test "however requests are split and paced, a panel is cut off just when it's late, and is told" (
  messages: [Message; 17],
  packets: [Packet; 8],
) with scenarios {
  speed = each(1, 1000)
  with_server(speed: speed, () => {
    var clock = checkpoint().at, due = clock + 600_000, next = 0, begun = 0
    for packet in packets {
      clock += 7000 * if begun == 0 { packet.silence else packet.pause } else { packet.pause }
      if clock > due { break }
      expect stays_quiet("a", "", Duration.from_ms(clock - checkpoint().at))

      var text = "", replies = ""
      for _ in 0..packet.finishes {
        text.add(messages[next].sent[begun..])
        replies.add(messages[next].reply)
        (next, begun, due) = (next + 1, 0, clock + 600_000)
      }

      if packet.part is some(size) {
        end = min(begun + size, messages[next].sent.size - 1)
        if begun == 0 and end > 0 { due = clock + 60_000 }
        text.add(messages[next].sent[begun..end])
        begun = end
      }

      expect send("a", text) == replies
    }

    expect_timeout("a", due)
  })
}
