// A scene runs the real main on a simulated network, disk and clock, and begins with an empty cave.
// scenes/ has a file of them for each subject. This one has the helpers that they share, and the
// random dialogues, which mix the subjects.
import server/scenarios { power_loss, send_sigterm, start, wait, write_bytes }
import ./game { Game }

with scenarios

pub const greeting = "OK Cave layer recording. HELP lists the commands.\n"
pub const batch_began = "OK Each sheet is now saved whole or skipped."

pub fn with_server(scenario: fn()) {
  scenarios.run(main, settings: ["--listen", "127.0.0.1:8090"], scenario)
}

// Sends lines on the named connection, which stays open, and returns the replies without the
// greeting.
pub fn send(connection: Str, lines: Str) -> Text {
  write_bytes(connection, "{lines}\n", 10s).bytes().utf8_lossy().trim_prefix(greeting).trim_end()
}

// Sends lines, and returns the last line of the replies.
pub fn last_line(connection: Str, lines: Str) -> Text {
  replies = send(connection, lines)
  replies.lines().last() else ""
}

// Sends a sheet and SUBMIT, which has to be accepted. Returns the numbers in the receipt.
pub fn filed(connection: Str, sheet: Str) -> Text {
  _ = send(connection, sheet)
  receipt = send(connection, "SUBMIT")
  expect receipt.ends_with("\nOK Accepted.")
  receipt.words().filter(word => word.starts_with("#")).join(" ")
}

// Sends lines that end in a conflict, and returns the labels that it shows.
pub fn shown(connection: Str, lines: Str) -> Text {
  reply = send(connection, lines).lines().map(line => Text(line))
  expect reply[reply.size - 1].starts_with("CONFLICT")
  reply
    .filter(line => line.starts_with("  +") or line.starts_with("  #"))
    .map(line => line.trim().cut(' ').0)
    .join(" ")
}

// Plays a transcript, in which a line that begins with "> " is sent and the rest are expected.
pub fn play(connection: Str, transcript: Str) {
  var heard = List<Text>()
  for line in transcript.lines() {
    command = line.strip_prefix("> ") else continue
    heard.push("{line}\n{send(connection, command)}")
  }

  expect heard.join("\n") == transcript
}

// The first line of each explanation in a reply.
pub fn topics(reply: Str) -> List<Text> {
  reply.lines().filter_map(line => Text(try line.trim().strip_suffix(" years old, because:")))
}

// Stops the server cleanly, and starts it again on the same disk.
pub fn restart() {
  send_sigterm()
  wait(10s)
  start([])
}

// A/3 can't lie above A/1, for two reasons.
pub fn meet_two_loops() {
  expect filed("ann", "SHEET A/1\nABOVE A/2\nCUTS A/3") == "#1 #2"
  expect filed("ann", "SHEET A/2\nABOVE A/3") == "#3"
  expect last_line("bo", "SHEET A/3\nABOVE A/1\nABOVE A/4\nSUBMIT").starts_with("CONFLICT")
}

test "random dialogues agree with a plain model, across a power failure" (seed: u64) {
  set_time_limit(120s)
  with_server(() => {
    var played = Game(seed)
    played.play(40, (who, line) => send("before-{who}", line))
    power_loss()
    start([])
    played.disconnect()
    played.play(20, (who, line) => send("after-{who}", line))
  })
}
