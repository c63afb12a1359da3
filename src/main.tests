// These tests run the real main on a simulated network, disk and clock.
import server/scenarios { power_loss, start, write_bytes }

with scenarios

const greeting = "OK Cave layer recording. HELP lists the commands.\n"

fn with_server(scenario: fn()) {
  scenarios.run(main, settings: ["--listen", "127.0.0.1:8090"], scenario)
}

// Sends lines on the named connection, which stays open, and returns the replies without the
// greeting.
fn send(connection: Str, lines: Str) -> Text {
  write_bytes(connection, "{lines}\n", 10s).bytes().utf8_lossy().trim_prefix(greeting).trim_end()
}

// Submits a sheet, and returns the last line of the reply.
fn submit(connection: Str, lines: [Str]) -> Text {
  replies = send(connection, "{lines.join("\n")}\nSUBMIT")
  replies.lines().last() else ""
}

// Plays a transcript, in which a line that begins with "> " is sent and the rest are expected.
fn play(connection: Str, transcript: Str) {
  var heard = List<Text>()
  for line in transcript.lines() {
    command = line.strip_prefix("> ") else continue
    heard.push("{line}\n{send(connection, command)}")
  }

  expect heard.join("\n") == transcript
}

test "a sheet is written, corrected and accepted" {
  with_server(
    () => play(
      "ann",
      """
        > sheet a/1 Brown   sand
          +1 A/1 is described as: Brown sand
        OK The sheet for A/1 is open.
        > ABOVE A/22
        OK +2 A/1 lies above A/22
        > DROP +2
        OK Dropped +2 A/1 lies above A/22
        > DROP +2
        ERR The sheet has no line +2.
        > CUTS A/2
        OK +3 A/1 cuts A/2
        > CUTS A/2
        OK +3 A/1 cuts A/2
        > MATCHES A/3
        ERR A deposit can only match one in another trench.
        > REVIEW
          +1 A/1 is described as: Brown sand
          +3 A/1 cuts A/2
        OK SUBMIT or CANCEL this.
        > SHOW A/1
        ERR No record mentions A/1.
        > SUBMIT
          #1 A/1 is described as: Brown sand
          #2 A/1 cuts A/2
        OK Accepted.
        > SUBMIT
        ERR No sheet is open. Begin one with SHEET.
        > QUIT
        BYE Goodbye.
        """,
    )
  )
}

test "an accepted sheet survives a power failure, and sending it again adds nothing" {
  with_server(() => {
    expect submit("ann", ["SHEET A/1", "ABOVE A/2"]) == "OK Accepted."
    power_loss()
    start([])
    expect send("bo", "SHEET A/1\n\nABOVE A/2\r\nSUBMIT")
      .ends_with("  Already recorded: #1 A/1 lies above A/2\nOK Nothing changed.")
  })
}

test "lines meant for a second sheet never land on one that was left open" {
  with_server(() => {
    replies = send("ann", "SHEET A/1\nABOVE A/2\nSHEET A/5\nABOVE A/6\nSUBMIT")
    expect replies.count("ERR SUBMIT or CANCEL the open sheet first.") == 2
    expect replies.ends_with("first.\n  #1 A/1 lies above A/2\nOK Accepted.")
  })
}

test "a sheet that makes a deposit older than itself isn't accepted" {
  with_server(() => {
    expect submit("ann", ["SHEET A/1", "ABOVE A/2"]) == "OK Accepted."
    expect submit("ann", ["SHEET A/2", "ABOVE A/1"]).starts_with("ERR")
  })
}

test "a stranger's first line has to be a command, but an excavator's slip is forgiven" {
  with_server(() => {
    reply = write_bytes("stranger", "EHLO cave\nSHOW A/1\n", 1s)
    expect reply.bytes() == "{greeting}ERR That isn't a command. HELP lists them.\n"
    expect reply.is_closed()

    expect send("ann", "SHOW A/1") == "ERR No record mentions A/1."
    expect send("ann", "SHWO A/1") == "ERR That isn't a command. HELP lists them."
    expect send("ann", "x".repeat(2_000)) == "ERR That line is too long."
    expect send("ann", "SHOW") == "ERR Write it as: SHOW deposit"
  })
}
