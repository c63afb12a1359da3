// These tests run the real main on a simulated network, disk and clock.
import tasks
import server/scenarios { power_loss, start, write_bytes }

with scenarios

const greeting = "OK Cave layer recording. HELP lists the commands.\n"

fn with_server(scenario: fn()) {
  scenarios.run(main, settings: ["--listen", "127.0.0.1:8090"], scenario)
}

// Sends lines on the named connection, which stays open, and returns the replies without the
// greeting.
fn send(connection: Str, lines: Str) -> Text {
  write_bytes(connection, "{lines}\n", 10s).bytes().utf8_lossy().trim_prefix(greeting).trim_end()
}

// Submits a sheet, and returns the last line of the reply.
fn submit(connection: Str, lines: [Str]) -> Text {
  replies = send(connection, "{lines.join("\n")}\nSUBMIT")
  replies.lines().last() else ""
}

// Plays a transcript, in which a line that begins with "> " is sent and the rest are expected.
fn play(connection: Str, transcript: Str) {
  var heard = List<Text>()
  for line in transcript.lines() {
    command = line.strip_prefix("> ") else continue
    heard.push("{line}\n{send(connection, command)}")
  }

  expect heard.join("\n") == transcript
}

test "a sheet is written, corrected and accepted" {
  with_server(
    () => play(
      "ann",
      """
        > sheet a/1 Brown   sand
          +1 A/1 is described as: Brown sand
        OK The sheet for A/1 is open.
        > ABOVE A/22
        OK +2 A/1 lies above A/22
        > DROP +2
        OK Dropped +2 A/1 lies above A/22
        > DROP +2
        ERR The sheet has no line +2.
        > CUTS A/2
        OK +3 A/1 cuts A/2
        > CUTS A/2
        OK +3 A/1 cuts A/2
        > MATCHES A/3
        ERR A deposit can only match one in another trench.
        > REVIEW
          +1 A/1 is described as: Brown sand
          +3 A/1 cuts A/2
        OK SUBMIT or CANCEL this.
        > SHOW A/1
        ERR No record mentions A/1.
        > SUBMIT
          #1 A/1 is described as: Brown sand
          #2 A/1 cuts A/2
        OK Accepted.
        > SUBMIT
        ERR No sheet is open. Begin one with SHEET.
        > QUIT
        BYE Goodbye.
        """,
    )
  )
}

test "an accepted sheet survives a power failure, and sending it again adds nothing" {
  with_server(() => {
    expect submit("ann", ["SHEET A/1", "ABOVE A/2"]) == "OK Accepted."
    power_loss()
    start([])
    expect send("bo", "SHEET A/1\n\nABOVE A/2\r\nSUBMIT")
      .ends_with("  Already recorded: #1 A/1 lies above A/2\nOK Nothing changed.")
  })
}

test "lines meant for a second sheet never land on one that was left open" {
  with_server(() => {
    replies = send("ann", "SHEET A/1\nABOVE A/2\nSHEET A/5\nABOVE A/6\nSUBMIT")
    expect replies.count("ERR SUBMIT or CANCEL the open sheet first.") == 2
    expect replies.ends_with("first.\n  #1 A/1 lies above A/2\nOK Accepted.")
  })
}

// A/3 can't lie above A/1, for two reasons.
fn meet_two_loops() {
  expect submit("ann", ["SHEET A/1", "ABOVE A/2", "CUTS A/3"]) == "OK Accepted."
  expect submit("ann", ["SHEET A/2", "ABOVE A/3"]) == "OK Accepted."
  expect submit("bo", ["SHEET A/3", "ABOVE A/1", "ABOVE A/4"]).starts_with("CONFLICT")
}

test "resolution mode shows one loop after another, shortest first" {
  with_server(() => {
    meet_two_loops()
    play(
      "bo",
      """
        > REVIEW
          +1 A/3 lies above A/1
          #2 A/1 cuts A/3
        CONFLICT A/3 would be older than itself. DROP one of these, or CANCEL.
        > ABOVE A/9
        ERR Resolve the conflict first, with DROP or CANCEL. REVIEW shows it again.
        > DROP #3
        ERR #3 isn't part of this conflict.
        > DROP #2
          To be withdrawn once this is resolved: #2 A/1 cuts A/3
          +1 A/3 lies above A/1
          #1 A/1 lies above A/2
          #3 A/2 lies above A/3
        CONFLICT A/3 would be older than itself. DROP one of these, or CANCEL.
        > DROP #3
          #4 A/3 lies above A/1
          #5 A/3 lies above A/4
          Withdrawn: #2 A/1 cuts A/3
          Withdrawn: #3 A/2 lies above A/3
        OK Accepted.
        """,
    )
    expect send("ann", "SHOW A/1").contains("Withdrawn: #2 A/1 cuts A/3")
  })
}

test "dropping the sheet's own line keeps the rest of the sheet" {
  with_server(() => {
    meet_two_loops()
    expect send("bo", "DROP +1") == "  #4 A/3 lies above A/4\nOK Accepted."
  })
}

test "a resolution that's canceled withdraws nothing" {
  with_server(() => {
    meet_two_loops()
    before = send("ann", "SHOW A/1")
    expect send("bo", "DROP #2").contains("CONFLICT")
    expect send("ann", "SHOW A/1") == before
    expect send("bo", "CANCEL") == "OK Canceled."
    expect submit("bo", ["SHEET A/3", "ABOVE A/4"]) == "OK Accepted."
    expect send("ann", "SHOW A/1") == before
  })
}

test "when three excavators close a loop at once, exactly one is turned back" {
  with_server(() => {
    verdicts = simulate(only: [], () => tasks.map_index(3, i => {
      submit("digger-{i}", ["SHEET A/{i}", "ABOVE A/{(i + 1) % 3}"])
    }))

    expect verdicts.count(verdict => verdict == "OK Accepted.") == 2
    expect verdicts.count(verdict => verdict.starts_with("CONFLICT")) == 1
  })
}

test "the sequence lists deposits oldest first, and matched ones under one number" {
  with_server(() => {
    expect send("ann", "SEQUENCE") == "OK Nothing is recorded yet."
    expect submit("ann", ["SHEET A/1 Pit", "CUTS A/2"]) == "OK Accepted."
    expect submit("bo", ["SHEET B/1", "MATCHES A/2", "ABOVE B/2"]) == "OK Accepted."
    play(
      "ann",
      """
        > SEQUENCE
          1. B/2 (no sheet yet)
          2. A/2 (no sheet yet)
          2. B/1
              #3 B/1 matches A/2
              #4 B/1 lies above B/2
          3. A/1
              #1 A/1 is described as: Pit
              #2 A/1 cuts A/2
        OK 3 deposits, oldest first.
        > SHOW A/2
          On another sheet: #2 A/1 cuts A/2
          On another sheet: #3 B/1 matches A/2
          The same deposit as B/1
        OK A/2 (no sheet yet)
        """,
    )
  })
}

test "separating two deposits leaves each with its own observations and no more" {
  with_server(() => {
    expect submit("ann", ["SHEET A/1", "ABOVE A/2"]) == "OK Accepted."
    expect submit("bo", ["SHEET B/1", "ABOVE B/2"]) == "OK Accepted."
    before = send("ann", "SEQUENCE")
    expect submit("ann", ["SHEET A/2", "MATCHES B/1"]) == "OK Accepted."
    expect submit("bo", ["SHEET B/1", "MATCHES A/2"]) == "OK Accepted."
    expect submit("bo", ["SHEET B/2", "ABOVE A/1"]).starts_with("CONFLICT")
    play(
      "ann",
      """
        > SEPARATE B/1 A/2
          Withdrawn: #3 A/2 matches B/1
          Withdrawn: #4 B/1 matches A/2
        OK Accepted.
        > SEPARATE B/1 A/2
        ERR B/1 and A/2 aren't matched.
        > SEPARATE B/1 b/1
        ERR Name two different deposits.
        """,
    )
    expect send("ann", "SEQUENCE") == before

    // Bo's loop depended on the match.
    expect send("bo", "SUBMIT") == "  #5 B/2 lies above A/1\nOK Accepted."
  })
}

test "deposits that other matches still join aren't separated until one of those is dropped" {
  with_server(() => {
    expect submit("ann", ["SHEET A/1", "MATCHES B/1", "MATCHES C/1"]) == "OK Accepted."
    expect submit("ann", ["SHEET B/1", "MATCHES C/1"]) == "OK Accepted."
    play(
      "ann",
      """
        > SEPARATE A/1 B/1
          #2 A/1 matches C/1
          #3 B/1 matches C/1
        CONFLICT Other matches would still join A/1 and B/1. DROP one of these, or CANCEL.
        > DROP #3
          Withdrawn: #1 A/1 matches B/1
          Withdrawn: #3 B/1 matches C/1
        OK Accepted.
        > SHOW A/1
          #2 A/1 matches C/1
          The same deposit as C/1
          Withdrawn: #1 A/1 matches B/1
        OK A/1
        """,
    )
  })
}

test "a withdrawn record stops counting, and stays on file" {
  with_server(() => {
    expect submit("ann", ["SHEET A/1", "ABOVE A/22"]) == "OK Accepted."
    play(
      "ann",
      """
        > WITHDRAW #1
          Withdrawn: #1 A/1 lies above A/22
        OK Accepted.
        > WITHDRAW #1
        OK Nothing changed.
        > WITHDRAW #2
        ERR There's no record #2.
        > WITHDRAW +1
        ERR Write it as: WITHDRAW #number
        > SEQUENCE
        OK Nothing is recorded yet.
        > SHOW A/1
          Withdrawn: #1 A/1 lies above A/22
        OK A/1 is no longer in the sequence.
        """,
    )
  })
}

test "a stranger's first line has to be a command, but an excavator's slip is forgiven" {
  with_server(() => {
    reply = write_bytes("stranger", "EHLO cave\nSHOW A/1\n", 1s)
    expect reply.bytes() == "{greeting}ERR That isn't a command. HELP lists them.\n"
    expect reply.is_closed()

    expect send("ann", "SHOW A/1") == "ERR No record mentions A/1."
    expect send("ann", "SHWO A/1") == "ERR That isn't a command. HELP lists them."
    expect send("ann", "x".repeat(2_000)) == "ERR That line is too long."
    expect send("ann", "SHOW") == "ERR Write it as: SHOW deposit"
  })
}
