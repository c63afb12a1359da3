// A scene runs the real main on a simulated network, disk and clock, and begins with an empty cave.
// scenes/ has a file of them for each subject. This one has the helpers that they share, and the
// random dialogues, which mix the subjects.
import server/scenarios { power_loss, send_sigterm, start, wait, write_bytes }
import ./game { Game }

with scenarios

pub const greeting = "OK Cave layer recording. HELP lists the commands.\n"
pub const batch_began = "OK Each sheet is now saved whole or skipped."

pub fn with_server(scenario: fn()) {
  scenarios.run(main, settings: ["--listen", "127.0.0.1:8090"], scenario)
}

// Sends lines on the named connection, which stays open, and returns the replies without the
// greeting.
pub fn send(connection: Str, lines: Str) -> Text {
  write_bytes(connection, "{lines}\n", 10s).bytes().utf8_lossy().trim_prefix(greeting).trim_end()
}

// Sends lines, and returns the last line of the replies.
pub fn last_line(connection: Str, lines: Str) -> Text {
  replies = send(connection, lines)
  replies.lines().last() else ""
}

// Sends a sheet and SUBMIT, which has to be accepted. Returns the numbers in the receipt.
pub fn filed(connection: Str, sheet: Str) -> Text {
  _ = send(connection, sheet)
  receipt = send(connection, "SUBMIT")
  expect receipt.ends_with("\nOK Accepted.")
  receipt.words().filter(word => word.starts_with("#")).join(" ")
}

// Sends lines that end in a conflict, and returns the labels that it shows.
pub fn shown(connection: Str, lines: Str) -> Text {
  reply = send(connection, lines).lines().map(line => Text(line))
  expect reply[reply.size - 1].starts_with("CONFLICT")
  reply
    .filter(line => line.starts_with("  +") or line.starts_with("  #"))
    .map(line => line.trim().cut(' ').0)
    .join(" ")
}

// Plays a transcript, in which a line that begins with "> " is sent and the rest are expected.
pub fn play(connection: Str, transcript: Str) {
  var heard = List<Text>()
  for line in transcript.lines() {
    command = line.strip_prefix("> ") else continue
    heard.push("{line}\n{send(connection, command)}")
  }

  expect heard.join("\n") == transcript
}

// The first line of each explanation in a reply.
pub fn topics(reply: Str) -> List<Text> {
  reply.lines().filter_map(line => Text(try line.trim().strip_suffix(" years old, because:")))
}

// Stops the server cleanly, and starts it again on the same disk.
pub fn restart() {
  send_sigterm()
  wait(10s)
  start([])
}

// A/3 can't lie above A/1, for two reasons.
pub fn meet_two_loops() {
  expect filed("ann", "SHEET A/1\nABOVE A/2\nCUTS A/3") == "#1 #2"
  expect filed("ann", "SHEET A/2\nABOVE A/3") == "#3"
  expect last_line("bo", "SHEET A/3\nABOVE A/1\nABOVE A/4\nSUBMIT").starts_with("CONFLICT")
}

test "random dialogues agree with a plain model, across a power failure" (seed: u64) {
  set_time_limit(120s)
  with_server(() => {
    var played = Game(seed)
    played.play(40, (who, line) => send("before-{who}", line))
    power_loss()
    start([])
    played.disconnect()
    played.play(20, (who, line) => send("after-{who}", line))
  })
}

// The owner's cases of observations that were being lost. They run in order on one server.
test "good observations aren't lost in conflicts or in files" {
  with_server(keep_good_observations)
}

fn keep_good_observations() {
  keep_a_needless_drop()
  withdraw_drops_that_are_needed()
  keep_a_sample()
  keep_a_match()
  review_a_stale_conflict()
  skip_sheets_with_refused_lines()
  carry_on_after_a_conflict()
  type_without_batch()
}

fn keep_a_needless_drop() {
  expect filed("ann", "SHEET A/1\nABOVE A/2\nABOVE A/3") == "#1 #2"
  expect filed("ann", "SHEET A/3\nABOVE A/2") == "#3"
  _ = send("ann", "SHEET A/2 Silt\nABOVE A/1")
  expect shown("ann", "SUBMIT") == "+2 #1"
  expect shown("ann", "DROP #1") == "+2 #2 #3"
  play(
    "ann",
    """
      > DROP +2
        #4 A/2 is described as: Silt
        Kept, since nothing contradicts it now: #1 A/1 lies above A/2
      OK Accepted.
      """,
  )
}

fn withdraw_drops_that_are_needed() {
  expect shown("ann", "SHEET A/2\nABOVE A/1\nSUBMIT") == "+1 #1"
  expect shown("ann", "DROP #1") == "+1 #2 #3"
  play(
    "ann",
    """
      > DROP #3
        #5 A/2 lies above A/1
        Withdrawn: #1 A/1 lies above A/2
        Withdrawn: #3 A/3 lies above A/2
      OK Accepted.
      > SHOW A/2
        #4 A/2 is described as: Silt
        #5 A/2 lies above A/1
        Withdrawn, on another sheet: #1 A/1 lies above A/2
        Withdrawn, on another sheet: #3 A/3 lies above A/2
      OK A/2: age unknown
      """,
  )
}

fn keep_a_sample() {
  expect filed("ann", "SHEET B/1\nSAMPLE S1 1000 2000\nABOVE B/2") == "#6 #7"
  expect filed("ann", "SHEET B/2\nSAMPLE S2 3000 4000") == "#8"
  expect shown("ann", "SHEET B/1\nSAMPLE S1 5000 6000\nSUBMIT") == "#6 +1"
  expect shown("ann", "DROP #6") == "+1 #7 #8"
  play(
    "ann",
    """
      > DROP +1
        Kept, since nothing contradicts it now: #6 B/1 is dated to 1,000-2,000 years by sample S1
      OK Nothing changed.
      """,
  )
}

fn keep_a_match() {
  expect filed("ann", "SHEET C/1\nMATCHES D/1\nMATCHES E/1") == "#9 #10"
  expect filed("ann", "SHEET D/1\nMATCHES E/1\nMATCHES F/1") == "#11 #12"
  expect shown("ann", "SEPARATE C/1 F/1") == "#9 #12"
  expect shown("ann", "DROP #9") == "#10 #11 #12"
  play(
    "ann",
    """
      > DROP #12
        Withdrawn: #12 D/1 matches F/1
        Kept, since nothing contradicts it now: #9 C/1 matches D/1
      OK Accepted.
      > SHOW F/1
        Withdrawn, on another sheet: #12 D/1 matches F/1
      OK F/1 is no longer in the sequence.
      """,
  )
}

fn review_a_stale_conflict() {
  expect shown("ann", "SHEET B/2\nABOVE B/1\nSUBMIT") == "+1 #7"
  expect send("bo", "WITHDRAW #7").ends_with("OK Accepted.")
  expect shown("ann", "REVIEW") == "#8 +1 #6"
  expect send("bo", "WITHDRAW #8").ends_with("OK Accepted.")
  play(
    "ann",
    """
      > REVIEW
        +1 B/2 lies above B/1
      OK The conflict is gone. SUBMIT or CANCEL this.
      > DROP +1
      ERR The conflict is gone. SUBMIT or CANCEL this.
      > SUBMIT
        #13 B/2 lies above B/1
      OK Accepted.
      """,
  )
}

fn skip_sheets_with_refused_lines() {
  expect send("file", "BATCH") == batch_began
  expect last_line("file", "SHEET G/1 Ash\nSAMPLE S3 1,000 2,000\nSUBMIT")
    == "ERR The sheet for G/1 was skipped, since a line was refused."
  expect last_line("file", "SHEET G/2\nABOVE G/3\nSHET G/4\nABOVE G/5\nSUBMIT")
    == "ERR The sheet for G/2 was skipped, since a line was refused."
  expect send("file", "SHEET G/6 Sand\nSUBMIT")
    .ends_with("open.\n  #14 G/6 is described as: Sand\nOK Accepted.")
  for i in 1..=5 {
    expect send("file", "SHOW G/{i}") == "ERR No record mentions G/{i}."
  }
}

fn carry_on_after_a_conflict() {
  _ = send("file", "SHEET A/1\nABOVE A/2")
  play(
    "file",
    """
      > SUBMIT
        +1 A/1 lies above A/2
        #5 A/2 lies above A/1
      CONFLICT A/1 would be older than itself. Nothing was saved.
      > DROP #5
      ERR No sheet is open. Begin one with SHEET.
      """,
  )
  _ = send("file", "SHEET H/1\nABOVE H/2\nDROP +1\nABOVE H/3")
  expect send("file", "SUBMIT") == "  #15 H/1 lies above H/3\nOK Accepted."
  expect send("file", "SHEET H/4 Clay\nQUIT").ends_with("\nBYE The sheet for H/4 wasn't saved.")
}

fn type_without_batch() {
  expect send("cy", "SHEET G/1 Ash\nBATCH")
    .ends_with("\nERR SUBMIT or CANCEL the open sheet first.")
  expect send("cy", "SAMPLE S3 1,000 2,000").starts_with("ERR ")
  expect send("cy", "SUBMIT") == "  #16 G/1 is described as: Ash\nOK Accepted."
}
