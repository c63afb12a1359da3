// A scene runs the real main on a simulated network, disk and clock, and begins with an empty cave.
// scenes/ has a file of them for each subject. This one has the helpers that they share, and the
// random dialogues, which mix the subjects.
import server/scenarios { power_loss, send_sigterm, start, wait, write_bytes }
import ./game { Game }

with scenarios

pub const greeting = "OK Cave layer recording. HELP lists the commands.\n"
pub const batch_began = "OK Each sheet is now saved whole or skipped."

pub fn with_server(scenario: fn()) {
  scenarios.run(main, settings: ["--listen", "127.0.0.1:8090"], scenario)
}

// Sends lines on the named connection, which stays open, and returns the replies without the
// greeting.
pub fn send(connection: Str, lines: Str) -> Text {
  write_bytes(connection, "{lines}\n", 10s).bytes().utf8_lossy().trim_prefix(greeting).trim_end()
}

// Sends lines, and returns the last line of the replies.
pub fn last_line(connection: Str, lines: Str) -> Text {
  replies = send(connection, lines)
  replies.lines().last() else ""
}

// Sends a sheet and SUBMIT, which has to be accepted. Returns the numbers in the receipt.
pub fn filed(connection: Str, sheet: Str) -> Text {
  _ = send(connection, sheet)
  receipt = send(connection, "SUBMIT")
  expect receipt.ends_with("\nOK Accepted.")
  receipt.words().filter(word => word.starts_with("#")).join(" ")
}

// Sends lines that end in a conflict, and returns the labels that it shows.
pub fn shown(connection: Str, lines: Str) -> Text {
  reply = send(connection, lines).lines().map(line => Text(line))
  expect reply[reply.size - 1].starts_with("CONFLICT")
  reply
    .filter(line => line.starts_with("  +") or line.starts_with("  #"))
    .map(line => line.trim().cut(' ').0)
    .join(" ")
}

// Plays a transcript, in which a line that begins with "> " is sent and the rest are expected.
pub fn play(connection: Str, transcript: Str) {
  var heard = List<Text>()
  for line in transcript.lines() {
    command = line.strip_prefix("> ") else continue
    heard.push("{line}\n{send(connection, command)}")
  }

  expect heard.join("\n") == transcript
}

// The first line of each explanation in a reply.
pub fn topics(reply: Str) -> List<Text> {
  reply.lines().filter_map(line => Text(try line.trim().strip_suffix(" years old, because:")))
}

// Stops the server cleanly, and starts it again on the same disk.
pub fn restart() {
  send_sigterm()
  wait(10s)
  start([])
}

// A/3 can't lie above A/1, for two reasons.
pub fn meet_two_loops() {
  expect filed("ann", "SHEET A/1\nABOVE A/2\nCUTS A/3") == "#1 #2"
  expect filed("ann", "SHEET A/2\nABOVE A/3") == "#3"
  expect last_line("bo", "SHEET A/3\nABOVE A/1\nABOVE A/4\nSUBMIT").starts_with("CONFLICT")
}

test "random dialogues agree with a plain model, across a power failure" (seed: u64) {
  set_time_limit(120s)
  with_server(() => {
    var played = Game(seed)
    played.play(40, (who, line) => send("before-{who}", line))
    power_loss()
    start([])
    played.disconnect()
    played.play(20, (who, line) => send("after-{who}", line))
  })
}

// The owner's cases of observations that were being lost. They run in order on one server.
test "good observations aren't lost in conflicts or in files" {
  with_server(keep_good_observations)
}

fn keep_good_observations() {
  keep_a_needless_drop()
  withdraw_drops_that_are_needed()
  keep_a_sample()
  keep_a_match()
  review_a_stale_conflict()
  skip_sheets_with_refused_lines()
  carry_on_after_a_conflict()
  type_without_batch()
}

fn keep_a_needless_drop() {
  expect filed("ann", "SHEET A/1\nABOVE A/2\nABOVE A/3") == "#1 #2"
  expect filed("ann", "SHEET A/3\nABOVE A/2") == "#3"
  _ = send("ann", "SHEET A/2 Silt\nABOVE A/1")
  expect shown("ann", "SUBMIT") == "+2 #1"
  expect shown("ann", "DROP #1") == "+2 #2 #3"
  play(
    "ann",
    """
      > DROP +2
        #4 A/2 is described as: Silt
        Kept, since nothing contradicts it now: #1 A/1 lies above A/2
      OK Accepted.
      """,
  )
}

fn withdraw_drops_that_are_needed() {
  expect shown("ann", "SHEET A/2\nABOVE A/1\nSUBMIT") == "+1 #1"
  expect shown("ann", "DROP #1") == "+1 #2 #3"
  play(
    "ann",
    """
      > DROP #3
        #5 A/2 lies above A/1
        Withdrawn: #1 A/1 lies above A/2
        Withdrawn: #3 A/3 lies above A/2
      OK Accepted.
      > SHOW A/2
        #4 A/2 is described as: Silt
        #5 A/2 lies above A/1
        Withdrawn, on another sheet: #1 A/1 lies above A/2
        Withdrawn, on another sheet: #3 A/3 lies above A/2
      OK A/2: age unknown
      """,
  )
}

fn keep_a_sample() {
  expect filed("ann", "SHEET B/1\nSAMPLE S1 1000 2000\nABOVE B/2") == "#6 #7"
  expect filed("ann", "SHEET B/2\nSAMPLE S2 3000 4000") == "#8"
  expect shown("ann", "SHEET B/1\nSAMPLE S1 5000 6000\nSUBMIT") == "#6 +1"
  expect shown("ann", "DROP #6") == "+1 #7 #8"
  play(
    "ann",
    """
      > DROP +1
        Kept, since nothing contradicts it now: #6 B/1 is dated to 1,000-2,000 years by sample S1
      OK Nothing changed.
      """,
  )
}

fn keep_a_match() {
  expect filed("ann", "SHEET C/1\nMATCHES D/1\nMATCHES E/1") == "#9 #10"
  expect filed("ann", "SHEET D/1\nMATCHES E/1\nMATCHES F/1") == "#11 #12"
  expect shown("ann", "SEPARATE C/1 F/1") == "#9 #12"
  expect shown("ann", "DROP #9") == "#10 #11 #12"
  play(
    "ann",
    """
      > DROP #12
        Withdrawn: #12 D/1 matches F/1
        Kept, since nothing contradicts it now: #9 C/1 matches D/1
      OK Accepted.
      > SHOW F/1
        Withdrawn, on another sheet: #12 D/1 matches F/1
      OK F/1 is no longer in the sequence.
      """,
  )
}

fn review_a_stale_conflict() {
  expect shown("ann", "SHEET B/2\nABOVE B/1\nSUBMIT") == "+1 #7"
  expect send("bo", "WITHDRAW #7").ends_with("OK Accepted.")
  expect shown("ann", "REVIEW") == "#8 +1 #6"
  expect send("bo", "WITHDRAW #8").ends_with("OK Accepted.")
  play(
    "ann",
    """
      > REVIEW
        +1 B/2 lies above B/1
      OK The conflict is gone. SUBMIT or CANCEL this.
      > DROP +1
      ERR The conflict is gone. SUBMIT or CANCEL this.
      > SUBMIT
        #13 B/2 lies above B/1
      OK Accepted.
      """,
  )
}

fn skip_sheets_with_refused_lines() {
  expect send("file", "BATCH") == batch_began
  expect last_line("file", "SHEET G/1 Ash\nSAMPLE S3 1,000 2,000\nSUBMIT")
    == "ERR The sheet for G/1 was skipped, since a line was refused."
  expect last_line("file", "SHEET G/2\nABOVE G/3\nSHET G/4\nABOVE G/5\nSUBMIT")
    == "ERR The sheet for G/2 was skipped, since a line was refused."
  expect send("file", "SHEET G/6 Sand\nSUBMIT")
    .ends_with("open.\n  #14 G/6 is described as: Sand\nOK Accepted.")
  for i in 1..=5 {
    expect send("file", "SHOW G/{i}") == "ERR No record mentions G/{i}."
  }
}

fn carry_on_after_a_conflict() {
  _ = send("file", "SHEET A/1\nABOVE A/2")
  play(
    "file",
    """
      > SUBMIT
        +1 A/1 lies above A/2
        #5 A/2 lies above A/1
      CONFLICT A/1 would be older than itself. Nothing was saved.
      > DROP #5
      ERR No sheet is open. Begin one with SHEET.
      """,
  )
  _ = send("file", "SHEET H/1\nABOVE H/2\nDROP +1\nABOVE H/3")
  expect send("file", "SUBMIT") == "  #15 H/1 lies above H/3\nOK Accepted."
  expect send("file", "SHEET H/4 Clay\nQUIT").ends_with("\nBYE The sheet for H/4 wasn't saved.")
}

fn type_without_batch() {
  expect send("cy", "SHEET G/1 Ash\nBATCH")
    .ends_with("\nERR SUBMIT or CANCEL the open sheet first.")
  expect send("cy", "SAMPLE S3 1,000 2,000").starts_with("ERR ")
  expect send("cy", "SUBMIT") == "  #16 G/1 is described as: Ash\nOK Accepted."
}

// The owner's cases of dating, which go on from those above.
test "deposits that built up slowly are dated, and so are those whose samples moved" {
  with_server(date_deposits)
}

fn date_deposits() {
  keep_good_observations()
  date_a_slow_layer()
  add_samples_that_moved()
  go_beyond_the_method()
  match_a_slow_layer()
  clash_with_spot_samples()
  touch_a_limit()
  change_a_kind()
  list_by_start()
}

fn date_a_slow_layer() {
  expect filed("di", "SHEET J/2\nABOVE J/3\nSAMPLE P1 12000 12400 SPOT\nSAMPLE P2 18000 18600 spot")
    == "#17 #18 #19"
  expect filed("di", "SHEET J/1\nABOVE J/2") == "#20"
  expect last_line("di", "SHOW J/1") == "OK J/1: at most 12,400 years old"
  expect topics(send("di", "SHOW J/2")).is_empty()
  expect last_line("di", "SHOW J/2")
    == "OK J/2: start at least 18,000 years old, end at most 12,400 years old"
  play(
    "di",
    """
      > SHOW J/3
        On another sheet: #17 J/2 lies above J/3
        At least 18,000 years old, because:
            #17 J/2 lies above J/3
            #19 J/2 holds spot sample P2, dated to 18,000-18,600 years
      OK J/3 (no sheet yet): at least 18,000 years old
      """,
  )
}

fn add_samples_that_moved() {
  expect filed("di", "SHEET J/1\nSAMPLE P3 30000 31000 REWORKED\nSAMPLE P4 2000 2200 INTRUSIVE")
    == "#21 #22"
  play(
    "di",
    """
      > SHOW J/1
        #20 J/1 lies above J/2
        #21 J/1 holds reworked sample P3, dated to 30,000-31,000 years
        #22 J/1 holds intrusive sample P4, dated to 2,000-2,200 years
        At most 12,400 years old, because:
            #20 J/1 lies above J/2
            #18 J/2 holds spot sample P1, dated to 12,000-12,400 years
      OK J/1: 2,000-12,400 years old
      """,
  )
}

fn go_beyond_the_method() {
  expect send("di", "SHEET J/3\nSAMPLE P5 48000 MORE\nSUBMIT")
    .ends_with("\n  #23 J/3 is dated to at least 48,000 years by sample P5\nOK Accepted.")
  expect last_line("di", "SHOW J/3") == "OK J/3: at least 48,000 years old"
  play(
    "di",
    """
      > SHEET L/1
      OK The sheet for L/1 is open.
      > SAMPLE P6 1000 2000 OLD
      ERR A sample's kind is SPOT, REWORKED or INTRUSIVE.
      > SAMPLE P6 MORE 2000
      ERR Give an age in whole years, from 0 to 4600000000, with no commas.
      > SAMPLE P6 48000 more reworked
      OK +1 L/1 holds reworked sample P6, dated to at least 48,000 years
      > SUBMIT
        #24 L/1 holds reworked sample P6, dated to at least 48,000 years
      OK Accepted.
      > SHOW L/1
        #24 L/1 holds reworked sample P6, dated to at least 48,000 years
      OK L/1: age unknown
      """,
  )
}

fn match_a_slow_layer() {
  expect filed("di", "SHEET K/1\nMATCHES J/2\nSAMPLE P7 9000 9500 SPOT") == "#25 #26"
  expect last_line("di", "SHOW J/1") == "OK J/1: 2,000-9,500 years old"
  expect send("di", "SHOW J/2").contains("""
      End at most 9,500 years old, because:
          #25 K/1 matches J/2
          #26 K/1 holds spot sample P7, dated to 9,000-9,500 years
    OK J/2:
    """)
  play(
    "di",
    """
      > SHOW K/1
        #25 K/1 matches J/2
        #26 K/1 holds spot sample P7, dated to 9,000-9,500 years
        The same deposit as J/2
        At least 2,000 years old, because:
            #25 K/1 matches J/2
            #20 J/1 lies above J/2
            #22 J/1 holds intrusive sample P4, dated to 2,000-2,200 years
        Start at least 18,000 years old, because:
            #25 K/1 matches J/2
            #19 J/2 holds spot sample P2, dated to 18,000-18,600 years
      OK K/1: start at least 18,000 years old, end 2,000-9,500 years old
      > SEPARATE J/2 K/1
        Withdrawn: #25 K/1 matches J/2
      OK Accepted.
      """,
  )
  expect last_line("di", "SHOW J/1") == "OK J/1: 2,000-12,400 years old"
  expect last_line("di", "SHOW K/1")
    == "OK K/1: start at least 9,000 years old, end at most 9,500 years old"
}

fn clash_with_spot_samples() {
  _ = send("di", "SHEET J/1\nSAMPLE P8 15000 15500 SPOT")
  play(
    "di",
    """
      > SUBMIT
        +1 J/1 holds spot sample P8, dated to 15,000-15,500 years
        #20 J/1 lies above J/2
        #18 J/2 holds spot sample P1, dated to 12,000-12,400 years
      CONFLICT J/1 would be at least 15,000 years old, but is no older than J/2, which is at most 12,400. DROP one of these, or CANCEL.
      """,
  )
  _ = send("di", "CANCEL\nSHEET J/2\nSAMPLE P8 12000 13000")
  play(
    "di",
    """
      > SUBMIT
        #19 J/2 holds spot sample P2, dated to 18,000-18,600 years
        +1 J/2 is dated to 12,000-13,000 years by sample P8
      CONFLICT J/2 would be at least 18,000 years old, and at most 13,000. DROP one of these, or CANCEL.
      > CANCEL
      OK Canceled.
      """,
  )
}

fn touch_a_limit() {
  expect shown("di", "SHEET J/2\nSAMPLE P8 12401 13000 INTRUSIVE\nSUBMIT") == "+1 #18"
  expect filed("di", "CANCEL\nSHEET J/2\nSAMPLE P8 12400 13000 INTRUSIVE") == "#27"
  expect last_line("di", "SHOW J/2")
    == "OK J/2: start at least 18,000 years old, end 12,400 years old"
}

fn change_a_kind() {
  expect filed("di", "SHEET M/1\nSAMPLE P9 5000 6000") == "#28"
  _ = send("di", "SHEET M/1\nSAMPLE P9 5000 6000 REWORKED")
  play(
    "di",
    """
      > SUBMIT
        #28 M/1 is dated to 5,000-6,000 years by sample P9
        +1 M/1 holds reworked sample P9, dated to 5,000-6,000 years
      CONFLICT Sample P9 would be recorded in two different ways. DROP one of these, or CANCEL.
      > DROP #28
        #29 M/1 holds reworked sample P9, dated to 5,000-6,000 years
        Withdrawn: #28 M/1 is dated to 5,000-6,000 years by sample P9
      OK Accepted.
      > SHOW M/1
        #29 M/1 holds reworked sample P9, dated to 5,000-6,000 years
        Withdrawn: #28 M/1 is dated to 5,000-6,000 years by sample P9
      OK M/1: start age unknown, end at most 6,000 years old
      """,
  )
}

fn list_by_start() {
  printed = send("di", "SEQUENCE")
  listed =
    printed.lines().filter(line => not line.starts_with("   ")).map(line => line.trim().cut(':').0)
  expect listed[..3] == ["1. J/3", "2. J/2", "3. K/1"]
  later = listed.filter_map(line => line.cut(' ').1).filter(name => name is "J/1" | "L/1" | "M/1")
  expect later == ["J/1", "L/1", "M/1"]
  restart()
  expect send("reader", "SEQUENCE") == printed
}
