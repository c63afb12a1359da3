// The kinds of sample, the limits that they give, and the dates that clash.
import server/scenarios
import ../main { filed, last_line, play, restart, send, shown, topics, with_server }

with scenarios

// J/2 built up slowly, between J/1 above it and J/3 below.
fn record_a_slow_layer() {
  expect filed(
    "ann",
    "SHEET J/2\nABOVE J/3\nSAMPLE P1 12000 12400 SPOT\nSAMPLE P2 18000 18600 spot",
  ) == "#1 #2 #3"
  expect filed("ann", "SHEET J/1\nABOVE J/2") == "#4"
}

// The same, with an old bone and a young root in J/1.
fn record_samples_that_moved() {
  record_a_slow_layer()
  expect filed("ann", "SHEET J/1\nSAMPLE P3 30000 31000 REWORKED\nSAMPLE P4 2000 2200 INTRUSIVE")
    == "#5 #6"
}

test "spot samples date a layer that built up slowly, and those on either side" {
  with_server(() => {
    record_a_slow_layer()
    expect last_line("ann", "SHOW J/1") == "OK J/1: at most 12,400 years old"
    expect topics(send("ann", "SHOW J/2")).is_empty()
    expect last_line("ann", "SHOW J/2")
      == "OK J/2: start at least 18,000 years old, end at most 12,400 years old"
    play(
      "ann",
      """
        > SHOW J/3
          On another sheet: #1 J/2 lies above J/3
          At least 18,000 years old, because:
              #1 J/2 lies above J/3
              #3 J/2 holds spot sample P2, dated to 18,000-18,600 years
        OK J/3 (no sheet yet): at least 18,000 years old
        """,
    )
  })
}

test "a reworked sample and an intrusive one each give just one limit" {
  with_server(() => {
    record_samples_that_moved()
    play(
      "ann",
      """
        > SHOW J/1
          #4 J/1 lies above J/2
          #5 J/1 holds reworked sample P3, dated to 30,000-31,000 years
          #6 J/1 holds intrusive sample P4, dated to 2,000-2,200 years
          At most 12,400 years old, because:
              #4 J/1 lies above J/2
              #2 J/2 holds spot sample P1, dated to 12,000-12,400 years
        OK J/1: 2,000-12,400 years old
        """,
    )
  })
}

test "a result beyond the method's reach gives no maximum" {
  with_server(() => {
    record_samples_that_moved()
    expect send("ann", "SHEET J/3\nSAMPLE P5 48000 MORE\nSUBMIT")
      .ends_with("\n  #7 J/3 is dated to at least 48,000 years by sample P5\nOK Accepted.")
    expect last_line("ann", "SHOW J/3") == "OK J/3: at least 48,000 years old"
    play(
      "ann",
      """
        > SHEET L/1
        OK The sheet for L/1 is open.
        > SAMPLE P6 1000 2000 OLD
        ERR A sample's kind is SPOT, REWORKED or INTRUSIVE.
        > SAMPLE P6 MORE 2000
        ERR Give an age in whole years, from 0 to 4600000000, with no commas.
        > SAMPLE P6 48000 more reworked
        OK +1 L/1 holds reworked sample P6, dated to at least 48,000 years
        > SUBMIT
          #8 L/1 holds reworked sample P6, dated to at least 48,000 years
        OK Accepted.
        > SHOW L/1
          #8 L/1 holds reworked sample P6, dated to at least 48,000 years
        OK L/1: age unknown
        """,
    )
  })
}

test "matched deposits share a start and an end, until they're separated" {
  with_server(() => {
    record_samples_that_moved()
    expect filed("ann", "SHEET K/1\nMATCHES J/2\nSAMPLE P7 9000 9500 SPOT") == "#7 #8"
    expect last_line("ann", "SHOW J/1") == "OK J/1: 2,000-9,500 years old"
    expect send("ann", "SHOW J/2").contains("""
        End at most 9,500 years old, because:
            #7 K/1 matches J/2
            #8 K/1 holds spot sample P7, dated to 9,000-9,500 years
      OK J/2:
      """)
    play(
      "ann",
      """
        > SHOW K/1
          #7 K/1 matches J/2
          #8 K/1 holds spot sample P7, dated to 9,000-9,500 years
          The same deposit as J/2
          At least 2,000 years old, because:
              #7 K/1 matches J/2
              #4 J/1 lies above J/2
              #6 J/1 holds intrusive sample P4, dated to 2,000-2,200 years
          Start at least 18,000 years old, because:
              #7 K/1 matches J/2
              #3 J/2 holds spot sample P2, dated to 18,000-18,600 years
        OK K/1: start at least 18,000 years old, end 2,000-9,500 years old
        > SEPARATE J/2 K/1
          Withdrawn: #7 K/1 matches J/2
        OK Accepted.
        """,
    )
    expect last_line("ann", "SHOW J/1") == "OK J/1: 2,000-12,400 years old"
    expect last_line("ann", "SHOW K/1")
      == "OK K/1: start at least 9,000 years old, end at most 9,500 years old"
  })
}

test "a spot sample may clash with the layer above, or with a plain sample of its own layer" {
  with_server(() => {
    record_samples_that_moved()
    _ = send("ann", "SHEET J/1\nSAMPLE P8 15000 15500 SPOT")
    play(
      "ann",
      """
        > SUBMIT
          +1 J/1 holds spot sample P8, dated to 15,000-15,500 years
          #4 J/1 lies above J/2
          #2 J/2 holds spot sample P1, dated to 12,000-12,400 years
        CONFLICT J/1 would be at least 15,000 years old, but is no older than J/2, which is at most 12,400. DROP one of these, or CANCEL.
        """,
    )
    _ = send("ann", "CANCEL\nSHEET J/2\nSAMPLE P8 12000 13000")
    play(
      "ann",
      """
        > SUBMIT
          #3 J/2 holds spot sample P2, dated to 18,000-18,600 years
          +1 J/2 is dated to 12,000-13,000 years by sample P8
        CONFLICT J/2 would be at least 18,000 years old, and at most 13,000. DROP one of these, or CANCEL.
        > CANCEL
        OK Canceled.
        """,
    )
  })
}

test "limits that only touch agree" {
  with_server(() => {
    record_samples_that_moved()
    expect shown("ann", "SHEET J/2\nSAMPLE P8 12401 13000 INTRUSIVE\nSUBMIT") == "+1 #2"
    expect filed("ann", "CANCEL\nSHEET J/2\nSAMPLE P8 12400 13000 INTRUSIVE") == "#7"
    expect last_line("ann", "SHOW J/2")
      == "OK J/2: start at least 18,000 years old, end 12,400 years old"
  })
}

test "a sample's kind is changed by recording it again, and dropping the old record" {
  with_server(() => {
    expect filed("ann", "SHEET M/1\nSAMPLE P9 5000 6000") == "#1"
    _ = send("ann", "SHEET M/1\nSAMPLE P9 5000 6000 REWORKED")
    play(
      "ann",
      """
        > SUBMIT
          #1 M/1 is dated to 5,000-6,000 years by sample P9
          +1 M/1 holds reworked sample P9, dated to 5,000-6,000 years
        CONFLICT Sample P9 would be recorded in two different ways. DROP one of these, or CANCEL.
        > DROP #1
          #2 M/1 holds reworked sample P9, dated to 5,000-6,000 years
          Withdrawn: #1 M/1 is dated to 5,000-6,000 years by sample P9
        OK Accepted.
        > SHOW M/1
          #2 M/1 holds reworked sample P9, dated to 5,000-6,000 years
          Withdrawn: #1 M/1 is dated to 5,000-6,000 years by sample P9
        OK M/1: start age unknown, end at most 6,000 years old
        """,
    )
  })
}

test "dates order the deposits by their starts, and do so again after a restart" {
  with_server(() => {
    record_samples_that_moved()
    expect filed("ann", "SHEET J/3\nSAMPLE P5 48000 MORE") == "#7"
    expect filed("ann", "SHEET L/1\nSAMPLE P6 48000 MORE REWORKED") == "#8"
    expect filed("ann", "SHEET K/1\nMATCHES J/2\nSAMPLE P7 9000 9500 SPOT") == "#9 #10"
    expect last_line("ann", "SEPARATE J/2 K/1") == "OK Accepted."
    expect filed("ann", "SHEET J/2\nSAMPLE P8 12400 13000 INTRUSIVE") == "#11"
    expect filed("ann", "SHEET M/1\nSAMPLE P9 5000 6000") == "#12"
    expect shown("ann", "SHEET M/1\nSAMPLE P9 5000 6000 REWORKED\nSUBMIT") == "#12 +1"
    expect last_line("ann", "DROP #12") == "OK Accepted."

    printed = send("ann", "SEQUENCE")
    listed = printed.lines()
      .filter(line => not line.starts_with("   "))
      .map(line => line.trim().cut(':').0)
    expect listed[..6] == ["1. J/3", "2. J/2", "3. K/1", "4. J/1", "5. L/1", "6. M/1"]
    restart()
    expect send("reader", "SEQUENCE") == printed
  })
}

test "dates that contradict the layers or each other are resolved like any loop" {
  with_server(() => {
    expect filed("ann", "SHEET A/1\nABOVE A/2\nSAMPLE S 70 80") == "#1 #2"
    expect last_line("ann", "SHEET A/2\nSAMPLE T 40 50\nSUBMIT")
      == "CONFLICT A/1 would be at least 70 years old, but is no older than A/2, which is at most 50. "
        + "DROP one of these, or CANCEL."
    expect send("ann", "DROP #2").ends_with("by sample S\nOK Accepted.")
    expect last_line("ann", "SHEET A/2\nSAMPLE U 51 52\nSUBMIT")
      .starts_with("CONFLICT A/2 would be at least 51 years old, and at most 50.")
    expect send("ann", "DROP +1") == "OK Nothing changed."
    expect last_line("ann", "SHEET A/2\nSAMPLE t 41 49\nSUBMIT")
      .starts_with("CONFLICT Sample T would be recorded in two different ways.")
    expect send("ann", "DROP #3").ends_with("OK Accepted.")
    expect send("ann", "SHOW A/1").ends_with("OK A/1: at most 49 years old")
  })
}

test "dates clash across more layers than the check of nearby records can reach" {
  set_time_limit(120s)
  with_server(() => {
    var layers = ""
    for n in 0..300 {
      expect filed("ann", "SHEET Z/{n}\nABOVE Z/{n + 1}") == "#{n + 1}"
      layers += "  #{n + 1} Z/{n} lies above Z/{n + 1}\n"
    }

    expect filed("ann", "SHEET Z/0\nSAMPLE Z1 5000 6000") == "#301"
    _ = send("ann", "SHEET Z/300\nSAMPLE Z2 100 4999")
    expect send("ann", "SUBMIT")
      == "  #301 Z/0 is dated to 5,000-6,000 years by sample Z1\n"
        + layers
        + "  +1 Z/300 is dated to 100-4,999 years by sample Z2\n"
        + "CONFLICT Z/0 would be at least 5,000 years old, but is no older than Z/300, "
        + "which is at most 4,999. DROP one of these, or CANCEL."
    expect filed("ann", "CANCEL\nSHEET Z/300\nSAMPLE Z2 100 5000") == "#302"
    expect last_line("ann", "SHOW Z/150") == "OK Z/150: 5,000 years old"
  })
}

test "an age of 1 is worded as one year" {
  with_server(() => {
    expect filed("ann", "SHEET Y/1\nSAMPLE Y1 1 1\nABOVE Y/2") == "#1 #2"
    expect last_line("ann", "SHOW Y/1") == "OK Y/1: 1 year old"
    play(
      "ann",
      """
        > SHOW Y/2
          On another sheet: #2 Y/1 lies above Y/2
          At least 1 year old, because:
              #2 Y/1 lies above Y/2
              #1 Y/1 is dated to 1 year by sample Y1
        OK Y/2 (no sheet yet): at least 1 year old
        """,
    )
    expect last_line("ann", "SHEET Y/2\nSAMPLE Y2 0 0\nSUBMIT")
      == "CONFLICT Y/1 would be at least 1 year old, but is no older than Y/2, which is at most 0. "
        + "DROP one of these, or CANCEL."
    _ = send("ann", "CANCEL\nSHEET Y/3")
    expect send("ann", "SAMPLE Y3 1 MORE") == "OK +1 Y/3 is dated to at least 1 year by sample Y3"
    expect send("ann", "SAMPLE Y4 0 1") == "OK +2 Y/3 is dated to 0-1 years by sample Y4"
  })
}

test "HELP names the kinds of sample, and MORE" {
  with_server(() => {
    help = send("ann", "HELP")
    expect help.contains("\n  SAMPLE code youngest oldest [kind]  adds ")
    expect ["SPOT", "REWORKED", "INTRUSIVE", "MORE"].all(word => help.contains(word))
  })
}
