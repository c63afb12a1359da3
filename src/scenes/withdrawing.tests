// WITHDRAW and SEPARATE.
import server/scenarios
import ../main { filed, last_line, play, send, shown, with_server }

with scenarios

test "a withdrawn record stops counting, and stays on file" {
  with_server(() => {
    expect filed("ann", "SHEET A/1\nABOVE A/22") == "#1"
    play(
      "ann",
      """
        > WITHDRAW #1
          Withdrawn: #1 A/1 lies above A/22
        OK Accepted.
        > WITHDRAW #1
        OK Nothing changed.
        > WITHDRAW #2
        ERR There's no record #2.
        > WITHDRAW +1
        ERR Write it as: WITHDRAW #number
        > SEQUENCE
        OK Nothing is recorded yet.
        > SHOW A/1
          Withdrawn: #1 A/1 lies above A/22
        OK A/1 is no longer in the sequence.
        > SHOW A/22
          Withdrawn, on another sheet: #1 A/1 lies above A/22
        OK A/22 is no longer in the sequence.
        """,
    )
  })
}

test "a match that's on both sheets holds until both are withdrawn, and can be recorded again" {
  with_server(() => {
    sheet = "SHEET W/4\nMATCHES X/4\nSAMPLE W4 1000 2000"
    expect filed("ann", sheet) == "#1 #2"
    expect filed("ann", "SHEET X/4\nMATCHES W/4") == "#3"
    expect last_line("ann", "WITHDRAW #1") == "OK Accepted."
    expect last_line("ann", "SHOW X/4") == "OK X/4: 1,000-2,000 years old"
    expect send("ann", "SEPARATE W/4 X/4") == "  Withdrawn: #3 X/4 matches W/4\nOK Accepted."
    _ = send("ann", sheet)
    play(
      "ann",
      """
        > SUBMIT
          #4 W/4 matches X/4
          Already recorded: #2 W/4 is dated to 1,000-2,000 years by sample W4
        OK Accepted.
        """,
    )
  })
}

test "a withdrawn sample's code is free" {
  with_server(() => {
    sheet = "SHEET W/4\nMATCHES X/4\nSAMPLE W4 1000 2000"
    expect filed("ann", sheet) == "#1 #2"
    expect last_line("ann", "WITHDRAW #2") == "OK Accepted."
    expect filed("ann", "SHEET W/5\nSAMPLE W4 300 400") == "#3"
    _ = send("ann", sheet)
    play(
      "ann",
      """
        > SUBMIT
          #3 W/5 is dated to 300-400 years by sample W4
          +2 W/4 is dated to 1,000-2,000 years by sample W4
        CONFLICT Sample W4 would be recorded in two different ways. DROP one of these, or CANCEL.
        > DROP +2
          Already recorded: #1 W/4 matches X/4
        OK Nothing changed.
        """,
    )
  })
}

test "separating two deposits leaves each with its own observations and no more" {
  with_server(() => {
    expect filed("ann", "SHEET A/1\nABOVE A/2") == "#1"
    expect filed("bo", "SHEET B/1\nABOVE B/2") == "#2"
    before = send("ann", "SEQUENCE")
    expect filed("ann", "SHEET A/2\nMATCHES B/1") == "#3"
    expect filed("bo", "SHEET B/1\nMATCHES A/2") == "#4"
    expect last_line("bo", "SHEET B/2\nABOVE A/1\nSUBMIT").starts_with("CONFLICT")
    play(
      "ann",
      """
        > SEPARATE B/1 A/2
          Withdrawn: #3 A/2 matches B/1
          Withdrawn: #4 B/1 matches A/2
        OK Accepted.
        > SEPARATE B/1 A/2
        ERR B/1 and A/2 aren't matched.
        > SEPARATE B/1 b/1
        ERR Name two different deposits.
        """,
    )
    expect send("ann", "SEQUENCE") == before
    play(
      "ann",
      """
        > SHOW B/1
          #2 B/1 lies above B/2
          Withdrawn: #4 B/1 matches A/2
          Withdrawn, on another sheet: #3 A/2 matches B/1
        OK B/1: age unknown
        """,
    )

    // Bo's loop depended on the match.
    expect send("bo", "SUBMIT") == "  #5 B/2 lies above A/1\nOK Accepted."
  })
}

test "deposits that other matches still join aren't separated until one of those is dropped" {
  with_server(() => {
    expect filed("ann", "SHEET A/1\nMATCHES B/1\nMATCHES C/1") == "#1 #2"
    expect filed("ann", "SHEET B/1\nMATCHES C/1") == "#3"
    play(
      "ann",
      """
        > SEPARATE A/1 B/1
          #2 A/1 matches C/1
          #3 B/1 matches C/1
        CONFLICT Other matches would still join A/1 and B/1. DROP one of these, or CANCEL.
        > DROP #3
          Withdrawn: #1 A/1 matches B/1
          Withdrawn: #3 B/1 matches C/1
        OK Accepted.
        > SHOW A/1
          #2 A/1 matches C/1
          The same deposit as C/1
          Withdrawn: #1 A/1 matches B/1
        OK A/1: age unknown
        """,
    )
  })
}

test "a dropped match is kept if it doesn't rejoin the separated deposits" {
  with_server(() => {
    expect filed("ann", "SHEET C/1\nMATCHES D/1\nMATCHES E/1") == "#1 #2"
    expect filed("ann", "SHEET D/1\nMATCHES E/1\nMATCHES F/1") == "#3 #4"
    expect shown("ann", "SEPARATE C/1 F/1") == "#1 #4"
    expect shown("ann", "DROP #1") == "#2 #3 #4"
    play(
      "ann",
      """
        > DROP #4
          Withdrawn: #4 D/1 matches F/1
          Kept, since nothing contradicts it now: #1 C/1 matches D/1
        OK Accepted.
        > SHOW F/1
          Withdrawn, on another sheet: #4 D/1 matches F/1
        OK F/1 is no longer in the sequence.
        """,
    )
  })
}

test "a separation's conflict is gone if someone else has separated the deposits" {
  with_server(() => {
    expect filed("ann", "SHEET B/1\nMATCHES A/1\nMATCHES C/1") == "#1 #2"
    expect send("bo", "SEPARATE A/1 C/1").contains("CONFLICT")
    expect send("ann", "SEPARATE A/1 B/1").ends_with("OK Accepted.")
    expect send("bo", "REVIEW") == "OK The conflict is gone. SUBMIT or CANCEL this."
    expect send("bo", "SUBMIT") == "ERR A/1 and C/1 aren't matched."
    expect send("bo", "CANCEL") == "OK Canceled."
  })
}

test "a separation that someone else has made needless withdraws none of its drops" {
  with_server(() => {
    expect filed("ann", "SHEET B/1\nMATCHES A/1\nMATCHES C/1") == "#1 #2"
    expect filed("ann", "SHEET D/1\nMATCHES A/1\nMATCHES C/1") == "#3 #4"
    expect shown("bo", "SEPARATE A/1 C/1") == "#1 #2"
    expect shown("bo", "DROP #1") == "#3 #4"
    expect last_line("ann", "WITHDRAW #2\nWITHDRAW #4") == "OK Accepted."
    before = send("ann", "SEQUENCE")
    expect send("bo", each("SUBMIT", "DROP #3")) == "ERR A/1 and C/1 aren't matched."
    expect send("ann", "SEQUENCE") == before
  })
}

test "a separation tells of what the match cost, unless that's been recorded again" {
  with_server(() => {
    expect filed("ann", "SHEET T/1\nSAMPLE T1 5000 6000") == "#1"
    expect shown("ann", "SHEET U/1\nSAMPLE U1 1000 2000\nMATCHES T/1\nSUBMIT").contains("#1")
    play(
      "ann",
      """
        > DROP #1
          #2 U/1 is dated to 1,000-2,000 years by sample U1
          #3 U/1 matches T/1
          Withdrawn: #1 T/1 is dated to 5,000-6,000 years by sample T1
        OK Accepted.
        > SEPARATE U/1 T/1
          Withdrawn: #3 U/1 matches T/1
          Withdrawn earlier, and not restored: #1 T/1 is dated to 5,000-6,000 years by sample T1
        OK Accepted.
        """,
    )
    expect last_line("ann", "SHOW T/1") == "OK T/1 is no longer in the sequence."

    expect filed("ann", "SHEET T/1\nSAMPLE T1 5000 6000") == "#4"
    expect shown("ann", "SHEET U/1\nMATCHES T/1\nSUBMIT") == "#4 +1 #2"
    expect send("ann", "DROP #2").starts_with("  #5 U/1 matches T/1\n")
    play(
      "ann",
      """
        > SEPARATE T/1 U/1
          Withdrawn: #5 U/1 matches T/1
          Withdrawn earlier, and not restored: #2 U/1 is dated to 1,000-2,000 years by sample U1
        OK Accepted.
        """,
    )
  })
}

test "a separation tells of an earlier record whose repeat it withdraws itself" {
  with_server(() => {
    expect filed("ann", "SHEET C/1\nMATCHES A/1") == "#1"
    expect send("ann", "WITHDRAW #1").ends_with("OK Accepted.")
    expect filed("ann", "SHEET C/1\nMATCHES A/1\nMATCHES B/1") == "#2 #3"
    expect shown("ann", "SEPARATE A/1 B/1") == "#2 #3"
    play(
      "ann",
      """
        > DROP #2
          Withdrawn: #2 C/1 matches A/1
          Withdrawn earlier, and not restored: #1 C/1 matches A/1
        OK Accepted.
        """,
    )
  })
}
