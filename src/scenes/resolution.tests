// Meeting a conflict, and resolving it by DROP, REVIEW or CANCEL.
import tasks
import server/scenarios
import ../main { filed, last_line, meet_two_loops, play, send, shown, with_server }

with scenarios

test "resolution mode shows one loop after another, shortest first" {
  with_server(() => {
    meet_two_loops()
    play(
      "bo",
      """
        > REVIEW
          +1 A/3 lies above A/1
          #2 A/1 cuts A/3
        CONFLICT A/3 would be older than itself. DROP one of these, or CANCEL.
        > ABOVE A/9
        ERR Resolve the conflict first, with DROP or CANCEL. REVIEW shows it again.
        > DROP #3
        ERR #3 isn't part of this conflict.
        > DROP #2
          To be withdrawn once this is resolved: #2 A/1 cuts A/3
          +1 A/3 lies above A/1
          #1 A/1 lies above A/2
          #3 A/2 lies above A/3
        CONFLICT A/3 would be older than itself. DROP one of these, or CANCEL.
        > DROP #3
          #4 A/3 lies above A/1
          #5 A/3 lies above A/4
          Withdrawn: #2 A/1 cuts A/3
          Withdrawn: #3 A/2 lies above A/3
        OK Accepted.
        """,
    )
    expect send("ann", "SHOW A/1").contains("Withdrawn: #2 A/1 cuts A/3")
  })
}

test "dropping the sheet's own line keeps the rest of the sheet" {
  with_server(() => {
    meet_two_loops()
    expect send("bo", "DROP +1") == "  #4 A/3 lies above A/4\nOK Accepted."
  })
}

test "a record that was dropped needlessly is kept" {
  with_server(() => {
    meet_two_loops()
    expect send("bo", "DROP #2").contains("CONFLICT")
    play(
      "bo",
      """
        > DROP +1
          #4 A/3 lies above A/4
          Kept, since nothing contradicts it now: #2 A/1 cuts A/3
        OK Accepted.
        > SHOW A/1
          #1 A/1 lies above A/2
          #2 A/1 cuts A/3
        OK A/1: age unknown
        """,
    )
  })
}

test "a record that was kept in one resolution can be withdrawn in the next" {
  with_server(() => {
    expect filed("ann", "SHEET A/1\nABOVE A/2\nABOVE A/3") == "#1 #2"
    expect filed("ann", "SHEET A/3\nABOVE A/2") == "#3"
    _ = send("ann", "SHEET A/2 Silt\nABOVE A/1")
    expect shown("ann", "SUBMIT") == "+2 #1"
    expect shown("ann", "DROP #1") == "+2 #2 #3"
    play(
      "ann",
      """
        > DROP +2
          #4 A/2 is described as: Silt
          Kept, since nothing contradicts it now: #1 A/1 lies above A/2
        OK Accepted.
        """,
    )

    expect shown("ann", "SHEET A/2\nABOVE A/1\nSUBMIT") == "+1 #1"
    expect shown("ann", "DROP #1") == "+1 #2 #3"
    play(
      "ann",
      """
        > DROP #3
          #5 A/2 lies above A/1
          Withdrawn: #1 A/1 lies above A/2
          Withdrawn: #3 A/3 lies above A/2
        OK Accepted.
        > SHOW A/2
          #4 A/2 is described as: Silt
          #5 A/2 lies above A/1
          Withdrawn, on another sheet: #1 A/1 lies above A/2
          Withdrawn, on another sheet: #3 A/3 lies above A/2
        OK A/2: age unknown
        """,
    )
  })
}

test "a dropped sample is kept if the line that took its code is dropped too" {
  with_server(() => {
    expect filed("ann", "SHEET B/1\nSAMPLE S1 1000 2000\nABOVE B/2") == "#1 #2"
    expect filed("ann", "SHEET B/2\nSAMPLE S2 3000 4000") == "#3"
    expect shown("ann", "SHEET B/1\nSAMPLE S1 5000 6000\nSUBMIT") == "#1 +1"
    expect shown("ann", "DROP #1") == "+1 #2 #3"
    play(
      "ann",
      """
        > DROP +1
          Kept, since nothing contradicts it now: #1 B/1 is dated to 1,000-2,000 years by sample S1
        OK Nothing changed.
        """,
    )
  })
}

test "of two dropped records that can't both be kept, the lower number is" {
  with_server(() => {
    expect filed("ann", "SHEET A/1\nABOVE A/2") == "#1"
    expect filed("ann", "SHEET A/2\nABOVE A/3\nCUTS A/3") == "#2 #3"
    expect last_line("bo", "SHEET A/3\nABOVE A/1\nSUBMIT").starts_with("CONFLICT")
    expect send("bo", "DROP #2").contains("  #3 A/2 cuts A/3\nCONFLICT")

    // Either of the dropped records would do, once the other route has gone.
    expect send("ann", "WITHDRAW #3").ends_with("OK Accepted.")
    play(
      "bo",
      """
        > DROP #1
          #4 A/3 lies above A/1
          Withdrawn: #2 A/2 lies above A/3
          Kept, since nothing contradicts it now: #1 A/1 lies above A/2
        OK Accepted.
        """,
    )
  })
}

test "a line that repeats a kept record adds nothing, and keeping isn't a change" {
  with_server(() => {
    expect filed("ann", "SHEET A/1\nABOVE A/2\nCUTS A/9") == "#1 #2"
    expect filed("ann", "SHEET A/2\nSAMPLE S 10 20") == "#3"
    expect last_line("bo", "SHEET A/1\nCUTS A/9\nABOVE A/2\nSAMPLE T 30 40\nSUBMIT")
      .starts_with("CONFLICT")
    expect send("bo", "DROP #1").contains("  +2 A/1 lies above A/2\n")
    play(
      "bo",
      """
        > DROP +3
          Kept, since nothing contradicts it now: #1 A/1 lies above A/2
          Already recorded: #1 A/1 lies above A/2
          Already recorded: #2 A/1 cuts A/9
        OK Nothing changed.
        """,
    )
  })
}

test "a dropped record that someone else has since withdrawn isn't kept" {
  with_server(() => {
    meet_two_loops()
    expect send("bo", "DROP #2").contains("CONFLICT")
    expect send("ann", "WITHDRAW #2").ends_with("OK Accepted.")
    expect send("bo", "DROP +1") == "  #4 A/3 lies above A/4\nOK Accepted."
  })
}

test "a resolution that's canceled withdraws nothing" {
  with_server(() => {
    meet_two_loops()
    before = send("ann", "SHOW A/1")
    expect send("bo", "DROP #2").contains("CONFLICT")
    expect send("ann", "SHOW A/1") == before
    expect send("bo", "CANCEL") == "OK Canceled."
    expect filed("bo", "SHEET A/3\nABOVE A/4") == "#4"
    expect send("ann", "SHOW A/1") == before
  })
}

test "a resolution is checked against what others have recorded meanwhile" {
  with_server(() => {
    expect filed("ann", "SHEET A/1\nABOVE A/2") == "#1"
    expect last_line("bo", "SHEET A/2\nABOVE A/1\nSUBMIT").starts_with("CONFLICT")
    expect filed("ann", "SHEET A/1\nCUTS A/2") == "#2"
    expect send("bo", "DROP #1").contains("  #2 A/1 cuts A/2\nCONFLICT")
  })
}

test "REVIEW checks a conflict again, and DROP answers the one that it shows" {
  with_server(() => {
    meet_two_loops()
    expect send("ann", "WITHDRAW #2").ends_with("OK Accepted.")
    play(
      "bo",
      """
        > REVIEW
          +1 A/3 lies above A/1
          #1 A/1 lies above A/2
          #3 A/2 lies above A/3
        CONFLICT A/3 would be older than itself. DROP one of these, or CANCEL.
        > DROP #2
        ERR #2 isn't part of this conflict.
        """,
    )
    expect send("bo", "DROP #3").ends_with("Withdrawn: #3 A/2 lies above A/3\nOK Accepted.")
  })
}

test "REVIEW follows a conflict as others withdraw its records, until it's gone" {
  with_server(() => {
    expect filed("ann", "SHEET B/1\nSAMPLE S1 1000 2000\nABOVE B/2") == "#1 #2"
    expect filed("ann", "SHEET B/2\nSAMPLE S2 3000 4000") == "#3"
    expect shown("ann", "SHEET B/2\nABOVE B/1\nSUBMIT") == "+1 #2"
    expect send("bo", "WITHDRAW #2").ends_with("OK Accepted.")
    expect shown("ann", "REVIEW") == "#3 +1 #1"
    expect send("bo", "WITHDRAW #3").ends_with("OK Accepted.")
    play(
      "ann",
      """
        > REVIEW
          +1 B/2 lies above B/1
        OK The conflict is gone. SUBMIT or CANCEL this.
        > DROP +1
        ERR The conflict is gone. SUBMIT or CANCEL this.
        > SUBMIT
          #4 B/2 lies above B/1
        OK Accepted.
        """,
    )
  })
}

test "once REVIEW finds a conflict gone, nothing is saved or dropped until it's back" {
  with_server(() => {
    meet_two_loops()
    expect send("bo", "DROP #2").contains("CONFLICT")
    expect send("ann", "WITHDRAW #3").ends_with("OK Accepted.")
    before = send("ann", "SEQUENCE")
    play(
      "bo",
      """
        > REVIEW
          +1 A/3 lies above A/1
          +2 A/3 lies above A/4
        OK The conflict is gone. SUBMIT or CANCEL this.
        """,
    )
    for line in ["DROP +1", "DROP +2", "DROP #1", "ABOVE A/9", "SHEET A/9", "WITHDRAW #1"] {
      expect send("bo", line) == "ERR The conflict is gone. SUBMIT or CANCEL this."
    }

    expect send("ann", "SEQUENCE") == before
    expect filed("ann", "SHEET A/2\nCUTS A/3") == "#4"
    expect send("bo", each("REVIEW", "SUBMIT")).contains("  #4 A/2 cuts A/3\nCONFLICT")
    expect send("bo", "DROP +1").ends_with("now: #2 A/1 cuts A/3\nOK Accepted.")
  })
}

test "when three excavators close a loop at once, exactly one is turned back" {
  with_server(() => {
    verdicts = simulate(only: [], () => tasks.map_index(3, i => {
      last_line("digger-{i}", "SHEET A/{i}\nABOVE A/{(i + 1) % 3}\nSUBMIT")
    }))

    expect verdicts.count(verdict => verdict == "OK Accepted.") == 2
    expect verdicts.count(verdict => verdict.starts_with("CONFLICT")) == 1
  })
}

// This runs many times, with a crash, a power loss or a bad disk at each write in turn.
test "whatever fails, a resolution is saved whole or not at all, and a confirmed one is kept" {
  with_server(() => {
    expect filed("ann", "SHEET A/1\nABOVE A/2") == "#1"
    before = send("ann", "SHOW A/1")
    expect last_line("ann", "SHEET A/2\nABOVE A/1\nCUTS A/1\nSUBMIT").starts_with("CONFLICT")
    reply = simulate(() => send("ann", "DROP #1"))

    after = send("reader", "SHOW A/1")
    was_saved = after == """
        On another sheet: #2 A/2 lies above A/1
        On another sheet: #3 A/2 cuts A/1
        Withdrawn: #1 A/1 lies above A/2
      OK A/1 (no sheet yet): age unknown
      """
    expect was_saved or (after == before and not reply.contains("OK"))
  })
}
