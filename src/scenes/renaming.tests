// RENAME.
import tasks
import server/scenarios
import ../main { filed, last_line, play, send, shown, with_server }

with scenarios

test "a rename files the records again on every sheet, and leaves the rest as they are" {
  with_server(() => {
    expect filed("ann", "SHEET A/1 Over A/22\nCUTS A/22\nABOVE A/22") == "#1 #2 #3"
    expect filed("ann", "SHEET A/22 Sand of A/22\nMATCHES B/1\nABOVE A/3") == "#4 #5 #6"
    expect send("ann", "WITHDRAW #2").ends_with("OK Accepted.")
    _ = send("bo", "SHEET A/0\nABOVE A/22")
    play(
      "ann",
      """
        > rename a/22 c/2
          #7 A/1 lies above C/2
          #8 C/2 is described as: Sand of A/22
          #9 C/2 matches B/1
          #10 C/2 lies above A/3
          Withdrawn: #3 A/1 lies above A/22
          Withdrawn: #4 A/22 is described as: Sand of A/22
          Withdrawn: #5 A/22 matches B/1
          Withdrawn: #6 A/22 lies above A/3
        OK Accepted.
        > SHOW A/1
          #1 A/1 is described as: Over A/22
          #7 A/1 lies above C/2
          Withdrawn: #2 A/1 cuts A/22
          Withdrawn: #3 A/1 lies above A/22
        OK A/1: age unknown
        """,
    )
    expect send("bo", "SUBMIT") == "  #11 A/0 lies above A/22\nOK Accepted."
  })
}

test "a rename to a deposit in the sequence gives it the records of both, and none twice" {
  with_server(() => {
    expect filed("ann", "SHEET A/1 Ash\nABOVE A/2") == "#1 #2"
    expect filed("ann", "SHEET A/11\nABOVE A/2\nCUTS A/2") == "#3 #4"
    play(
      "ann",
      """
        > RENAME A/11 A/1
          #5 A/1 cuts A/2
          Withdrawn: #3 A/11 lies above A/2
          Withdrawn: #4 A/11 cuts A/2
          Already recorded: #2 A/1 lies above A/2
        OK Accepted.
        """,
    )
  })
}

test "a rename that's refused changes nothing, and gets the first refusal that applies" {
  with_server(() => {
    expect filed("ann", "SHEET A/1\nMATCHES B/1\nABOVE A/2") == "#1 #2"
    before = send("ann", "SEQUENCE")
    expect last_line("bo", "SHEET A/2\nABOVE A/1\nSUBMIT").starts_with("CONFLICT")
    expect send("bo", "RENAME A/9") == "ERR Write it as: RENAME old new"
    expect send("bo", "RENAME A/9 A9") == send("bo", "SEPARATE A/9 A9")
    expect send("bo", "RENAME A/9 a/9") == "ERR Name two different deposits."
    expect send("bo", "RENAME A/9 B/9").starts_with("ERR Resolve the conflict first")
    expect send("ann", "RENAME A/9 B/9") == "ERR A/9 isn't in the sequence."
    for names in ["A/1 B/9", "B/1 A/9", "A/1 B/1", "B/1 A/2"] {
      expect send("ann", "RENAME {names}") == "ERR A deposit can only match one in another trench."
    }

    expect send("ann", "SEQUENCE") == before
    expect send("ann", "HELP").contains("\n  RENAME old new ")
  })
}

test "a rename that would make a contradiction shows it, and leaves nothing to resolve" {
  with_server(() => {
    _ = send("ann", each("REVIEW", "BATCH"))
    expect filed("ann", "SHEET A/1\nABOVE A/2\nSAMPLE S 10 20") == "#1 #2"
    expect filed("ann", "SHEET A/2\nCUTS A/11") == "#3"
    expect filed("ann", "SHEET A/22\nSAMPLE T 1 5") == "#4"
    before = send("ann", "SEQUENCE")
    play(
      "ann",
      """
        > RENAME A/11 A/1
          #1 A/1 lies above A/2
          #3 A/2 cuts A/1 (once renamed)
        CONFLICT A/1 would be older than itself. Nothing was saved.
        > DROP #1
        ERR No sheet is open. Begin one with SHEET.
        > RENAME A/1 A/2
          #1 A/2 lies above A/2 (once renamed)
        CONFLICT A/2 would be older than itself. Nothing was saved.
        > RENAME A/22 A/2
          #2 A/1 is dated to 10-20 years by sample S
          #1 A/1 lies above A/2
          #4 A/2 is dated to 1-5 years by sample T (once renamed)
        CONFLICT A/1 would be at least 10 years old, but is no older than A/2, which is at most 5. Nothing was saved.
        """,
    )
    expect send("ann", "SEQUENCE") == before
    expect send("ann", "WITHDRAW #1\nRENAME A/11 A/1").ends_with("cuts A/11\nOK Accepted.")
  })
}

test "a rename finds a loop that's all on other deposits' sheets" {
  with_server(() => {
    expect filed("ann", "SHEET B/1\nMATCHES A/1\nABOVE A/11") == "#1 #2"
    expect shown("ann", "RENAME A/11 A/1") == "#1 #2"
  })
}

test "when a rename and a sheet come at once, the rename misses no record that's filed before it" {
  with_server(() => {
    expect filed("ann", "SHEET A/1\nABOVE A/22") == "#1"
    lines = ["RENAME A/22 A/2", "RENAME A/22 A/2", "SHEET A/0\nABOVE A/22\nSUBMIT"]
    replies = simulate(only: [], () => tasks.map_index(3, i => send("digger-{i}", lines[i])))
    renames = replies[..2].join("\n")
    expect renames.count("A/1 lies above A/2\n") == 1
    was_sheet_first = replies[2].contains("#2 A/0")
    if was_sheet_first { expect renames.contains("#4 A/0 lies above A/2\n") }
    expect send("ann", "SHOW A/22").ends_with("is no longer in the sequence.")
      == renames.contains("A/0 lies above A/2\n")
  })
}

test "whatever fails, a rename is saved whole or not at all, and a confirmed one is kept" {
  with_server(() => {
    expect filed("ann", "SHEET A/1\nABOVE A/22") == "#1"
    expect filed("ann", "SHEET A/22 Sand") == "#2"
    before = send("ann", "SEQUENCE")
    reply = simulate(() => send("ann", "RENAME A/22 A/2"))

    after = send("reader", "SEQUENCE")
    was_saved = after == before.replace("A/22", "A/2").replace("#1", "#3").replace("#2", "#4")
    expect was_saved or (after == before and not reply.contains("OK"))
  })
}
