// RENAME.
import tasks
import server/scenarios
import ../main { batch_began, filed, last_line, play, restart, send, shown, with_server }

with scenarios

// Files #1 to #6. What stands is that N/2 is dated, and lies between N/1 and N/3.
fn rename_three_deposits() {
  expect filed("ann", "SHEET N/22\nSAMPLE R1 7000 7400 SPOT") == "#1"
  expect last_line("ann", "RENAME N/22 N/2") == "OK Accepted."
  expect filed("ann", "SHEET N/2\nABOVE N/33") == "#3"
  expect last_line("ann", "RENAME N/33 N/3") == "OK Accepted."
  expect filed("ann", "SHEET N/11\nABOVE N/2") == "#5"
  expect last_line("ann", "RENAME N/11 N/1") == "OK Accepted."
}

test "a deposit's dates follow it to an unused name, and the old name leaves the sequence" {
  with_server(() => {
    expect filed("ann", "SHEET N/1 Ash\nABOVE N/22") == "#1 #2"
    expect filed("ann", "SHEET N/22 Sand bagged as N/22\nSAMPLE R1 7000 7400 SPOT") == "#3 #4"
    play(
      "ann",
      """
        > rename n/22 n/2
          #5 N/1 lies above N/2
          #6 N/2 is described as: Sand bagged as N/22
          #7 N/2 holds spot sample R1, dated to 7,000-7,400 years
          Withdrawn: #2 N/1 lies above N/22
          Withdrawn: #3 N/22 is described as: Sand bagged as N/22
          Withdrawn: #4 N/22 holds spot sample R1, dated to 7,000-7,400 years
        OK Accepted.
        """,
    )

    play(
      "ann",
      """
        > SHOW N/22
          Withdrawn: #3 N/22 is described as: Sand bagged as N/22
          Withdrawn: #4 N/22 holds spot sample R1, dated to 7,000-7,400 years
          Withdrawn, on another sheet: #2 N/1 lies above N/22
        OK N/22 is no longer in the sequence.
        > RENAME N/22 N/2
        ERR N/22 isn't in the sequence.
        > SHOW N/1
          #1 N/1 is described as: Ash
          #5 N/1 lies above N/2
          At most 7,400 years old, because:
              #5 N/1 lies above N/2
              #7 N/2 holds spot sample R1, dated to 7,000-7,400 years
          Withdrawn: #2 N/1 lies above N/22
        OK N/1: at most 7,400 years old
        """,
    )
  })
}

test "a rename files the records again on every sheet, and leaves the rest as they are" {
  with_server(() => {
    expect filed("ann", "SHEET A/1 Over A/22\nCUTS A/22\nABOVE A/22") == "#1 #2 #3"
    expect filed("ann", "SHEET A/22 Sand of A/22\nMATCHES B/1\nABOVE A/3") == "#4 #5 #6"
    expect send("ann", "WITHDRAW #2").ends_with("OK Accepted.")
    _ = send("bo", "SHEET A/0\nABOVE A/22")
    play(
      "ann",
      """
        > rename a/22 c/2
          #7 A/1 lies above C/2
          #8 C/2 is described as: Sand of A/22
          #9 C/2 matches B/1
          #10 C/2 lies above A/3
          Withdrawn: #3 A/1 lies above A/22
          Withdrawn: #4 A/22 is described as: Sand of A/22
          Withdrawn: #5 A/22 matches B/1
          Withdrawn: #6 A/22 lies above A/3
        OK Accepted.
        > SHOW A/1
          #1 A/1 is described as: Over A/22
          #7 A/1 lies above C/2
          Withdrawn: #2 A/1 cuts A/22
          Withdrawn: #3 A/1 lies above A/22
        OK A/1: age unknown
        """,
    )
    expect send("bo", "SUBMIT") == "  #11 A/0 lies above A/22\nOK Accepted."
  })
}

test "a rename to a deposit in the sequence gives it the records of both, and none twice" {
  with_server(() => {
    expect filed("ann", "SHEET A/1 Ash\nABOVE A/2") == "#1 #2"
    expect filed("ann", "SHEET A/11\nABOVE A/2\nCUTS A/2") == "#3 #4"
    play(
      "ann",
      """
        > RENAME A/11 A/1
          #5 A/1 cuts A/2
          Withdrawn: #3 A/11 lies above A/2
          Withdrawn: #4 A/11 cuts A/2
          Already recorded: #2 A/1 lies above A/2
        OK Accepted.
        """,
    )
  })
}

test "a misspelled name joins the deposit that was meant" {
  with_server(() => {
    expect filed("ann", "SHEET N/1\nABOVE N/2") == "#1"
    expect filed("ann", "SHEET N/2\nSAMPLE R1 7000 7400 SPOT") == "#2"
    expect filed("ann", "SHEET N/3 Clay") == "#3"
    expect filed("ann", "SHEET N/2\nABOVE N/33") == "#4"
    expect send("ann", "RENAME N/33 N/3")
      == "  #5 N/2 lies above N/3\n  Withdrawn: #4 N/2 lies above N/33\nOK Accepted."
    expect send("ann", "SHOW N/3").starts_with("  #3 N/3 is described as: Clay\n")
    expect last_line("ann", "SHOW N/3") == "OK N/3: at least 7,000 years old"

    expect filed("ann", "SHEET N/11\nABOVE N/2") == "#6"
    play(
      "ann",
      """
        > RENAME N/11 N/1
          Withdrawn: #6 N/11 lies above N/2
          Already recorded: #1 N/1 lies above N/2
        OK Accepted.
        """,
    )
  })
}

test "a deposit may move to another trench, unless that leaves a match within one" {
  with_server(() => {
    rename_three_deposits()
    expect filed("ann", "SHEET P/1\nMATCHES N/2") == "#7"
    play(
      "ann",
      """
        > RENAME P/1 N/7
        ERR A deposit can only match one in another trench.
        > RENAME N/2 P/2
        ERR A deposit can only match one in another trench.
        > RENAME P/1 Q/1
          #8 Q/1 matches N/2
          Withdrawn: #7 P/1 matches N/2
        OK Accepted.
        """,
    )
    expect last_line("ann", "SHOW Q/1")
      == "OK Q/1: start at least 7,000 years old, end at most 7,400 years old"
    play(
      "ann",
      """
        > SEPARATE N/2 Q/1
          Withdrawn: #8 Q/1 matches N/2
          Withdrawn earlier, and not restored: #3 N/2 lies above N/33
          Withdrawn earlier, and not restored: #5 N/11 lies above N/2
          Withdrawn earlier, and not restored: #7 P/1 matches N/2
        OK Accepted.
        """,
    )
  })
}

test "a rename may file more records than a sheet holds, and they outlast a restart" {
  set_time_limit(120s)
  with_server(() => {
    rename_three_deposits()
    expect send("ann", "BATCH") == batch_began
    var added = "", withdrawn = ""
    for n in 1..=250 {
      expect filed("ann", "SHEET R/{n}\nABOVE R/0") == "#{6 + n}"
      added += "  #{256 + n} R/{n} lies above R/ROCK\n"
      withdrawn += "  Withdrawn: #{6 + n} R/{n} lies above R/0\n"
    }

    expect send("ann", "RENAME R/0 R/ROCK") == "{added}{withdrawn}OK Accepted."
    printed = send("ann", "SEQUENCE")
    listed = printed.lines().filter(line => not line.starts_with("   ")).join("\n")
    expect listed.contains(". R/ROCK ")
    expect not ["R/0", "N/22", "N/33", "N/11"].any(name => listed.contains(name))
    restart()
    expect send("reader", "SEQUENCE") == printed
  })
}

test "a rename is refused for its wording, or while a sheet is open" {
  with_server(() => {
    expect filed("ann", "SHEET N/1 Ash") == "#1"
    play(
      "ann",
      """
        > RENAME N/1
        ERR Write it as: RENAME old new
        > RENAME N/1 n/1
        ERR Name two different deposits.
        > RENAME N/1 N5
        ERR Name a deposit as TRENCH/NAME, such as A/101. Each part has up to 32 letters, digits, dots, hyphens or underscores.
        > SHEET N/4
        OK The sheet for N/4 is open.
        > RENAME N/1 N/5
        ERR SUBMIT or CANCEL the open sheet first.
        > CANCEL
        OK Canceled.
        """,
    )
  })
}

test "a rename that's refused changes nothing, and gets the first refusal that applies" {
  with_server(() => {
    expect filed("ann", "SHEET A/1\nMATCHES B/1\nABOVE A/2") == "#1 #2"
    before = send("ann", "SEQUENCE")
    expect last_line("bo", "SHEET A/2\nABOVE A/1\nSUBMIT").starts_with("CONFLICT")
    expect send("bo", "RENAME A/9") == "ERR Write it as: RENAME old new"
    expect send("bo", "RENAME A/9 A9") == send("bo", "SEPARATE A/9 A9")
    expect send("bo", "RENAME A/9 a/9") == "ERR Name two different deposits."
    expect send("bo", "RENAME A/9 B/9").starts_with("ERR Resolve the conflict first")
    expect send("ann", "RENAME A/9 B/9") == "ERR A/9 isn't in the sequence."
    for names in ["A/1 B/9", "B/1 A/9", "A/1 B/1", "B/1 A/2"] {
      expect send("ann", "RENAME {names}") == "ERR A deposit can only match one in another trench."
    }

    expect send("ann", "SEQUENCE") == before
    expect send("ann", "HELP").contains("\n  RENAME old new ")
  })
}

test "a rename that would make a contradiction shows it, and leaves nothing to resolve" {
  with_server(() => {
    _ = send("ann", each("REVIEW", "BATCH"))
    expect filed("ann", "SHEET A/1\nABOVE A/2\nSAMPLE S 10 20") == "#1 #2"
    expect filed("ann", "SHEET A/2\nCUTS A/11") == "#3"
    expect filed("ann", "SHEET A/22\nSAMPLE T 1 5") == "#4"
    before = send("ann", "SEQUENCE")
    play(
      "ann",
      """
        > RENAME A/11 A/1
          #1 A/1 lies above A/2
          #3 A/2 cuts A/1 (once renamed)
        CONFLICT A/1 would be older than itself. Nothing was saved.
        > DROP #1
        ERR No sheet is open. Begin one with SHEET.
        > RENAME A/1 A/2
          #1 A/2 lies above A/2 (once renamed)
        CONFLICT A/2 would be older than itself. Nothing was saved.
        > RENAME A/22 A/2
          #2 A/1 is dated to 10-20 years by sample S
          #1 A/1 lies above A/2
          #4 A/2 is dated to 1-5 years by sample T (once renamed)
        CONFLICT A/1 would be at least 10 years old, but is no older than A/2, which is at most 5. Nothing was saved.
        """,
    )
    expect send("ann", "SEQUENCE") == before
    expect send("ann", "WITHDRAW #1\nRENAME A/11 A/1").ends_with("cuts A/11\nOK Accepted.")
  })
}

test "a rename finds a loop that's all on other deposits' sheets" {
  with_server(() => {
    expect filed("ann", "SHEET B/1\nMATCHES A/1\nABOVE A/11") == "#1 #2"
    expect shown("ann", "RENAME A/11 A/1") == "#1 #2"
  })
}

test "when a rename and a sheet come at once, the rename misses no record that's filed before it" {
  with_server(() => {
    expect filed("ann", "SHEET A/1\nABOVE A/22") == "#1"
    lines = ["RENAME A/22 A/2", "RENAME A/22 A/2", "SHEET A/0\nABOVE A/22\nSUBMIT"]
    replies = simulate(only: [], () => tasks.map_index(3, i => send("digger-{i}", lines[i])))
    renames = replies[..2].join("\n")
    expect renames.count("A/1 lies above A/2\n") == 1
    was_sheet_first = replies[2].contains("#2 A/0")
    if was_sheet_first { expect renames.contains("#4 A/0 lies above A/2\n") }
    expect send("ann", "SHOW A/22").ends_with("is no longer in the sequence.")
      == renames.contains("A/0 lies above A/2\n")
  })
}

test "whatever fails, a rename is saved whole or not at all, and a confirmed one is kept" {
  with_server(() => {
    expect filed("ann", "SHEET A/1\nABOVE A/22") == "#1"
    expect filed("ann", "SHEET A/22 Sand") == "#2"
    before = send("ann", "SEQUENCE")
    reply = simulate(() => send("ann", "RENAME A/22 A/2"))

    after = send("reader", "SEQUENCE")
    was_saved = after == before.replace("A/22", "A/2").replace("#1", "#3").replace("#2", "#4")
    expect was_saved or (after == before and not reply.contains("OK"))
  })
}
