// Loading a file after BATCH.
import tasks
import server/scenarios { set_disk_fault, write_bytes }
import ../main { batch_began, filed, last_line, meet_two_loops, play, send, with_server }

with scenarios

const skipped_a1 = "ERR The sheet for A/1 was skipped, since a line was refused."

test "after BATCH, a sheet with a slip is skipped whole, and the next is saved" {
  with_server(() => {
    expect send("file", "BATCH") == batch_began
    expect last_line("file", "SHEET G/1 Ash\nSAMPLE S3 1,000 2,000\nSUBMIT")
      == "ERR The sheet for G/1 was skipped, since a line was refused."
    expect last_line("file", "SHEET G/2\nABOVE G/3\nSHET G/4\nABOVE G/5\nSUBMIT")
      == "ERR The sheet for G/2 was skipped, since a line was refused."
    expect send("file", "SHEET G/6 Sand\nSUBMIT")
      .ends_with("open.\n  #1 G/6 is described as: Sand\nOK Accepted.")
    for i in 1..=5 {
      expect send("file", "SHOW G/{i}") == "ERR No record mentions G/{i}."
    }
  })
}

test "after BATCH, any refused line costs its own sheet and no other" {
  with_server(() => {
    expect send("file", "BATCH\nbatch") == "{batch_began}\n{batch_began}"
    expect send("file", "SHEET A/1 Ash\nABOVE A/2").ends_with("OK +2 A/1 lies above A/2")
    slip = each(
      concat(["SAMPLE S 1,000 2,000"]),
      concat(["SHET A/5"]),
      concat(["SHEET A/5"]),
      concat(["SHEET A5"]),
      concat(["MATCHES A/5"]),
      concat(["DROP +9"]),
      concat(["SHOW A/5"]),
      concat(["WITHDRAW #1"]),
      concat(["SEPARATE A/1 B/1"]),
      concat(["RENAME A/1 A/5"]),
      concat(["BATCH"]),
      concat(["SUBMIT now"]),
      concat(["x".repeat(2_000)]),
      concat(["ABOVE\rA/5"]),
      [0xff],
    )
    expect write_bytes("file", concat([slip, "\n"]), 10s).bytes().starts_with("ERR ")
    expect last_line("file", "ABOVE A/3\nDROP +2\nREVIEW\nSUBMIT") == skipped_a1
    expect send("file", "SEQUENCE") == "OK Nothing is recorded yet."
    expect send("file", "SHEET A/6 Sand\nSUBMIT")
      .ends_with("open.\n  #1 A/6 is described as: Sand\nOK Accepted.")
  })
}

test "after BATCH, a refusal outside a sheet or in a canceled one spoils nothing" {
  with_server(() => {
    expect last_line("file", "BATCH\nSHEET A1\nABOVE A/2\nSUBMIT")
      == "ERR No sheet is open. Begin one with SHEET."
    expect filed("file", "SHEET A/1\nABOVE A/2") == "#1"
    expect filed("file", "SHEET A/2\nABOVE ?\nCANCEL\nSHEET A/2 Sand") == "#2"
  })
}

test "after BATCH, a conflict is abandoned, and no DROP answers it" {
  with_server(() => {
    expect filed("file", "BATCH\nSHEET B/1\nMATCHES A/1\nMATCHES C/1") == "#1 #2"
    before = send("file", "SEQUENCE")
    play(
      "file",
      """
        > SEPARATE A/1 C/1
          #1 B/1 matches A/1
          #2 B/1 matches C/1
        CONFLICT Other matches would still join A/1 and C/1. Nothing was saved.
        > DROP #1
        ERR No sheet is open. Begin one with SHEET.
        """,
    )
    expect last_line("file", "SHEET A/1 Ash\nABOVE B/1\nSUBMIT")
      == "CONFLICT A/1 would be older than itself. Nothing was saved."
    expect send("file", "DROP +2") == "ERR No sheet is open. Begin one with SHEET."
    expect send("file", "SEQUENCE") == before
  })
}

test "after BATCH, a file carries on past a conflict, and may drop its own lines" {
  with_server(() => {
    expect filed("file", "BATCH\nSHEET A/2\nABOVE A/1") == "#1"
    _ = send("file", "SHEET A/1\nABOVE A/2")
    play(
      "file",
      """
        > SUBMIT
          +1 A/1 lies above A/2
          #1 A/2 lies above A/1
        CONFLICT A/1 would be older than itself. Nothing was saved.
        > DROP #1
        ERR No sheet is open. Begin one with SHEET.
        """,
    )
    _ = send("file", "SHEET H/1\nABOVE H/2\nDROP +1\nABOVE H/3")
    expect send("file", "SUBMIT") == "  #2 H/1 lies above H/3\nOK Accepted."
    expect send("file", "SHEET H/4 Clay\nQUIT").ends_with("\nBYE The sheet for H/4 wasn't saved.")
  })
}

test "after BATCH, SUBMIT ends a sheet that can't be saved" {
  with_server(() => {
    set_disk_fault(:full)
    expect last_line("file", "BATCH\nSHEET A/1 Ash\nSUBMIT")
      .starts_with("ERR The server couldn't confirm")
    set_disk_fault(:ok)
    expect send("file", "SHEET A/2 Sand\nSUBMIT")
      .ends_with("open.\n  #1 A/2 is described as: Sand\nOK Accepted.")
  })
}

test "QUIT tells of an unsaved sheet only after BATCH" {
  with_server(() => {
    expect send("file", "BATCH\nSHEET A/1 Ash\n{each("", "ABOVE ?", "SHEET A/2")}\nQUIT")
      .ends_with("\nBYE The sheet for A/1 wasn't saved.")
    expect send("empty", "BATCH\nQUIT").ends_with("\nBYE Goodbye.")
    expect send("ann", "SHEET A/1 Ash\nQUIT").ends_with("\nBYE Goodbye.")
    expect send("bo", "SEQUENCE") == "OK Nothing is recorded yet."
  })
}

test "BATCH is refused while a sheet is open, and another connection's doesn't count" {
  with_server(() => {
    expect send("file", "BATCH") == batch_began
    expect send("ann", "SHEET G/1 Ash\nBATCH")
      .ends_with("\nERR SUBMIT or CANCEL the open sheet first.")
    expect send("ann", "SAMPLE S3 1,000 2,000").starts_with("ERR ")
    expect send("ann", "SUBMIT") == "  #1 G/1 is described as: Ash\nOK Accepted."
  })
}

test "HELP lists BATCH, which is refused during a conflict" {
  with_server(() => {
    meet_two_loops()
    expect send("bo", "HELP").contains("\n  BATCH ")
    expect send("bo", "BATCH").starts_with("ERR Resolve the conflict first")
    expect send("bo", "SUBMIT").ends_with("DROP one of these, or CANCEL.")
  })
}

test "when three files close a loop at once, one sheet is skipped and the rest are loaded" {
  with_server(() => {
    replies = simulate(only: [], () => tasks.map_index(3, i => {
      send("file-{i}", "BATCH\nSHEET A/{i}\nABOVE A/{(i + 1) % 3}\nSUBMIT\nSHEET B/{i} Ash\nSUBMIT")
    }))

    expect replies.count(reply => reply.contains("Nothing was saved.")) == 1
    expect replies.all(reply => reply.ends_with("is described as: Ash\nOK Accepted."))
    expect send("ann", "SEQUENCE").count("lies above") == 2
  })
}

test "whatever fails, each sheet of a file is saved whole or not at all, and a confirmed one is kept" {
  with_server(() => {
    sheets = List.filled_by(3, n => "SHEET A/{n} Ash\nABOVE A/{n + 1}\nSAMPLE S{n} {n} 9\nSUBMIT")
    replies = simulate(() => send("file", "BATCH\n{sheets.join("\n")}"))

    for n in 0..sheets.size {
      saved = send("reader", "SHOW A/{n}").lines().count(line => line.starts_with("  #"))
      expect saved == 3 or (saved == 0 and not replies.contains("sample S{n}\nOK Accepted."))
    }
  })
}
