// Writing a sheet, and having it saved.
import server/scenarios { power_loss, set_disk_fault, start, wait, write_bytes }
import ../main { filed, last_line, play, send, with_server }

with scenarios

test "a sheet is written, corrected and accepted" {
  with_server(
    () => play(
      "ann",
      """
        > sheet a/1 Brown   sand
          +1 A/1 is described as: Brown sand
        OK The sheet for A/1 is open.
        > ABOVE A/22
        OK +2 A/1 lies above A/22
        > DROP +2
        OK Dropped +2 A/1 lies above A/22
        > DROP +2
        ERR The sheet has no line +2.
        > CUTS A/2
        OK +3 A/1 cuts A/2
        > CUTS A/2
        OK +3 A/1 cuts A/2
        > MATCHES A/3
        ERR A deposit can only match one in another trench.
        > REVIEW
          +1 A/1 is described as: Brown sand
          +3 A/1 cuts A/2
        OK SUBMIT or CANCEL this.
        > SHOW A/1
        ERR No record mentions A/1.
        > SUBMIT
          #1 A/1 is described as: Brown sand
          #2 A/1 cuts A/2
        OK Accepted.
        > SUBMIT
        ERR No sheet is open. Begin one with SHEET.
        > QUIT
        BYE Goodbye.
        """,
    )
  )
}

test "a sheet with no lines records nothing, not even its deposit" {
  with_server(() => {
    expect last_line("ann", "SHEET W/1\nSUBMIT") == "OK Nothing changed."
    expect send("ann", "SHOW W/1") == "ERR No record mentions W/1."
  })
}

test "records that are nearly alike aren't repeats" {
  with_server(() => {
    sand = "Rooibruin sand met skulpe en geërodeerde"
    expect filed("ann", "SHEET W/1 {sand} been") == "#1"
    expect filed("ann", "SHEET W/1 {sand} kalk") == "#2"
    _ = send("ann", "SHEET W/1 {sand} been")
    expect send("ann", "SUBMIT")
      == "  Already recorded: #1 W/1 is described as: {sand} been\nOK Nothing changed."

    expect filed("ann", "SHEET W/2 W/3") == "#3"
    expect filed("ann", "SHEET W/2\nABOVE W/3") == "#4"
    expect filed("ann", "SHEET W/2\nCUTS W/3") == "#5"
  })
}

test "lines meant for a second sheet never land on one that was left open" {
  with_server(() => {
    replies = send("ann", "SHEET A/1\nABOVE A/2\nSHEET A/5\nABOVE A/6\nSUBMIT")
    expect replies.count("ERR SUBMIT or CANCEL the open sheet first.") == 2
    expect replies.ends_with("first.\n  #1 A/1 lies above A/2\nOK Accepted.")
  })
}

test "a second SHEET closes the open sheet even if it can't be read" {
  with_server(() => {
    second = each("SHEET A5", "SHEET A/5 {"x".repeat(501)}", "SHEET A/5 {"x".repeat(2_000)}")
    replies = send("ann", "SHEET A/1\nABOVE A/2\n{each("", "\u{feff}")}{second}\nABOVE A/6\nSUBMIT")
    expect replies.ends_with("first.\n  #1 A/1 lies above A/2\nOK Accepted.")
  })
}

// The refused line may be well formed, misworded, too long or not text at all.
test "any line that begins with SHEET closes the open sheet, and other slips don't" (
  rest: List<u8>,
  is_long: Bool,
) {
  with_server(() => {
    tail = concat([rest.filter(byte => byte != '\n'), if is_long { "x".repeat(2_000) } else { "" }])
    for start in ["SHEET ", " \tSheet\t", "sheet A/5 "] {
      expect after_refusal(concat([start, tail])) == "ERR SUBMIT or CANCEL the open sheet first."
    }

    for start in ["ABOVE ? ", "SHEETS "] {
      expect after_refusal(concat([start, tail])) == "OK +1 A/1 lies above A/6"
    }
  })
}

// Sends a line that an open sheet has to refuse, and returns the reply to the next observation.
fn after_refusal(line: [u8]) -> Text {
  expect send("ann", "SHEET A/1") == "OK The sheet for A/1 is open."
  expect write_bytes("ann", concat([line, "\n"]), 10s).bytes().starts_with("ERR ")
  reply = send("ann", "ABOVE A/6")
  expect send("ann", "CANCEL") == "OK Canceled."
  reply
}

test "an accepted sheet survives a power failure, and sending it again adds nothing" {
  with_server(() => {
    expect filed("ann", "SHEET A/1\nABOVE A/2") == "#1"
    power_loss()
    start([])
    expect send("bo", "SHEET A/1\n\nABOVE A/2\r\nSUBMIT")
      .ends_with("  Already recorded: #1 A/1 lies above A/2\nOK Nothing changed.")
  })
}

test "a sheet that can't be saved stays open, and can be submitted again" {
  with_server(() => {
    set_disk_fault(:full)
    expect last_line("ann", "SHEET A/1\nABOVE A/2\nSUBMIT")
      .starts_with("ERR The server couldn't confirm")
    expect send("bo", "SEQUENCE") == "OK Nothing is recorded yet."
    set_disk_fault(:ok)
    expect send("ann", "SUBMIT") == "  #1 A/1 lies above A/2\nOK Accepted."
  })
}

test "of sheets that are sent together, each is acknowledged before the next is saved" {
  with_server(() => {
    expect send("ann", "SEQUENCE") == "OK Nothing is recorded yet."
    set_disk_fault(:slow(1s))
    sheets = List.filled_by(9, i => "SHEET A/{i} Sand\nSUBMIT\n").join("")
    var heard = write_bytes("ann", sheets, 1s).bytes().utf8_lossy()
    wait(3s)
    heard += write_bytes("ann", "", 100ms).bytes().utf8_lossy()
    power_loss()
    set_disk_fault(:ok)
    start([])

    saved = send("bo", "SEQUENCE").count("Sand")
    expect 2 <= saved < 9
    expect saved - 1 <= heard.count("OK Accepted.") <= saved
  })
}
