// How lines are read, and how a connection ends.
import server/scenarios { send_sigterm, wait, write_bytes }
import ../main { batch_began, greeting, send, with_server }

with scenarios

test "a stranger's first line has to be a command, but an excavator's slip is forgiven" {
  with_server(() => {
    reply = write_bytes("stranger", "EHLO cave\nSHOW A/1\n", 1s)
    expect reply.bytes() == "{greeting}ERR That isn't a command. HELP lists them.\n"
    expect reply.is_closed()

    expect send("ann", "SHOW A/1") == "ERR No record mentions A/1."
    expect send("ann", "SHWO A/1") == "ERR That isn't a command. HELP lists them."
    expect send("ann", "x".repeat(2_000)) == "ERR That line is too long."
    expect send("ann", "SHOW") == "ERR Write it as: SHOW deposit"
  })
}

test "a misspelled command is forgiven only after one that was well formed" {
  with_server(() => {
    not_a_command = "ERR That isn't a command. HELP lists them.\n"
    expect send("ann", "SHEET W6").starts_with("ERR Name a deposit as TRENCH/NAME")
    reply = write_bytes("ann", "SHET W/6\n", 1s)
    expect reply.bytes() == not_a_command
    expect reply.is_closed()

    replies = send("bo", "SHEET W/6\nSHET W/7\nABOVE W/8\nSUBMIT")
    expect replies.count("ERR") == 1 and replies.contains(not_a_command)
    expect replies.ends_with("\n  #1 W/6 lies above W/8\nOK Accepted.")
  })
}

test "a first line with a carriage return inside it ends the connection, as one that isn't text does" {
  with_server(() => {
    reply = write_bytes("file", "BATCH\rSHEET A/1\nSHOW A/1\n", 1s)
    expect reply.bytes() == "{greeting}ERR That line has a carriage return inside it.\n"
    expect reply.is_closed()
  })
}

test "a line may end in a carriage return and a newline, but not in a carriage return alone" {
  with_server(() => {
    lines = ["SHEET V/2 Ash", "ABOVE V/3", "SAMPLE V2 100 200"]
    expect send("file", "BATCH") == batch_began
    expect send("file", lines.join("\r")) == "ERR That line has a carriage return inside it."
    expect send("file", "SUBMIT") == "ERR No sheet is open. Begin one with SHEET."
    expect send("file", "{lines.join("\r\n")}\r\nSUBMIT\r").lines().last_items(4) == [
      "  #1 V/2 is described as: Ash",
      "  #2 V/2 lies above V/3",
      "  #3 V/2 is dated to 100-200 years by sample V2",
      "OK Accepted.",
    ]
  })
}

test "a byte order mark is ignored at the start of any line" {
  with_server(() => {
    replies = send("file", "\u{feff}BATCH\n\u{feff}SHEET V/4 Sand\nABOVE V/2\nSUBMIT")
    expect replies.starts_with(batch_began) and not replies.contains("ERR")
    expect replies.ends_with(
      "  #1 V/4 is described as: Sand\n  #2 V/4 lies above V/2\nOK Accepted."
    )
    expect send("ann", "SHEET V/5") == "OK The sheet for V/5 is open."
    expect send("ann", "\u{feff}SHEET V6").starts_with("ERR Name a deposit as TRENCH/NAME")
    expect send("ann", "ABOVE V/2") == "ERR SUBMIT or CANCEL the open sheet first."
  })
}

test "a byte order mark counts toward a line's length, and is otherwise as if it weren't there" {
  with_server(() => {
    expect send("ann", "\u{feff}\n\u{feff}{"SHOW A/1".pad_end(1_021)}")
      == "ERR No record mentions A/1."
    expect send("ann", "\u{feff}{"SHOW\rA/1".pad_end(1_022)}") == "ERR That line is too long."
  })
}

test "a silent client is told why it's sent away, and its open sheet isn't accepted" {
  with_server(() => {
    expect send("ann", "SHEET A/1\nABOVE A/2").ends_with("OK +1 A/1 lies above A/2")
    wait(61m, jumps: 10)
    expect write_bytes("ann", "", 1s).bytes() == "BYE The connection was silent for too long.\n"

    expect send("bo", "SEQUENCE") == "OK Nothing is recorded yet."
    send_sigterm()
    expect write_bytes("bo", "", 1s).bytes() == "BYE The server is shutting down.\n"
  })
}
