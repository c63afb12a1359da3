// These tests run the real main on a simulated network, disk and clock.
import server/scenarios { power_loss, start, write_bytes }

with scenarios

const greeting = "OK Cave layer recording.\n"

fn with_server(scenario: fn()) {
  scenarios.run(main, settings: ["--listen", "127.0.0.1:8090"], scenario)
}

// Sends lines on the named connection, which stays open, and returns the replies without the
// greeting.
fn send(connection: Str, lines: Str) -> Text {
  write_bytes(connection, "{lines}\n", 10s).bytes().utf8_lossy().trim_prefix(greeting).trim_end()
}

test "an accepted sheet survives a power failure" {
  with_server(() => {
    expect send("ann", "sheet a/1 Brown sand")
      == "  #1 A/1 is described as: Brown sand\nOK Accepted."
    power_loss()
    start([])
    expect send("bo", "SHOW A/1") == "  #1 A/1 is described as: Brown sand\nOK"
    expect send("bo", "SHOW A/2") == "ERR No record mentions A/2."
  })
}

test "a stranger's first line has to be a command, but an excavator's slip is forgiven" {
  with_server(() => {
    reply = write_bytes("stranger", "EHLO cave\nSHOW A/1\n", 1s)
    expect reply.bytes() == "{greeting}ERR That isn't a command.\n"
    expect reply.is_closed()

    expect send("ann", "SHOW A/1") == "ERR No record mentions A/1."
    expect send("ann", "SHWO A/1") == "ERR That isn't a command."
    expect send("ann", "x".repeat(2_000)) == "ERR That line is too long."
    expect send("ann", "SHOW") == "ERR Write it as: SHOW deposit"
  })
}
