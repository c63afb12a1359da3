// Handles one connection. A reply is any number of indented lines, and then one that isn't.
import error
import net
import server/listener
import server/rules
import ./protocol { Command }
import ./records { Record }
import ./refusal { Refusal }
import ./state { database }

const max_line_size = 1_024

// People type into this dialogue between spells of digging, so they may be silent for a long time.
pub const options: listener.Options = listener.Options {
  idle_timeout: 1h,
  request_read_timeout: 5m,
  shutdown_timeout: 4s,
  files_per_connection: 0,
}

pub fn handle_connection(edit connection: listener.Connection) {
  connection.send("OK Cave layer recording.\n")
  var has_given_command = false
  loop {
    connection.mark_idle()  // A shutdown doesn't wait for a connection that is between commands.
    command = read_command(edit connection) catch Refusal(reason) {
      connection.send("ERR {reason.explain()}\n")

      // A stranger may be speaking another protocol, so its later lines mustn't run as commands.
      if not has_given_command and reason is :unknown_command | :line_too_long { return }
      continue
    }

    has_given_command = true
    reply = respond(command) catch e {
      match e {
        Refusal(reason) => "ERR {reason.explain()}"
        error.Error(failure) => {
          Log.line("can't save a change: {failure}")
          "ERR The server couldn't confirm that this was saved."
        }
      }
    }

    connection.send("{reply}\n")
  }
}

fn read_command(edit connection: listener.Connection) -> Command {
  line = connection.read_line(max_line_size) catch :too_long {
    connection.skip_line()
    fail Refusal.line_too_long
  }

  protocol.parse(line)
}

fn respond(command: Command) -> Text {
  match command {
    :sheet(deposit, words) => {
      record = Record { deposit, finding: :description(words) }
      number = database.change(rules.no_caller(), (state, _) => state.file(record))
      "  #{number} {record.text()}\nOK Accepted."
    }
    :show(deposit) => {
      own = database.state().filed.all().to_list().filter(((_, it)) => it.record.deposit == deposit)
      if own.is_empty() { fail Refusal.no_such_deposit(deposit) }
      own.map(((number, it)) => "  #{number} {it.record.text()}\n").join("") + "OK"
    }
  }
}

pub fn send_goodbye(socket: net.Conn, reason: listener.EndReason) {
  match reason {
    :full => _ = Net.write(socket, "BYE The server is too busy.\n")
    :idle => _ = Net.write(socket, "BYE The connection was silent for too long.\n")
    :draining => _ = Net.write(socket, "BYE The server is shutting down.\n")
    :too_long | :stopped(_) | :closed | :aborted => {}
  }
}
