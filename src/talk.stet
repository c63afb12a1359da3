// Handles one connection. A sheet is acknowledged only once it's safely on disk, and a report shows
// only what's on disk.
import cores
import error
import net
import server/listener
import server/rules
import server/saved_state
import ./changes { Change, does_as_asked }
import ./conclusions
import ./dialogue { Dialogue }
import ./drafts { Draft }
import ./protocol { Command }
import ./records { Deposit }
import ./refusal { Refusal }
import ./reply
import ./report
import ./state { database, State }

const max_line_size = 1_024

// About the most memory that a report takes, for each record on file.
const report_bytes_per_record = 1_500

// People type into this dialogue between spells of digging, so they may be silent for a long time.
pub const options: listener.Options = listener.Options {
  idle_timeout: 1h,
  request_read_timeout: 5m,
  shutdown_timeout: 4s,
  files_per_connection: 0,
}

pub fn handle_connection(edit connection: listener.Connection) {
  connection.send(reply.ok("Cave layer recording. HELP lists the commands."))
  var dialogue = Dialogue(), has_given_command = false
  loop {
    connection.mark_idle()  // A shutdown doesn't wait for a connection that is between commands.
    {
      command = read_command(edit connection, edit dialogue) else {
        if dialogue.unsaved_sheet() is some(farewell) { connection.send(farewell) }
        return
      }

      has_given_command = true
      action = dialogue.answer(command)

      // `send` holds replies back while more input is waiting, and a save or a report may be slow.
      if action is not :say(_) { connection.flush() }
      match action {
        :say(text) => connection.send(text)
        :submit(draft) => connection.send(submit(edit dialogue, draft))
        :recheck(draft) => send_review(edit connection, edit dialogue, draft)
        :sequence => send_sequence(edit connection)
        :show(deposit) => send_deposit(edit connection, deposit)
        :quit(farewell) => return connection.send(farewell)
      }
    } catch Refusal(reason) {
      connection.send(dialogue.refuse(reason))

      // A stranger may be speaking another protocol, so its later lines mustn't run as commands.
      if not has_given_command
          and reason is :unknown_command | :line_too_long | :not_text | :carriage_return {
        return
      }
    }
  }
}

// Returns none once the client has closed its sending side, and has no line left to answer. Blank
// lines are passed over, since they may divide the sheets of a file.
fn read_command(edit connection: listener.Connection, edit dialogue: Dialogue) -> Command? {
  loop {
    // An overlong line may be cut off too, so the reply depends on how the line turns out to end.
    line = connection.read_line(max_line_size) catch :too_long | :closed {
      dialogue.note_unread_line(connection.buffered())
      match discard_to_ending(edit connection) {
        :newline => fail Refusal.line_too_long
        :closed_after_text => fail Refusal.no_newline
        :closed_after_blank => return none
      }
    }

    if protocol.is_blank(line) {
      connection.mark_idle()
      continue
    }

    return protocol.parse(line) catch reason {
      dialogue.note_unread_line(line)
      fail reason
    }
  }
}

// How a line that couldn't be read came to an end.
type Ending =
  | newline             // It was whole, so it must have been too long.
  | closed_after_text   // The client closed partway through it.
  | closed_after_blank  // The client closed between lines, or after nothing but spaces.

// Throws the line away, however long it is, without keeping it all in memory.
fn discard_to_ending(edit connection: listener.Connection) -> Ending {
  var is_blank = protocol.is_blank(connection.buffered())
  while not connection.buffered().has('\n') {
    connection.skip(connection.buffered_size())
    connection.fill_buffer() catch :closed {
      return if is_blank { :closed_after_blank } else { :closed_after_text }
    }

    is_blank = is_blank and connection.buffered().trim().is_empty()
  }

  connection.skip_line()
  :newline
}

fn submit(edit dialogue: Dialogue, draft: Draft) -> Text {
  outcome = database.change(rules.no_caller(), (state, _) => {
    // The change does nothing but what the draft asks for.
    claim if succeeds {
      match result {
        :conflict(_) => identical(state, old state)
        :accepted(receipt) => does_as_asked(old state, state, Change.of(draft, old state), receipt)
          and every entry in receipt.withdrawn { draft.subject.rules_out(entry, state.accepted()) }
      }
    }

    changes.submit(edit state, draft)
  }) catch error.Error(failure) {
    Log.line("can't save a change: {failure}")
    fail Refusal.not_saved
  }

  dialogue.conclude(draft, outcome)
}

fn send_review(edit connection: listener.Connection, edit dialogue: Dialogue, draft: Draft) {
  claim never uses saved_state.Database.change

  found = work_out(edit connection, state => changes.conflict_now(state, draft))
  connection.send(dialogue.conclude_review(draft, found))
}

// The reply is sent a deposit at a time, since all of it may be far larger than the records.
fn send_sequence(edit connection: listener.Connection) {
  sequence = work_out(edit connection, state => Frozen.of(conclusions.accepted_sequence(state)))
  for deposit in sequence.oldest_first { connection.send(report.in_sequence(sequence, deposit)) }
  connection.send(report.end_of_sequence(sequence))
}

fn send_deposit(edit connection: listener.Connection, deposit: Deposit) {
  text = work_out(edit connection, state => report.show(state, deposit))
  connection.send(text)
}

// Works something out from the saved records, while other connections carry on.
fn work_out<T: Copy + Owned>(
  edit connection: listener.Connection,
  work: pure fn(State) -> T fails Refusal uses nothing,
) -> T {
  connection.reserve_memory(database.state().filed.size() * report_bytes_per_record)
  saved = database.state()
  cores.compute(() => work(saved)) else fail listener.EndReason.aborted
}

pub fn send_goodbye(socket: net.Conn, reason: listener.EndReason) {
  message = match reason {
    :full => "The server is too busy."
    :idle => "The connection was silent for too long."
    :draining => "The server is shutting down."
    :too_long | :stopped(_) | :closed | :aborted => return
  }

  _ = Net.write(socket, reply.bye(message))
}
