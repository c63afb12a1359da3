// cave --listen HOST:PORT [--data DIR]
//
// Records a cave's deposits in a dialogue over TCP. README.md lists the commands.
import cli
import net
import system
import tasks
import server/listener
import server/saved_state
import ./changes
import ./dialogue
import ./reply
import ./state { database }
import ./talk

// **One way in.** The records change only when an excavator submits something.
claim never uses saved_state.Database.change except [talk.submit]
claim never uses state.State.file except [changes.submit]
claim never uses state.State.withdraw except [changes.submit]

// **Every ERR counts.** The dialogue hears of each refusal, which may spoil its sheet.
claim never uses reply.refused except [dialogue.Dialogue.refuse]

data Options is cli.Cli {
  listen: net.Address,  // where excavators connect
  data: cli.File?,      // the folder that holds the records (data by default)
}

fn serve(address: net.Address) {
  has_listened = listener.serve(
    address.host,
    address.port,
    talk.options,
    port => Console.line("listening on {address.line_with_port(port)}"),
    connection => talk.handle_connection(edit connection),
    talk.send_goodbye,
  )
  if not has_listened { tasks.quit(1) }
}

// The exit code is 2 for a bad option, 3 if the data is in use, 4 if it's damaged, and 1 for any
// other failure.
fn main() {
  system.private_file_modes()  // so that this machine's other users can't read what it saves
  options = cli.read<Options>("cave")
  folder: Path = options.data?.path() else "data"
  with saved_state.Store = database.open_in(folder, saved_state.Options {}) {
    database.upkeep().run(() => serve(options.listen))
  }
}
