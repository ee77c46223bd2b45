// zones --listen HOST:PORT [--data DIR]
//
// Finds the zone that holds a point, and previews redrawn maps. README.md describes the protocol.
import cli
import net
import system
import tasks
import server/listener
import server/saved_state
import ./border_edits { BorderEdit }
import ./memory
import ./protocol
import ./queries
import ./shapes { Shape }
import ./state { State, database }
import ./talk
import ./work { stoppable }

// Work that may need much memory can be stopped without ending the connection and losing its draft.
claim before protocol.parse inside stoppable { true }
claim before queries.run inside stoppable { true }
claim before Shape.new inside stoppable { true }
claim before BorderEdit.apply inside stoppable { true }
claim before State.preview inside stoppable { true }
claim before saved_state.Database.change inside stoppable { true }

data Options is cli.Cli {
  listen: net.Address,  // where clients connect
  data: cli.File?,      // the folder that holds the zones and addresses (data by default)
}

fn serve(address: net.Address) {
  has_listened = listener.serve(
    address.host,
    address.port,
    talk.options,
    port => Console.line("listening on {address.line_with_port(port)}"),
    connection => talk.handle_connection(edit connection),
    talk.send_goodbye,
  )
  if not has_listened { tasks.quit(1) }
}

// The exit code is 2 for a bad option, 3 if the data is in use, 4 if it's damaged, and 1 for any
// other failure.
fn main() {
  claim before listener.serve { memory.check_can_serve returned _ }

  system.private_file_modes()  // so that this machine's other users can't read the addresses
  options = cli.read<Options>("zones")
  folder: Path = options.data?.path() else "data"
  with saved_state.Store = database.open_in(folder, saved_state.Options {}) {
    memory.check_can_serve()
    database.upkeep().run(() => serve(options.listen))
  }
}
