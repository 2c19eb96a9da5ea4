// topup --listen HOST:PORT --tokens FILE [--data DIR]
//
// A queue for phone credit orders that are unsafe to repeat. README.md describes the protocol.
import cli
import net
import system
import tasks
import server/listener
import server/rules
import server/saved_state
import server/saved_state_disk
import ./callers { Callers }
import ./connectors
import ./matching
import ./orders { Order }
import ./state { database, State }
import ./talk
import ./timers

// Each of these has one way in, so no other command or timer can do it.
claim never uses Order.start_job except [connectors.take_job]
claim never uses Order.record_answer except [connectors.answer]
claim never uses Order.record_listing except [matching.settle]
claim never uses Order.resolve except [talk.serve_staff]
claim never uses State.declare_carrier except [talk.serve_staff]
claim never uses State.save_line except [talk.serve_staff]
claim never uses State.begin_close except [talk.serve_staff]
claim never uses State.finish_close except [talk.serve_staff]
claim never uses State.add_order except [talk.serve_shop]
claim never uses Order.cancel except [talk.serve_shop]
claim never uses Order.acknowledge except [talk.serve_shop]

// Nor can a command be reached without the check of its caller's role.
claim never uses connectors.take_job except [talk.respond]
claim never uses connectors.answer except [talk.respond]
claim never uses talk.serve_staff except [talk.respond]
claim never uses talk.serve_shop except [talk.respond]

data Options is cli.Cli {
  listen: net.Address,  // where clients connect
  tokens: cli.File,     // the file that has each client's name, role and token
  data: cli.File?,      // the folder that holds the queue (data by default)
}

fn run_listener(address: net.Address, callers: Callers) {
  has_listened = listener.serve(
    address.host,
    address.port,
    talk.options,
    port => Console.line("listening on {address.line_with_port(port)}"),
    connection => talk.handle_connection(edit connection, callers),
    talk.send_goodbye,
    background: timers.run,
  )
  if not has_listened { tasks.quit(1) }
}

// The exit code is 2 for a bad setting, 3 if the data is in use, 4 if it's damaged, and 1 for any
// other failure.
fn main() {
  system.private_file_modes()  // so that this machine's other users can't read what it saves
  options = cli.read<Options>("topup")
  callers = Callers.load(options.tokens.path())
  data: Path = options.data?.path() else "data"
  with saved_state.Store = saved_state_disk.open_in(database, data) {
    if database.state().latest_save is none {
      database.change(rules.no_caller(), (state, _) => state.recall_latest_save())
    }

    database.upkeep().run(() => run_listener(options.listen, callers))
  }
}
