// Collects an apartment tower's elevator records over UDP. README.md has the protocol.
import cli
import keys
import net
import serving
import system
import tasks
import server/config
import server/saved_state
import server/saved_state_disk
import ./collector
import ./records { Name }
import ./state { database }

type Controllers = List<Name> where it.size > 0

// Reconstructs the waits for a tower's elevators. CONTROLLER_KEY is the key that the controllers
// sign with.
data Options {
  collect: net.Address,      // where the controllers send their records, over UDP
  data: cli.File,            // the folder that holds the records
  controllers: Controllers,  // each controller whose records a wait depends on
}

Options is cli.Cli { controllers as "--controller NAME" }

fn controller_key() -> keys.Key {
  if Keys.get("CONTROLLER_KEY") is some(key) and keys.has_min_size(key, 16) { return key }
  fail config.exit_error(2, "set CONTROLLER_KEY to a secret of at least 16 bytes")
}

fn serve(options: Options, key: keys.Key) {
  _serving = serving.begin()
  socket = net.listen_udp(options.collect.host, options.collect.port)
  Console.line("collecting on {options.collect}")
  tasks.cancel_when(
    () => collector.serve(socket, key, options.controllers),
    () => { _ = Signal.wait_for_term() },
  )
}

// The exit code is 2 for a bad setting, 3 if the data is in use, 4 if it's damaged, and 1 for any
// other failure.
fn main() {
  system.private_file_modes()  // The records show when residents come and go.
  options = cli.read<Options>("elevator")
  key = controller_key()
  with saved_state.Store = saved_state_disk.open_in(database, options.data.path()) {
    database.upkeep().run(() => serve(options, key))
  }
}
