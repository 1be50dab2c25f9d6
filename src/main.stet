// Collects an apartment tower's elevator records over UDP, and serves reports on the waits over
// TCP. README.md has both protocols.
import cli
import keys
import net
import system
import tasks
import server/config
import server/listener
import server/saved_state
import server/saved_state_disk
import ./collector
import ./committee
import ./records { Name }
import ./state { database }

type Controllers = List<Name> where it.size > 0

// Reconstructs the waits for a tower's elevators. CONTROLLER_KEY is the key that the controllers
// sign with, and COMMITTEE_TOKENS has a NAME:TOKEN for each reader, separated by commas.
data Options {
  collect: net.Address,      // where the controllers send their records, over UDP
  listen: net.Address,       // where the committee connects, over TCP
  data: cli.File,            // the folder that holds the records
  controllers: Controllers,  // each controller whose records a wait depends on
}

Options is cli.Cli { controllers as "--controller NAME" }

fn controller_key() -> keys.Key {
  if Keys.get("CONTROLLER_KEY") is some(key) and keys.has_min_size(key, 16) { return key }
  fail config.exit_error(2, "set CONTROLLER_KEY to a secret of at least 16 bytes")
}

fn collect(socket: net.Socket, key: keys.Key, controllers: [Name]) {
  collector.serve(socket, key, controllers)
  if tasks.is_canceled() { return }
  Log.line("the controllers' socket failed")
  tasks.quit(1)
}

fn serve(options: Options, key: keys.Key, tokens: config.Tokens) {
  // These two claim who may write and who may read, and there's no other way to the data.
  claim never uses saved_state.Store except [collector.handle_datagram, committee.handle_connection]

  socket = net.listen_udp(options.collect.host, options.collect.port)
  has_listened = listener.serve(
    options.listen.host,
    options.listen.port,
    committee.options,
    port => Console.line("listening on {options.listen.line_with_port(port)}"),
    connection => committee.handle_connection(edit connection, tokens, options.controllers),
    committee.send_goodbye,
    background: () => collect(socket, key, options.controllers),
  )
  if not has_listened { tasks.quit(1) }
}

// The exit code is 2 for a bad setting, 3 if the data is in use, 4 if it's damaged, and 1 for any
// other failure.
fn main() {
  system.private_file_modes()  // The records show when residents come and go.
  options = cli.read<Options>("elevator")
  key = controller_key()
  tokens = config.tokens_from_env("COMMITTEE_TOKENS")
  with saved_state.Store = saved_state_disk.open_in(database, options.data.path()) {
    database.upkeep().run(() => serve(options, key, tokens))
  }
}
