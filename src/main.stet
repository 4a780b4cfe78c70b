// assembler --listen HOST:PORT [--data DIR] [--quota-mb N]
//
// A queue that holds related messages until their set is complete. README.md has the protocol.
// If TOKENS is set, as in `TOKENS=shop:SECRET,billing:SECRET`, clients have to sign in.
import cli
import net
import system
import tasks
import server/config
import server/listener
import server/saved_state
import ./sign_in
import ./state { database }
import ./talk
import ./timers

type Megabytes = Int where 1 <= it <= 1 << 30

data Options is cli.Cli {
  listen: net.Address,          // where clients connect
  data: cli.File?,              // the folder that holds the queues (data by default)
  quota_mb: Megabytes = 1_024,  // how much one recipe may store
}

fn serve(address: net.Address, tokens: config.Tokens?, quota: Size) {
  has_listened = listener.serve(
    address.host,
    address.port,
    talk.options(),
    port => Console.line("listening on {address.line_with_port(port)}"),
    connection => talk.handle_connection(edit connection, tokens, quota),
    talk.send_goodbye,
    background: timers.run,
  )
  if not has_listened { tasks.quit(1) }
}

// The exit code is 2 for a bad option, 3 if the data is in use, 4 if it's damaged, and 1 for any
// other failure.
fn main() {
  system.private_file_modes()  // so that this machine's other users can't read what it saves
  options = cli.read<Options>("assembler")
  tokens = sign_in.read_tokens(options.listen)
  data: Path = options.data?.path() else "data"
  with saved_state.Store = database.open_in(data) {
    database.upkeep().run(() => serve(options.listen, tokens, options.quota_mb << 20))
  }
}
