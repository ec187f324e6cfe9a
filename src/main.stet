// noise-maps --listen HOST:PORT
//
// Predicts a site's noise at nearby homes, and streams maps of it. README.md has the protocol.

import cli
import net
import tasks
import server/listener
import ./closing
import ./limits
import ./raise
import ./room { Ledger, Room }
import ./schedule
import ./session
import ./survey
import ./talk

// Slow calls are only worked out on a helper thread, so they don't hold up others' homes.
claim before schedule.find(_, _) inside session.in_background { true }
claim before raise.find(_, _) inside session.in_background { true }
claim before survey.read_square(_, _) inside session.in_background { true }

data Options is cli.Cli {
  listen: net.Address,  // where clients connect
}

// The exit code is 2 for a bad option, and 1 for any other failure.
fn main() {
  with Room = Ledger.for_process() { serve() }
}

fn serve() {
  Options { listen: address } = cli.read<Options>("noise-maps")

  // Unless it's given a number, the listener lets in a few more than fit, from new addresses.
  max_connections = limits.listening.effective_max_connections()
  has_listened = listener.serve(
    address.host,
    address.port,
    listener.Options { ..limits.listening, max_connections },
    port => Console.line("listening on {address.line_with_port(port)}"),
    connection => talk.handle_connection(edit connection),
    closing.send_goodbye,
  )
  if not has_listened { tasks.quit(1) }
}
