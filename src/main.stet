// court --listen HOST:PORT
//
// The Court of Reversals, a game for one to five players who connect with a line-by-line client.

import cli
import net
import tasks
import server/listener
import ./clients { Clients }
import ./court { Court }
import ./courthouse { Shared }
import ./session { Session }
import ./talk

data Options is cli.Cli {
  listen: net.Address,  // where players connect
}

// Games are only dealt where the seeds are proved to be fresh.
claim never uses Session.deal except [Court.start]

// Clients are only read by way of the methods that secrecy.stet has a proof for.
claim never uses Clients.of except [Court.act, Court.leave, Court.disconnect, Court.resume]

claim never uses Clients.final_scores except [
  Court.act,
  Court.leave,
  Court.disconnect,
  Court.resume,
]

// The exit code is 2 for a bad option, and 1 for any other failure.
fn main() {
  Options { listen: address } = cli.read<Options>("court")
  with Shared = courthouse.new() {
    has_listened = listener.serve(
      address.host,
      address.port,
      talk.options,
      port => Console.line("listening on {address.line_with_port(port)}"),
      connection => talk.handle_connection(edit connection),
      talk.send_goodbye,
      background: courthouse.sweep,
    )
    if not has_listened { tasks.quit(1) }
  }
}
