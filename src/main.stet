// median --listen HOST:PORT
//
// Finds the exact median and percentiles of the claims that four regions hold, and how many are
// under an amount, by asking the regions counting questions. A FIND may combine several portfolios.
// REGION_TOKENS and ANALYST_TOKENS say who may call. README.md describes the protocol.

import cli
import net
import tasks
import server/listener
import ./callers
import ./survey { Shared }
import ./talk

data Options is cli.Cli {
  listen: net.Address,  // where regions and analysts connect
}

// The survey is only reached through a connection, whose claims say who may do what.
claim never uses Shared except [talk.handle_connection]

// The exit code is 2 for a bad setting, and 1 for any other failure.
fn main() {
  with Shared = survey.new() { serve() }
}

// This is apart from main so that a test can start from a survey that would take long to reach.
fn serve() {
  Options { listen: address } = cli.read<Options>("median")
  known = callers.from_env()
  has_listened = listener.serve(
    address.host,
    address.port,
    talk.options,
    port => Console.line("listening on {address.line_with_port(port)}"),
    connection => talk.handle_connection(edit connection, known),
    talk.send_goodbye,
  )
  if not has_listened { tasks.quit(1) }
}
