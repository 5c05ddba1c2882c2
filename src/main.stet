// A switch that offers an intercom network's calls to its terminals. README.md has the protocol.
must only panic explicitly

import cli
import net
import tasks
import server/listener
import ./exchange { Exchange }
import ./session
import ./wire

// Only sessions send replies or reach the exchange, so their claims are about the whole switch.
claim never uses listener.Connection.send except [wire.send]
claim never uses listener.Connection.send_while_reading
claim never uses wire.send except [session.serve]
claim never uses Exchange except [session.serve]

type TimeLimit = Duration where it > 0s

data Options is cli.Cli {
  listen: net.Address,          // where terminals and callers connect
  ring_time: TimeLimit = 30s,   // how long an offer may go without a response
  talk_time: TimeLimit = 120s,  // how long a call may stay connected after its answer
}

fn main() {
  Options { listen: address, ring_time, talk_time } = cli.read<Options>("switch")
  times = session.Times { ring: ring_time, talk: talk_time }
  with Exchange = exchange.new() {
    has_listened = listener.serve(
      address.host,
      address.port,
      session.options,
      port => Console.line("listening on {address.line_with_port(port)}"),
      connection => session.serve(edit connection, times),
      (_, _) => {},  // The protocol has no message for the end of a connection.
    )
    if not has_listened { tasks.quit(1) }
  }
}
