// Serves one connection, a request at a time.
import server/listener { Connection }
import ./wire

pub fn serve(edit connection: Connection) fails listener.EndReason {
  loop {
    connection.mark_idle()
    request = wire.receive(edit connection) else continue
    match request {
      :register(extension) => wire.send(edit connection, :registered(extension))
      else => wire.refuse(edit connection, :out_of_turn, request.kind().code)
    }
  }
}
