// Sends and receives whole messages on a connection.
import server/listener { Connection }
import ./message { Message }
import ./refusal { Cause, Refusal }

pub const max_body_size = 4096

// Reads the next frame. If it's malformed, this tells the peer why and returns none.
pub fn receive(edit connection: Connection) -> Message? fails listener.EndReason {
  header = connection.peek(message.header_size)
  body_size = message.body_size(header) else panic("the header is whole")
  if body_size > max_body_size {
    refuse(edit connection, :bad_length, header[0])
    connection.mark_idle()
    connection.flush()
    fail :too_long
  }

  frame = connection.read_exact(message.header_size + body_size)
  message.decode(frame) catch refusal {
    send(edit connection, :refused(refusal))
    none
  }
}

pub fn send(edit connection: Connection, outgoing: Message) fails listener.EndReason {
  connection.send(message.encode(outgoing))
}

pub fn refuse(edit connection: Connection, cause: Cause, culprit: u8) fails listener.EndReason {
  send(edit connection, :refused(Refusal { cause, culprit }))
}
