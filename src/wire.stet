// Sends and receives whole messages on a connection.
import server/listener { Connection }
import ./message { Message }
import ./refusal { Cause, Refusal }

pub const max_body_size = 4096

// Returns whether enough has arrived that `receive` won't wait for the peer.
pub fn can_receive(connection: Connection) -> Bool {
  body_size = message.body_size(connection.buffered()) else return false
  body_size > max_body_size or connection.buffered_size() >= message.header_size + body_size
}

// Reads the next frame. If it's malformed, this tells the peer why and returns none.
pub fn receive(edit connection: Connection) -> Message? fails listener.EndReason {
  // It returns just the message that the bytes which it took hold, and misses none.
  claim if succeeds {
    any Connection.read_exact returned frame {
      connection.consumed == old connection.consumed + frame
        and every sent: Message { (result == sent) == message.carries(frame, sent) }
    }
  }

  // It takes as many bytes as the header gives, and only gives up on a frame that's too large.
  claim before Connection.read_exact(_, size) {
    any Connection.peek returned header {
      header.size == 3 and size == 3 + 256 * header[1] + header[2]
    }
  }

  claim if fails {
    Connection.peek failed _
      or Connection.read_exact failed _
      or Connection.send failed _
      or any send(_, sent) returned _ { sent is :refused(refusal) and is_oversized(refusal) }
  }

  // It sends nothing but the decoder's refusal of those bytes, or a refusal of their size.
  claim if succeeds {
    send.calls.size == if result is none { 1 } else { 0 }
  }

  claim before message.decode(frame) { last Connection.read_exact returned frame }
  claim before send(_, sent) {
    sent is :refused(refusal) and (message.decode failed refusal or is_oversized(refusal))
  }

  is_awaited = not can_receive(connection)
  header = connection.peek(message.header_size)
  body_size = message.body_size(header) else panic("the header is whole")
  if body_size > max_body_size {
    refuse(edit connection, :bad_length, header[0])
    connection.mark_idle()
    connection.flush()
    fail :too_long
  }

  // The listener times a frame that it waited for until there's a reply, and a DIAL has none while
  // it rings. This stops that clock, so that the next frame has its own time.
  if is_awaited {
    _ = connection.peek(message.header_size + body_size)
    connection.mark_idle()
  }

  frame = connection.read_exact(message.header_size + body_size)
  message.decode(frame) catch refusal {
    send(edit connection, :refused(refusal))
    none
  }
}

spec fn is_oversized(refusal: Refusal) -> Bool {
  any Connection.peek returned header {
    header.size == 3
      and 256 * header[1] + header[2] > 4096
      and refusal == Refusal { cause: :bad_length, culprit: header[0] }
  }
}

pub fn send(edit connection: Connection, outgoing: Message) fails listener.EndReason {
  claim Connection.send.calls.size == 1
  claim before Connection.send(_, frame) { message.carries(frame, outgoing) }
  claim succeeds == (Connection.send never failed)

  connection.send(message.encode(outgoing))
}

pub fn refuse(edit connection: Connection, cause: Cause, culprit: u8) fails listener.EndReason {
  claim before send(_, sent) { sent == :refused(Refusal { cause, culprit }) }

  send(edit connection, :refused(Refusal { cause, culprit }))
}
