// These tests run the real main on a simulated network and clock.
import server/scenarios { write_bytes }
import ./message { Message }
import ./refusal { Cause, Refusal }

with scenarios

fn with_switch(scenario: fn()) {
  scenarios.run(main, settings: ["--listen", "127.0.0.1:8090"], scenario)
}

fn messages_in(bytes: [u8]) -> List<Message> {
  var messages = List<Message>(), rest = bytes
  while message.body_size(rest) is some(size) {
    messages.push(message.decode(rest[..message.header_size + size]))
    rest = rest[message.header_size + size..]
  }

  expect rest.is_empty()
  messages
}

// Writes to the named connection, which stays open, and returns what arrives within 200 ms.
fn send_bytes(name: Str, bytes: [u8]) -> List<Message> {
  messages_in(write_bytes(name, bytes, 200ms).bytes())
}

fn send(name: Str, request: Message) -> List<Message> { send_bytes(name, message.encode(request)) }

fn refused(cause: Cause, culprit: u8) -> Message { :refused(Refusal { cause, culprit }) }

test "a terminal registers, even if its frame arrives in pieces" {
  with_switch(() => {
    frame = message.encode(:register("101"))
    expect send_bytes("desk", frame[..2]) == []
    expect send_bytes("desk", frame[2..5]) == []
    expect send_bytes("desk", frame[5..]) == [:registered("101")]
  })
}

test "a connection carries on after a refusal" {
  with_switch(() => {
    expect send_bytes("desk", [0x01, 0, 0]) == [refused(:missing_element, 0x81)]
    expect send_bytes("desk", [0x70, 0, 1, 9]) == [refused(:unknown_message, 0x70)]
    expect send("desk", :registered("101")) == [refused(:out_of_turn, 0x21)]
    expect send("desk", :register("101")) == [:registered("101")]
  })
}

test "a frame that is too large is refused, and ends the connection" {
  with_switch(() => {
    reply = write_bytes("desk", [0x01, 0x10, 0x01], 1s)
    expect messages_in(reply.bytes()) == [refused(:bad_length, 0x01)]
    expect reply.is_closed()
  })
}

test "a frame that stalls ends the connection" {
  with_switch(() => {
    expect write_bytes("desk", [0x01, 0, 5, 0x81], 11s).is_closed()
  })
}
