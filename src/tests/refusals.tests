// Which frames are read, and how the others are refused. message.tests has each fault of a message.
import server/scenarios { write_bytes }
import ../call { Offer }
import ../element { Element }
import ../main { with_switch }
import ../message
import ./scenes {
  dial, messages_in, receive, reference, refused, ring, send, send_bytes, setup, wait_at,
}

test "a terminal registers, even if its frame arrives in pieces" with scenarios {
  with_switch(() => {
    frame = message.encode(:register("101"))
    expect send_bytes("desk", frame[..2]) == []
    expect send_bytes("desk", frame[2..5]) == []
    expect send_bytes("desk", frame[5..]) == [:registered("101")]
  })
}

test "a frame of any allowed size is read, and so is the next" with scenarios {
  size = each(7, 255, 256, 257, 4095, 4096)
  var frame = concat([[u8(0x01)], u16(size).be_bytes(), [0x81, 1, '7']])
  if size % 2 == 0 { frame += [0x10, 1, 0] }
  frame.grow_to(message.header_size + size, 0)  // Each pair of zeros is a skippable element.
  with_switch(() => {
    expect send_bytes("desk", frame + message.encode(:wait)) == [:registered("7"), :waiting]
  })
}

test "a connection carries on after a refusal" with scenarios {
  with_switch(() => {
    expect send_bytes("desk", [0x01, 0, 0]) == [refused(:missing_element, 0x81)]
    expect send_bytes("desk", [0x70, 0, 1, 9]) == [refused(:unknown_message, 0x70)]
    expect send("desk", :registered("101")) == [refused(:out_of_turn, 0x21)]
    expect send("desk", :register("101")) == [:registered("101")]
  })
}

test "a frame that is too large is refused, and ends the connection" with scenarios {
  with_switch(() => {
    reply = write_bytes("desk", [0x01, 0x10, 0x01], 1s)
    expect messages_in(reply.bytes()) == [refused(:bad_length, 0x01)]
    expect reply.is_closed()
  })
}

test "a frame that is too large is refused at once while its terminal rings" with scenarios {
  with_switch(() => {
    wait_at("desk", "101")
    _ = ring("door", "desk", setup("101"))
    expect send_bytes("desk", [0x04, 0x10, 0x01]) == [refused(:bad_length, 0x04)]
    expect receive("door") == [:outcome(reference, :rejected)]
  })
}

test "a malformed setup is refused with its offending element, and rings nowhere" with scenarios {
  with_switch(() => {
    wait_at("desk", "101")
    swapped = "\x03\0\x0c".bytes + [0x82, 2, 0, 7, 0x84, 3, '1', '0', '1', 0x83, 1, '2']
    expect send_bytes("door", swapped) == [refused(:misplaced_element, 0x84)]
    expect receive("desk") == []
  })
}

// Returns a setup to 101 that begins with `added`.
fn setup_with(added: Element) -> List<u8> {
  body = element.encode([added]) + message.encode(setup("101"))[message.header_size..]
  concat([[u8(0x03)], u16(body.size).be_bytes(), body])
}

test "a newer caller's element is refused, or else skipped and not passed on" with scenarios {
  with_switch(() => {
    wait_at("desk", "101")
    expect send_bytes("door", setup_with(Element { tag: 0x90, value: [1] }))
      == [refused(:unknown_element, 0x90)]
    expect receive("desk") == []

    expect send_bytes("door", setup_with(Element { tag: 0x10, value: [1] })) == []
    expect write_bytes("desk", [], 200ms).bytes()
      == message.encode(:offer(Offer { id: 2, calling: "200", called: "101" }))
  })
}

// NOTES.md has this as the one exception to its rules on elements.
test "a frame that could be a browser's STUN message ends a connection, if it's the first"
    with scenarios {
  with_switch(() => {
    // The element's length, 0x21, and the start of its value make up STUN's magic cookie.
    frame = setup_with(Element { tag: 0x10, value: [0x12, 0xa4, 0x42] + List.filled(30, u8(0)) })
    reply = write_bytes("page", frame, 1s)
    expect reply.is_closed() and reply.bytes() == []

    expect send("door", setup("101")) == [refused(:not_registered, 0x84)]
    expect send_bytes("door", frame) == [refused(:not_registered, 0x84)]
  })
}

test "a web page can't place a call" with scenarios {
  body = message.encode(dial(7))
  post = "POST / HTTP/1.1\r\nHost: switch\r\nContent-Length: {body.size}\r\n\r\n".bytes + body
  with_switch(() => {
    wait_at("desk", "101")
    reply = write_bytes("page", post, 1s)
    expect reply.is_closed() and reply.bytes() == []
    expect receive("desk") == []
    _ = ring("door", "desk", dial(7))
  })
}

test "requests that are out of turn are refused, and leave a ringing offer as it was"
    with scenarios {
  with_switch(() => {
    expect send("desk", :wait) == [refused(:out_of_turn, 0x02)]
    wait_at("desk", "101")
    id = ring("door", "desk", setup("101"))
    expect send("desk", :wait) == [refused(:out_of_turn, 0x02)]
    expect send("desk", setup("101")) == [refused(:out_of_turn, 0x03)]
    expect send_bytes("desk", [0x04, 0, 0]) == [refused(:missing_element, 0x85)]
    expect send("desk", :respond(id, :answer)) == [:ended(id, :answered)]
    expect send("desk", :register("102")) == [refused(:out_of_turn, 0x01)]
  })
}

test "OPEN and RELEASE are refused outside a call, and while a terminal rings" with scenarios {
  with_switch(() => {
    expect send("door", :open(2)) == [refused(:not_connected, 0x85)]
    expect send("door", :release) == [refused(:out_of_turn, 0x07)]
    expect send("door", :unlock(7)) == [refused(:out_of_turn, 0x27)]
    wait_at("desk", "101")
    id = ring("door", "desk", setup("101"))
    expect send("desk", :open(id)) == [refused(:not_connected, 0x85)]
    expect send("desk", :release) == [refused(:out_of_turn, 0x07)]
    expect send("desk", :respond(id, :answer)) == [:ended(id, :answered)]
    expect receive("door") == [:outcome(reference, :answered)]
  })
}
