// A frame has 10 seconds to arrive, and only a terminal may be silent for over a minute.
import server/scenarios { checkpoint, wait, write_bytes }
import ../call { Extension, OfferId, Setup }
import ../main { with_switch }
import ../message { Message }
import ./peers { call_7 }
import ./scenes {
  connect_visit, dial, dial_9, dial_with_no_number, messages_in, offer_at, receive, reference,
  refused, ring, send, send_bytes, setup, start_visit, wait_at, wait_refusals, with_concierge,
}
import /test/frames

test "a frame that stalls ends the connection" with scenarios {
  with_switch(() => {
    expect write_bytes("desk", [0x01, 0, 5, 0x81], 11s).is_closed()
  })
}

test "a connection that hasn't registered is closed after a minute of silence" with scenarios {
  with_switch(() => {
    expect send("door", setup("101")) == [refused(:not_registered, 0x84)]
    expect not write_bytes("door", [], 59s).is_closed()
    expect write_bytes("door", [], 2s).is_closed()
  })
}

test "a caller isn't closed for its silence while its call rings" with scenarios {
  request = each(dial(7), Message.setup(call_7))
  with_switch(ring_time: "90s", () => {
    wait_at("desk", "101")
    id = ring("door", "desk", request)
    wait(80s)
    expect send("desk", :respond(id, :reject)) == [:ended(id, :rejected)]
    expect receive("door") == [:outcome(7, :rejected)]
    expect send("door", dial(7)) == [:outcome(7, :busy)]
    expect receive("desk") == []
  })
}

test "a terminal may be silent for hours between frames, but not within one" with scenarios {
  with_switch(() => {
    expect send("desk", :register("101")) == [:registered("101")]
    wait(2h)
    expect send("desk", :wait) == [:waiting]
    wait(2h)
    _ = ring("door", "desk", setup("101"))
    expect write_bytes("desk", [0x04, 0], 11s).is_closed()
    expect receive("door") == [:outcome(reference, :rejected)]
  })
}

test "a response may arrive in pieces, and each frame has its own 10 seconds" with scenarios {
  cut = each(1, 3, 15)
  with_switch(() => {
    wait_at("desk", "101")
    for _ in 0..2 {
      id = ring("door", "desk", setup("101"))
      wait(11s)
      answer = message.encode(:respond(id, :answer))
      expect send_bytes("desk", answer[..cut]) == []
      wait(9s)
      expect send_bytes("desk", answer[cut..]) == [:ended(id, :answered)]
      expect receive("door") == [:outcome(reference, :answered)]
      expect send("desk", :wait) == [:waiting]
    }
  })
}

// Sends a frame's first byte, and then the rest.
fn send_in_pieces(name: Str, request: Message) -> List<Message> {
  frame = message.encode(request)
  expect write_bytes(name, frame[..1], 100ms).bytes() == []
  send_bytes(name, frame[1..])
}

test "a caller whose DIAL has rung for 12 seconds may give up in pieces" with scenarios {
  with_switch(() => {
    id = start_visit()
    wait(12s)
    expect send_in_pieces("door", :wait) == [refused(:out_of_turn, 0x02)]
    expect send_in_pieces("door", :release) == [:outcome(7, :timed_out)]
    expect receive("desk") == [:ended(id, :timed_out)]
    expect send("door", dial(7)) == [:outcome(7, :busy)]
  })
}

test "a caller's frame may begin before the answer and end long after it" with scenarios {
  with_switch(() => {
    id = start_visit()
    wait(8700ms)
    expect send_bytes("door", [0x02]) == []
    wait(300ms)
    expect send("desk", :respond(id, :stay)) == [:ended(id, :answered)]
    expect receive("door") == [:outcome(7, :answered)]
    wait(2300ms)
    expect send("desk", :open(id)) == [:opening(id)]
    expect receive("door") == [:unlock(7)]
    wait(5800ms)
    expect send_bytes("door", [0, 0]) == [refused(:out_of_turn, 0x02)]
  })
}

test "a dialing caller's frame that really stalls is given its 10 seconds, and no more"
    with scenarios {
  with_switch(() => {
    id = start_visit()
    wait(12s)
    early = write_bytes("door", [0x07], 9900ms)
    expect early.bytes() == [] and not early.is_closed()

    late = write_bytes("door", [], 200ms)
    expect messages_in(late.bytes()) == [:outcome(7, :timed_out)] and late.is_closed()
    expect receive("desk") == [:ended(id, :timed_out)]
  })
}

test "each frame of a connected call has its own 10 seconds" with scenarios {
  side = each("door", "desk")
  with_switch(() => {
    _ = connect_visit()
    frame = message.encode(:wait)
    wait(11s)
    expect send_bytes(side, frame[..1]) == []
    for _ in 0..3 {
      wait(9s)
      expect send_bytes(side, frame[1..] + frame[..1]) == [refused(:out_of_turn, 0x02)]
    }
  })
}

test "a waiting handset's DIAL may come hours later, in pieces, and be given up" with scenarios {
  cut = each(1, 3, 16)
  with_concierge(() => {
    wait(2h)
    expect send_bytes("handset", dial_9[..cut]) == []
    wait(9s)
    expect send_bytes("handset", dial_9[cut..]) == []
    id = offer_at("concierge", "101", "100")
    expect send("handset", :release) == [:outcome(9, :timed_out)]
    expect receive("concierge") == [:ended(id, :timed_out)]
  })
}

test "a waiting handset's stalled DIAL keeps its clock when that handset rings" with scenarios {
  with_switch(() => {
    wait_at("handset", "101")
    since = checkpoint()
    expect write_bytes("handset", dial_9[..5], 9s).bytes() == []
    _ = ring("door", "handset", dial(7))

    reply = write_bytes("handset", [], 2s)
    expect reply.is_closed() and reply.bytes() == []
    expect 10_000 <= checkpoint().at - since.at <= 10_100
    expect receive("door") == [:outcome(7, :rejected)]
    expect send("door", dial(7)) == [refused(:not_registered, 0x84)]
  })
}

test "what's left of a waiting handset's messages isn't timed, however slowly they came"
    with scenarios {
  is_called = each(false, true)
  with_concierge(() => {
    for byte in frames.blank(0x02, 3) + [0x02] {
      expect send_bytes("handset", [byte]) == []
      wait(11s)
    }

    if is_called {
      expect send("door", dial(7)) == []
      expect receive("handset")[1..] == wait_refusals(3)
      expect send_bytes("handset", [0]) == []
      wait(3s)
      expect send_bytes("handset", [0]) == wait_refusals(1)
    } else {
      // The DIAL has its turn once the messages ahead of it reach 64 KB.
      expect send_bytes("handset", [u8(0), 0][..] + frames.blank(0x02, 21_838) + dial_9[..2]) == []
      wait(1m)
      expect send_bytes("handset", dial_9[2..10]) == wait_refusals(21_842)
      wait(9500ms)
      expect send_bytes("handset", dial_9[10..]) == []
      _ = offer_at("concierge", "101", "100")
    }
  })
}

test "a frame that was sent ahead has 10 seconds from its turn, however long that took to come"
    with scenarios {
  (ahead, is_called) = each(
    (message.encode(setup("100")), false),
    (frames.blank(0x02, 1), true),
    (frames.blank(0x02, 1 + 21_845), true),
    (frames.blank(0x02, 1) + dial_with_no_number, true),
  )
  cut = each(1, 2, ahead.size)
  with_switch(() => {
    wait_at("concierge", "100")
    expect send("desk", :register("101")) == [:registered("101")]
    _ = send_bytes("desk", ahead[..cut])
    _ = send_bytes("desk", ahead[cut..] + [0x07])
    wait(30s)
    if is_called { expect send("door", dial(7)) == [] }

    expect receive("desk") is [:offer(_)] | [:outcome(_, :timed_out)]
    wait(9s)
    expect send_bytes("desk", [0, 0]) == [refused(:out_of_turn, 0x07)]
  })
}

type Request = register | wait | setup | dial | misdial | stay | reject | open | release

// `offer` is the last one that rang at the sender.
fn message_for(request: Request, own: Extension, other: Extension, offer: OfferId) -> Message {
  match request {
    :register => :register(own)
    :wait => :wait
    :setup => :setup(Setup { reference, calling: own, called: other })
    :dial => :dial(Setup { reference, calling: own, called: other })
    :misdial => :dial(Setup { reference, calling: own, called: "555" })
    :stay => :respond(offer, :stay)
    :reject => :respond(offer, :reject)
    :open => :open(offer)
    :release => :release
  }
}

type Talker { name: Text, own: Extension, other: Extension, offer: OfferId = 0 }

fn Talker.frame(self, request: Request) -> List<u8> {
  message.encode(message_for(request, @own, @other, @offer))
}

// This takes about 200 ms at most, and expects the connection to stay open.
fn Talker.write(edit self, bytes: [u8]) {
  reply = write_bytes(@name, bytes, 100ms)
  expect not reply.is_closed()
  for told in messages_in(reply.bytes()) {
    if told is :offer(offer) { @offer = offer.id }
  }
}

table Silence | time: Duration {
  no_time     | 0s
  short       | 2s
  long        | 12s
}

// A frame that takes over 9 seconds to arrive, while the other peer sends one of its own.
data SlowFrame { silence: Silence, request: Request, cut: u8, meanwhile: Request }

test "whatever came before it or happens meanwhile, a frame has 10 seconds from its first byte" (
  is_waiting: Bool,
  slow_frames: [SlowFrame; 12],
) with scenarios {
  with_switch(() => {
    var slow = Talker { name: "slow", own: "200", other: "101" }
    var quick = Talker { name: "quick", own: "101", other: "200" }
    wait_at(quick.name, quick.own)
    if is_waiting { wait_at(slow.name, slow.own) }

    var rest = List<u8>()
    for SlowFrame { silence, request, cut, meanwhile } in slow_frames {
      // With no silence, a frame begins in the write that ends the one before.
      if silence is not :no_time {
        slow.write(replace(edit rest, []))
        wait(silence.time)
      }

      frame = slow.frame(request)
      at = 1 + cut % (frame.size - 1)
      slow.write(rest + frame[..at])
      rest = copy frame[at..]
      wait(4s)
      quick.write(quick.frame(meanwhile))
      wait(5400ms)
    }

    slow.write(rest)
  })
}
