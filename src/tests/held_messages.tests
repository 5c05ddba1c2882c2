// A waiting terminal's other messages have no reply until it rings, dials or has sent 65,536 bytes.
import test_peers { Step }
import server/scenarios { wait, write_bytes }
import ../call { Offer }
import ../main { with_switch }
import ../message { Message }
import ../refusal { Refusal }
import ../session { Peers }
import ./peers { Callee, crowd, dial_102, handset, rejecting, run, say, scripts }
import ./scenes {
  dial, dial_9, dial_with_no_number, messages_in, offer_at, receive, reference, refused, ring, send,
  send_bytes, setup, wait_at, wait_refusals, with_concierge,
}
import /test/frames

test "what a terminal sends while it waits is read once it rings, and holds back no reply"
    with scenarios {
  with_switch(() => {
    expect send("desk", :register("101")) == [:registered("101")]
    expect send_bytes("desk", message.encode(:wait) + message.encode(:wait)) == [:waiting]
    expect send("door", setup("101")) == []
    expect receive("desk") is [:offer(_), refusal] and refusal == refused(:out_of_turn, 0x02)
  })
}

test "anything else from a waiting handset is left until it rings, however long that takes"
    with scenarios {
  (bytes, refusal) = each(
    (message.encode(setup("100")), refused(:out_of_turn, 0x03)),
    (message.encode(:release), refused(:out_of_turn, 0x07)),
    (message.encode(:open(1)), refused(:not_connected, 0x85)),
    (concat([[u8(0x70), 0, 17], dial_9]), refused(:unknown_message, 0x70)),
  )
  (cut, is_after_bad_dial) = (each(2, bytes.size), each(false, true))
  with_concierge(() => {
    if is_after_bad_dial {
      for byte in dial_with_no_number[..5] { expect send_bytes("handset", [byte]) == [] }
      expect send_bytes("handset", dial_with_no_number[5..] + bytes[..cut])
        == [refused(:missing_element, 0x84)]
    } else {
      for byte in bytes[..cut] { expect send_bytes("handset", [byte]) == [] }
    }

    wait(2m)
    expect receive("handset") == []
    expect send("door", dial(7)) == []
    expect receive("handset") + send_bytes("handset", bytes[cut..]) is [:offer(_), told]
      and told == refusal
  })
}

test "a response that was sent during the wait counts, if it has the offer's id" with scenarios {
  with_switch(() => {
    wait_at("desk", "101")
    expect send("desk", :respond(2, :busy)) == []
    expect send("door", setup("101")) == [:outcome(reference, :busy)]
    expect receive("desk") is [:offer(_), :ended(2, :busy)]
  })
}

test "an OPEN that was sent during the wait counts, if it has the offer's id" with scenarios {
  with_switch(() => {
    wait_at("desk", "101")
    expect send_bytes("desk", frames.of([:respond(2, :stay), :open(2)])) == []
    expect send("door", dial(7)) == [:outcome(7, :answered), :unlock(7)]
    expect receive("desk")
      == [:offer(Offer { id: 2, calling: "200", called: "101" }), :ended(2, :answered), :opening(2)]
  })
}

test "a waiting handset's oversized frame is left until it rings, unless it's a DIAL"
    with scenarios {
  with_concierge(() => {
    expect send_bytes("handset", [0x03, 0x10, 0x01]) == []
    wait(1m)
    expect send("door", dial(7)) == [:outcome(7, :rejected)]
    expect receive("handset") is [:offer(_), told] and told == refused(:bad_length, 0x03)
  })
}

test "what a waiting handset sent before a DIAL is refused first, and doesn't touch its call"
    with scenarios {
  (pause, is_malformed) = (each(none, 0s, 2m), each(false, true))
  earlier =
    frames.of([:release, :wait, setup("100"), :respond(2, :answer), :open(2)]) + [0x70, 0, 0]
  refusals = [
    refused(:out_of_turn, 0x07),
    refused(:out_of_turn, 0x02),
    refused(:out_of_turn, 0x03),
    refused(:no_such_offer, 0x85),
    refused(:not_connected, 0x85),
    refused(:unknown_message, 0x70),
  ]
  with_concierge(() => {
    wait_at("second", "101")
    var unsent = earlier + if is_malformed { dial_with_no_number } else { dial_9 }
    if pause is some(duration) {
      for size in [2, earlier.size] {
        expect send_bytes("handset", unsent[..size]) == []
        unsent.remove_range(0, size)
        wait(duration)
      }
    }

    if is_malformed {
      expect send_bytes("handset", unsent + message.encode(:wait))
        == refusals[..] + [refused(:missing_element, 0x84)]
      expect send("door", dial(7)) == []
      expect receive("handset") is [:offer(_), told] and told == refused(:out_of_turn, 0x02)
    } else {
      expect send_bytes("handset", unsent) == refusals
      _ = offer_at("concierge", "101", "100")
      _ = ring("door", "second", dial(7))
    }
  })
}

test "a DIAL is seen behind the largest frames, and a handset that has sent over 64 KB still rings"
    with scenarios {
  with_concierge(() => {
    expect send_bytes("handset", frames.blank(0x02, 15, body_size: 4096) + dial_9)
      == List.filled(15, refused(:out_of_turn, 0x02))
    _ = offer_at("concierge", "101", "100")

    wait_at("second", "101")
    expect send_bytes("second", frames.blank(0x02, 20, body_size: 4096)) == wait_refusals(15)
    expect send("door", dial(7)) == []
    told = receive("second")
    expect told[0] is :offer(_) and told[1..] == wait_refusals(5)
  })
}

test "a DIAL is served behind WAITs that come to nearly 64 KB" with scenarios {
  count = each(21_839, 21_840, 21_845)
  with_concierge(() => {
    wait_at("second", "101")
    expect send_bytes("handset", frames.blank(0x02, count)) == []
    expect send_bytes("handset", dial_9) == wait_refusals(count)
    _ = offer_at("concierge", "101", "100")
  })
}

test "a handset whose WAITs reach 64 KB is refused the whole ones, and keeps its place"
    with scenarios {
  with_concierge(() => {
    wait_at("second", "101")
    expect send_bytes("handset", frames.blank(0x02, 21_846)) == wait_refusals(21_845)
    expect send("door", dial(7)) == []
    told = receive("handset")
    expect told[0] is :offer(_) and told[1..] == wait_refusals(1)
  })
}

test "a waiting handset is cut off once 64 KB of an oversized frame has no reply" with scenarios {
  with_concierge(() => {
    frame = [0x03, 0xff, 0xff] + List.filled(65_533, u8(0))
    expect send_bytes("handset", frame[..65_535]) == []
    reply = write_bytes("handset", frame[65_535..], 200ms)
    expect messages_in(reply.bytes()) == [refused(:bad_length, 0x03)] and reply.is_closed()
  })
}

type Sequel = stays | dials | dials_and_closes | closes

test "however much a waiting handset has sent, its DIAL or its close is noticed at once" (
  blocks: u8,
  short_by: u8,
  is_slow: Bool,
  sequel: Sequel,
) with session {
  // Every 16 of these make 64 KB, so they often end just short of that, or of a multiple.
  var sizes = List.filled(8 * (blocks % 7) + 1 - blocks / 7 % 2, 4096)
  if edit sizes.last() is some(size) { size -= short_by % 20 }

  // By the rule, the whole messages among 65,536 bytes with no reply are refused.
  var refused_count = 0
  while sizes[refused_count..].sum() >= 65_536 { refused_count += 16 }

  pause = if is_slow { 12_000 } else { 0 }
  unknown = sizes.flat_map(size => frames.blank(0x70, body_size: u16(size - 3)))
  strays = Step { action: :send(unknown), after_ms: 200 }
  var steps = [say(:wait), strays][..] + [Step { action: :wake, after_ms: pause }]
  if sequel is :dials | :dials_and_closes { steps.push(say(dial_102)) }
  if sequel is :dials_and_closes | :closes { steps.push(Step { action: :shutdown }) }

  callees = [rejecting(:at_once), Callee { is_at_102: true, habit: :ignores }]
  var clients = [handset(steps)] + scripts(callees, crowd(1))
  edit caller = clients.last() else panic("there's a caller")
  caller.steps[0].after_ms += pause
  run(callees, clients)

  refusal = Message.refused(Refusal { cause: :unknown_message, culprit: 0x70 })
  told = Peers.told("handset")[2..]
  match sequel {
    :stays => expect told.find_where(each => each is :offer(_)) == refused_count
      and told.count(each => each == refusal) == sizes.size
    :closes => expect told == List.filled(refused_count, refusal)
    :dials | :dials_and_closes =>
      expect told == List.filled(sizes.size, refusal) + [:outcome(9, :timed_out)]
  }

  expect Peers.told("caller 0")
    == [:outcome(1000, if sequel is :stays { :timed_out } else { :rejected })]
  expect Peers.told("callee 0").any(each => each is :offer(_)) == (sequel is not :stays)
}
