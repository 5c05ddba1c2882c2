// A door is sent one UNLOCK for each OPEN from the terminal in its call, up to 1,000 in each call.
import test_peers { Client, Step }
import server/scenarios { checkpoint, close, wait, write_bytes }
import ../call { OfferId, Setup }
import ../main { with_switch }
import ../message { Message }
import ../session { Peers }
import ./peers { at_101, call_7, connect, run, say, scripts, stop_reading }
import ./scenes {
  connect_visit, dial, messages_in, receive, reference, refused, ring, send, send_bytes, setup,
  start_visit, wait_at, with_short_times,
}
import /test/frames

test "each OPEN unlocks the door once, and the flat is busy until it waits again" with scenarios {
  with_short_times(() => {
    id = connect_visit()
    expect send("gate", setup("101")) == [:outcome(reference, :busy)]
    expect send_bytes("desk", frames.of([:open(id), :open(id)])) == [:opening(id), :opening(id)]
    expect receive("door") == [:unlock(7), :unlock(7)]
    expect send("door", :release) == [:released(:caller)]
    expect receive("desk") == [:released(:caller)]
    expect send("desk", :wait) == [:waiting]
    expect ring("door", "desk", dial(8)) != id
  })
}

test "a terminal may answer, open, release and wait again in one write" with scenarios {
  with_short_times(() => {
    id = start_visit()
    expect send_bytes("desk", frames.of([:respond(id, :stay), :open(id), :release, :wait]))
      == [:ended(id, :answered), :opening(id), :released(:terminal), :waiting]
    expect receive("door") == [:outcome(7, :answered), :unlock(7), :released(:terminal)]
  })
}

// Returns an OPEN that ends with an empty element.
fn open_with(id: OfferId, tag: u8) -> List<u8> {
  concat([[u8(0x06), 0, 12], message.encode(:open(id))[message.header_size..], [tag, 0]])
}

test "only a well-formed OPEN for the call, from its terminal, unlocks the door" with scenarios {
  not_connected: List<Message> = [refused(:not_connected, 0x85)]
  with_short_times(() => {
    id = start_visit()
    expect send("desk", :open(id)) == not_connected
    expect send("desk", :respond(id, :stay)) == [:ended(id, :answered)]
    expect receive("door") == [:outcome(7, :answered)]
    expect send("door", :open(id)) == not_connected
    expect send_bytes("hall", frames.of([:register("101"), :open(id)]))
      == [Message.registered("101")] + not_connected
    expect send("desk", :open(id + 1)) == not_connected
    expect send("desk", :wait) == [refused(:out_of_turn, 0x02)]
    expect send_bytes("desk", open_with(id, 0x8f)) == [refused(:unknown_element, 0x8f)]
    expect send_bytes("desk", open_with(id, 0x0f)) == [:opening(id)]
    expect receive("door") == [:unlock(7)]
  })
}

test "an OPEN for an earlier call, or from a call at another extension, unlocks nothing"
    with scenarios {
  with_switch(() => {
    wait_at("neighbor", "102")
    earlier = connect_visit()
    expect send("gate", :dial(Setup { reference: 9, calling: "201", called: "102" })) == []
    expect receive("neighbor") is [:offer(offer)] and offer.id == earlier
    expect send_bytes("neighbor", frames.of([:respond(earlier, :stay), :open(earlier)]))
      == [:ended(earlier, :answered), :opening(earlier)]
    expect receive("gate") == [:outcome(9, :answered), :unlock(9)]

    expect send_bytes("desk", frames.of([:release, :wait])) == [:released(:terminal), :waiting]
    expect receive("door") == [:released(:terminal)]
    id = ring("door", "desk", dial(8))
    expect send_bytes("desk", frames.of([:respond(id, :stay), :open(earlier), :open(id)]))
      == [:ended(id, :answered), refused(:not_connected, 0x85), :opening(id)]
    expect receive("door") == [:outcome(8, :answered), :unlock(8)]
  })
}

test "an OPEN unlocks the door even if its terminal then disconnects" with scenarios {
  with_short_times(() => {
    id = start_visit()
    expect send_bytes("desk", frames.of([:respond(id, :stay), :open(id)]))
      == [:ended(id, :answered), :opening(id)]
    close("desk")
    wait(100ms)
    expect receive("door") == [:outcome(7, :answered), :unlock(7), :released(:terminal)]
    expect send("door", dial(8)) == [refused(:not_registered, 0x84)]
  })
}

test "a door is unlocked 1,000 times at most in a call, and the next call counts afresh"
    with scenarios {
  too_many: List<u8> = [0x26, 0, 6, 0x88, 1, 9, 0x89, 1, 6]
  with_switch(() => {
    id = connect_visit()
    told = send_bytes("desk", frames.of(List.filled(1002, Message.open(id))))
    expect told.count(each => each == :opening(id)) == 1000
    expect frames.of(told[1000..]) == too_many + too_many
    expect receive("door") == List.filled(1000, Message.unlock(7))

    expect send("desk", :open(id + 1)) == [refused(:not_connected, 0x85)]
    expect send("door", :open(id)) == [refused(:not_connected, 0x85)]
    expect send_bytes("desk", frames.of([:release, :open(id), :wait]))
      == [:released(:terminal), refused(:not_connected, 0x85), :waiting]
    expect receive("door") == [:released(:terminal)]

    next = ring("door", "desk", dial(7))
    expect send_bytes("desk", frames.of([:respond(next, :stay), :open(next)]))
      == [:ended(next, :answered), :opening(next)]
    expect receive("door") == [:outcome(7, :answered), :unlock(7)]
  })
}

test "a refused OPEN isn't one of the 1,000" with scenarios {
  not_connected = refused(:not_connected, 0x85)
  with_switch(talk_time: "5s", () => {
    id = start_visit()
    answer = checkpoint()
    expect send("desk", :respond(id, :stay)) == [:ended(id, :answered)]
    expect receive("door") == [:outcome(7, :answered)]
    open = message.encode(:open(id))
    expect send_bytes("desk", open.repeat(999)) == List.filled(999, Message.opening(id))
    expect receive("door") == List.filled(999, Message.unlock(7))

    expect send("desk", :open(id + 1)) == [not_connected]
    expect send_bytes("desk", [0x06, 0, 0]) == [refused(:missing_element, 0x85)]
    expect send("door", :open(id)) == [not_connected]
    expect send_bytes("desk", open.repeat(2)) == [:opening(id), refused(:out_of_turn, 0x06)]
    expect receive("door") == [:unlock(7)]

    expect messages_in(write_bytes("door", [], 5s).bytes()) == [:released(:switch)]
    expect 5000 <= checkpoint().at - answer.at <= 5200
    expect receive("desk") == [:released(:switch)]
    expect send("desk", :open(id)) == [not_connected]
    expect receive("door") == []
  })
}

test "an UNLOCK doesn't wait for a frame that the door has partly sent" with scenarios {
  with_switch(() => {
    id = connect_visit()
    expect send_bytes("door", message.encode(:release)[..2]) == []
    expect send("desk", :open(id)) == [:opening(id)]
    expect receive("door") == [:unlock(7)]
  })
}

test "a door that's behind with its UNLOCKs is still heard, and is then sent them all"
    with session {
  callees = [at_101(:responds(:stay, :at_once))]
  steps = [
    connect(500),
    say(:dial(call_7)),
    Step { action: :limit_reads(140, 100), after_ms: 50 },
    Step { action: :send(frames.blank(0x02, 7200)) },  // Their refusals nearly fill the network.
    Step { action: :send(frames.of([:open(2)]).repeat(30_000)), after_ms: 100, peer: "callee 0" },
    say(:release, 500),
    Step { action: :limit_reads(14_000, 100), after_ms: 2000 },
  ]
  run(callees, scripts(callees, []) + [Client { name: "caller 0", steps }])
  expect Peers.told("callee 0").count(told => told == :opening(2)) == 1000
  expect Peers.told("caller 0")[1 + 7200..]
    == List.filled(1000, Message.unlock(7)) + [:released(:caller)]
}

test "a door that reads again is sent all its UNLOCKs at once, while the call goes on"
    with session {
  callees = [at_101(:responds(:stay, :at_once))]
  steps = [
    connect(500),
    say(:dial(call_7)),
    Step { ..stop_reading, after_ms: 50 },
    Step { action: :send(frames.blank(0x02, 8000)) },  // Their refusals fill the network.
    Step { action: :send(frames.of([:open(2)]).repeat(50)), after_ms: 100, peer: "callee 0" },
    Step { action: :limit_reads(100_000, 10), after_ms: 100 },
  ]
  run(callees, scripts(callees, []) + [Client { name: "caller 0", steps }], duration: 1s)
  expect Peers.told("caller 0").filter(told => told is not :refused(_))
    == [Message.outcome(7, :answered)] + List.filled(50, Message.unlock(7))
}
