// A call is connected if both sides ask to stay, and each that asked is sent one RELEASED.
import test_peers { Client, Step }
import server/scenarios { close, wait, write_bytes }
import ../call { Releaser }
import ../main { with_switch }
import ../message { Message }
import ../session { Peers }
import ./peers {
  Visitor, at_101, call_7, connect, flood_without_reading, handset, run, say, scripts,
  visitor_scripts,
}
import ./scenes {
  connect_visit, dial, messages_in, receive, reference, refused, ring, send, send_bytes, setup,
  start_visit, wait_at, with_short_times,
}

test "an old handset answers a DIAL, and so releases it" with scenarios {
  with_short_times(() => {
    id = start_visit()
    expect send("desk", :respond(id, :answer)) == [:ended(id, :answered)]
    expect receive("door") == [:outcome(7, :answered), :released(:terminal)]
    expect write_bytes("desk", message.encode(:open(id)), 200ms).bytes()
      == [0x26, 0, 6, 0x88, 1, 0x0c, 0x89, 1, 0x85]
    expect receive("door") == []
  })
}

test "a terminal that stays for an old door panel is released by it" with scenarios {
  with_short_times(() => {
    wait_at("desk", "101")
    id = ring("door", "desk", setup("101"))
    expect send("desk", :respond(id, :stay)) == [:ended(id, :answered), :released(:caller)]
    expect receive("door") == [:outcome(reference, :answered)]
    expect send("desk", :open(id)) == [refused(:not_connected, 0x85)]
    expect receive("door") == []
  })
}

test "either side releases a connected call, and both are then free" with scenarios {
  (first, second, releaser) =
    each(("door", "desk", Releaser.caller), ("desk", "door", Releaser.terminal))
  with_switch(() => {
    id = connect_visit()
    expect send(first, :release) == [:released(releaser)]
    expect send(second, :release) == [:released(releaser), refused(:out_of_turn, 0x07)]
    expect send("desk", :wait) == [:waiting]
    expect ring("door", "desk", dial(8)) > id
  })
}

test "a terminal that dials is that call's caller" with scenarios {
  with_switch(() => {
    expect send("door", :register("101")) == [:registered("101")]
    _ = connect_visit()
    expect send("door", :release) == [:released(:caller)]
    expect send("door", :wait) == [:waiting]
  })
}

test "a refusal leaves a connected call as it was" with scenarios {
  side = each("door", "desk")
  with_switch(() => {
    id = connect_visit()
    expect send(side, :respond(id, :stay)) == [refused(:no_such_offer, 0x85)]
    for request in [Message.wait, :register("101"), setup("101"), dial(8), :released(:switch)] {
      expect send(side, request) == [refused(:out_of_turn, request.kind().code)]
    }

    expect send_bytes(side, [0x07, 0, 2, 0x8f, 0]) == [refused(:unknown_element, 0x8f)]
    expect send("gate", setup("101")) == [:outcome(reference, :busy)]
    expect send_bytes("door", [0x07, 0, 2, 0x0f, 0]) == [:released(:caller)]
    expect receive("desk") == [:released(:caller)]
  })
}

test "a side that disconnects, stalls or sends too large a frame has released" with scenarios {
  (gone, other, releaser) =
    each(("door", "desk", Releaser.caller), ("desk", "door", Releaser.terminal))
  way = each("disconnects", "stalls", "sends too much")
  with_switch(() => {
    _ = connect_visit()
    match way {
      "disconnects" => close(gone)
      "stalls" => expect write_bytes(gone, [0x07, 0], 11s).is_closed()
      else => {
        reply = write_bytes(gone, [0x07, 0x10, 0x01], 1s)
        expect messages_in(reply.bytes()) == [refused(:bad_length, 0x07)] and reply.is_closed()
      }
    }

    expect receive(other) == [:released(releaser)]
  })
}

test "a side that closes its sending side has released, and is told so even after part of a frame"
    with session {
  (peer, releaser) = each(("visitor 0", Releaser.caller), ("callee 0", Releaser.terminal))
  callees = [at_101(:lets_in(:at_once, :at_once, :lingers))]
  visitor = Visitor { delay: :at_once, patience: :at_once, parting: :lingers }
  steps = [
    Step { action: :send(copy message.encode(:release)[..each(0, 2)]), after_ms: 1000 },
    Step { action: :shutdown },
  ]
  run(callees, scripts(callees, []) + visitor_scripts([visitor]) + [Client { name: peer, steps }])
  expect Peers.told("visitor 0")
    == [:outcome(2000, :answered), :unlock(2000), :unlock(2000), :released(releaser)]
  expect Peers.told("callee 0")[3..7]
    == [:ended(2, :answered), :opening(2), :opening(2), :released(releaser)]
}

test "the switch releases a call 120 seconds after its answer, and the idle minute then starts"
    with scenarios {
  with_switch(() => {
    id = start_visit()
    wait(20s)
    expect send("desk", :respond(id, :stay)) == [:ended(id, :answered)]
    wait(119s)
    expect receive("door") == [:outcome(7, :answered)]
    expect receive("desk") == []
    wait(500ms)
    for name in ["door", "desk"] { expect receive(name) == [:released(:switch)] }

    expect not write_bytes("door", [], 58s).is_closed()
    expect write_bytes("door", [], 3s).is_closed()
    expect send("desk", :wait) == [:waiting]
  })
}

test "a call that's left off the hook is released, even partway through a frame" with scenarios {
  (door_cut, desk_cut) = (each(0, 2), each(2, 5))
  with_short_times(() => {
    id = connect_visit()
    (open, release) = (message.encode(:open(id)), message.encode(:release))
    expect send_bytes("desk", open[..desk_cut]) == []
    expect send_bytes("door", release[..door_cut]) == []
    wait(1s)
    expect receive("door") == []
    wait(100ms)
    for name in ["door", "desk"] { expect receive(name) == [:released(:switch)] }

    expect send_bytes("desk", open[desk_cut..]) == [refused(:not_connected, 0x85)]
    expect send_bytes("door", release[door_cut..]) == [refused(:out_of_turn, 0x07)]
  })
}

test "a side that doesn't read doesn't hold up the talk time for the other" with session {
  (stuck, other) = each(("caller 0", "callee 0"), ("callee 0", "caller 0"))
  callees = [at_101(:responds(:stay, :at_once))]
  steps = [connect(500), say(:dial(call_7))]
  flood = [Step { action: :wake, after_ms: 1000 }] + flood_without_reading()
  run(
    callees,
    scripts(callees, [])
      + [Client { name: "caller 0", steps }, Client { name: stuck, steps: flood }],
  )
  expect Peers.told(other).has(:released(:switch))
  expect not Peers.told(stuck).has(:released(:switch))
}

test "an OPEN or a RELEASE that crosses the call's end is refused after the RELEASED" with session {
  (request, refusal) = each(
    (Message.open(2), refused(:not_connected, 0x85)),
    (Message.release, refused(:out_of_turn, 0x07)),
  )
  desk = handset([say(:wait), say(:respond(2, :stay), 200)])
  steps = [
    connect(100),
    say(:dial(call_7)),
    say(:release, 400),
    Step { ..say(request), peer: "handset" },
  ]
  run([], [desk, Client { name: "door", steps }])
  expect Peers.told("door") == [:outcome(7, :answered), :released(:caller)]
  expect Peers.told("handset")[4..] == [:released(:caller), refusal]
}
