// A caller gives up a call by hanging up. After a DIAL it's heard at once, so RELEASE does too.
import test_peers { Client, Step }
import server/scenarios { close, send_sigterm, write_bytes }
import ../main { with_switch }
import ../message { Message }
import ../session { Peers }
import ./peers { at_101, call_7, connect, run, say, scripts }
import ./scenes {
  dial, messages_in, receive, reference, refused, ring, send, send_bytes, setup, start_visit,
  wait_at, with_short_times,
}
import /test/frames

test "a caller that hangs up stops the ringing" with scenarios {
  with_switch(() => {
    wait_at("desk", "101")
    id = ring("door", "desk", setup("101"))
    close("door")
    expect receive("desk") == [:ended(id, :timed_out)]
  })
}

test "a setup that was sent ahead is served in its turn, unless its caller has hung up"
    with scenarios {
  (hangs_up, is_registered) = (each(false, true), each(false, true))
  with_switch(() => {
    for name in ["first", "second"] { wait_at(name, "101") }

    if is_registered {
      expect send("door", :register("200")) == [:registered("200")]
    }

    expect send_bytes("door", message.encode(setup("101")) + message.encode(setup("101"))) == []
    [:offer(offer)] = receive("first") else panic("first didn't ring")
    expect receive("second") == []
    if hangs_up {
      close("door")
      expect receive("first") == [:ended(offer.id, :timed_out)]
      expect receive("second") == []
    } else {
      expect send("first", :respond(offer.id, :busy)) == [:ended(offer.id, :busy)]
      expect receive("door") == [:outcome(reference, :busy)]
      expect receive("second") is [:offer(_)]
    }
  })
}

test "a caller's hang-up is noticed at once behind just under 64 KB of setups" with scenarios {
  with_switch(() => {
    for name in ["first", "second"] { wait_at(name, "101") }

    id = ring("door", "first", setup("101"))
    expect send_bytes("door", frames.of(List.filled(65_535 / 17, setup("101")))) == []
    close("door")
    expect receive("first") == [:ended(id, :timed_out)]
    expect receive("second") == []
  })
}

test "a caller that closes its sending side gets its outcome, and no reply to what it sent ahead"
    with session {
  callees = List.filled(2, at_101(:ignores))
  var steps: List<Step> = [connect(500)]
  is_registered = each(false, true)
  if is_registered { steps.push(say(:register("200"))) }

  steps += [say(:setup(call_7)), say(:setup(call_7)), Step { action: :shutdown, after_ms: 500 }]
  run(callees, scripts(callees, []) + [Client { name: "caller 0", steps }])
  expect Peers.told("caller 0")[if is_registered { 1 } else { 0 }..] == [:outcome(7, :timed_out)]
  expect Peers.offers().size == 1
}

test "a SETUP can't be given up by RELEASE, which is refused after its outcome" with scenarios {
  with_switch(() => {
    wait_at("desk", "101")
    id = ring("door", "desk", :setup(call_7))
    expect send("door", :release) == [] and receive("desk") == []
    expect send("desk", :respond(id, :answer)) == [:ended(id, :answered)]
    expect receive("door") == [:outcome(7, :answered), refused(:out_of_turn, 0x07)]
    expect receive("desk") == []
  })
}

test "a caller is heard while it dials, and may give up" with scenarios {
  with_short_times(() => {
    id = start_visit()
    expect send("door", setup("101")) == [refused(:out_of_turn, 0x03)]
    expect send("door", dial(8)) == [refused(:out_of_turn, 0x05)]
    expect send("door", :register("200")) == [refused(:out_of_turn, 0x01)]
    expect send("door", :respond(id, :answer)) == [refused(:no_such_offer, 0x85)]
    expect send("door", :open(id)) == [refused(:not_connected, 0x85)]
    expect send_bytes("door", [0x07, 0, 2, 0x8f, 0]) == [refused(:unknown_element, 0x8f)]
    expect receive("desk") == []

    expect send("door", :release) == [:outcome(7, :timed_out)]
    expect receive("desk") == [:ended(id, :timed_out)]
    expect send("door", :release) == [refused(:out_of_turn, 0x07)]
  })
}

test "a DIAL that's given up in the same write ends for both sides" with scenarios {
  with_short_times(() => {
    wait_at("desk", "101")
    expect send_bytes("door", frames.of([dial(6), :release])) == [:outcome(6, :timed_out)]
    expect receive("desk") is [:offer(offer), :ended(id, :timed_out)] and id == offer.id
  })
}

test "a dialing caller that's cut off for a bad frame has hung up, and is told its outcome"
    with scenarios {
  is_too_large = each(false, true)
  with_switch(() => {
    id = start_visit()
    reply = if is_too_large {
      write_bytes("door", [0x07, 0x10, 0x01], 1s)
    } else {
      write_bytes("door", [0x07, 0], 11s)
    }

    refusals: List<Message> = if is_too_large { [refused(:bad_length, 0x07)] } else { [] }
    expect messages_in(reply.bytes()) == refusals + [:outcome(7, :timed_out)]
    expect reply.is_closed()
    expect receive("desk") == [:ended(id, :timed_out)]
  })
}

test "a DIAL ends as a timeout if its caller disconnects, or at a shutdown" with scenarios {
  is_shutdown = each(false, true)
  with_switch(() => {
    id = start_visit()
    if is_shutdown { send_sigterm() } else { close("door") }
    expect receive("desk") == [:ended(id, :timed_out)]
    if is_shutdown { expect receive("door") == [:outcome(7, :timed_out)] }
  })
}

test "a dialing caller that closes its sending side is served what it sent, and gets its outcome"
    with session {
  callees = [at_101(:ignores)]
  steps: List<Step> = [
    connect(500),
    say(:dial(call_7)),
    say(:dial(call_7)),
    Step { action: :send(copy message.encode(:release)[..each(0, 2)]) },
    Step { action: :shutdown, after_ms: 500 },
  ]
  run(callees, scripts(callees, []) + [Client { name: "caller 0", steps }])
  expect Peers.told("caller 0") is [:refused(refusal), :outcome(7, :timed_out)]
    and refusal.cause is :out_of_turn
}
