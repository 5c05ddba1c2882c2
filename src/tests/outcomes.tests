// A call gets one outcome, on time, and its terminal is told the same.
import test_peers { Client }
import server/scenarios { close, send_sigterm, wait }
import ../call { Response }
import ../exchange { is_nothing_left }
import ../main { with_switch }
import ../message { Message }
import ../session { Peers }
import ./peers {
  Callee, Caller, at_101, call_7, check_call, connect, crowd, flood_without_reading, run, say,
  scripts,
}
import ./scenes {
  dial, end_of_setup, receive, reference, refused, ring, send, send_bytes, setup, start_visit,
  wait_at, with_short_times,
}

test "the caller and the terminal both hear the terminal's response" with scenarios {
  response = each(Response.all)
  with_switch(() => {
    wait_at("desk", "101")
    id = ring("door", "desk", setup("101"))
    expect send("desk", :respond(id, response)) == end_of_setup(id, response)
    expect receive("door") == [:outcome(reference, response.outcome)]

    expect send("desk", :respond(id, :answer)) == [refused(:no_such_offer, 0x85)]
    wait(31s)
    expect receive("door") == []
  })
}

test "an offer times out after 30 seconds, and a later answer is refused" with scenarios {
  with_switch(() => {
    wait_at("desk", "101")
    id = ring("door", "desk", setup("101"))
    wait(29s)
    expect receive("door") == []
    wait(1s)
    expect receive("door") == [:outcome(reference, :timed_out)]
    expect receive("desk") == [:ended(id, :timed_out)]
    expect send("desk", :respond(id, :answer)) == [refused(:no_such_offer, 0x85)]
    expect receive("door") == []
  })
}

test "a DIAL has a setup's refusals and outcomes, and no RELEASED unless it's answered"
    with scenarios {
  response = each(Response.reject, Response.busy, none)
  with_short_times(() => {
    expect send("door", dial(7)) == [refused(:not_registered, 0x84)]
    expect send("desk", :register("101")) == [:registered("101")]
    expect send("door", dial(7)) == [:outcome(7, :busy)]
    expect send("desk", dial(7)) == [:outcome(7, :busy)]
    expect send("desk", :wait) == [:waiting]

    id = ring("door", "desk", dial(7))
    expect send("desk", dial(7)) == [refused(:out_of_turn, 0x05)]
    if response is some(given) {
      expect send("desk", :respond(id, given)) == [:ended(id, given.outcome)]
    } else {
      wait(4s)
      expect receive("door") == []
      wait(300ms)
      expect receive("desk") == [:ended(id, :timed_out)]
    }

    expect receive("door") == [:outcome(7, response?.outcome else :timed_out)]
  })
}

test "a terminal that disconnects rejects its offer, and gives up its extension" with scenarios {
  with_switch(() => {
    for name in ["first", "second"] { wait_at(name, "101") }

    id = ring("door", "first", setup("101"))
    close("first")
    expect receive("door") == [:outcome(reference, :rejected)]
    expect receive("second") == []
    close("second")
    wait(100ms)
    expect send("door", setup("101")) == [refused(:not_registered, 0x84)]

    wait_at("third", "101")
    expect ring("door", "third", setup("101")) > id
  })
}

test "a terminal that stalls in its response holds up neither side's timeout" with scenarios {
  with_switch(ring_time: "2500ms", () => {
    wait_at("desk", "101")
    id = ring("door", "desk", setup("101"))
    answer = message.encode(:respond(id, :answer))
    expect send_bytes("desk", answer[..4]) == []
    wait(2s)
    expect receive("door") == [:outcome(reference, :timed_out)]
    expect receive("desk") == [:ended(id, :timed_out)]
    expect send_bytes("desk", answer[4..]) == [refused(:no_such_offer, 0x85)]
  })
}

type Ending = ring_time | hang_up | shutdown

test "whatever a ringing terminal has sent, it's told as soon as its offer times out" (
  finished: Message?,
  unfinished: Message,
  cut: u8,
  is_sent_before_offer: Bool,
  ending: Ending,
) with scenarios {
  frame = message.encode(unfinished)
  var sent = List<u8>()
  if finished is some(request) { sent += message.encode(request) }
  sent.extend(frame[..cut % frame.size])

  with_switch(ring_time: "3s", () => {
    wait_at("desk", "101")

    // A DIAL ends the wait, so the desk is then no longer there to ring.
    if is_sent_before_offer and finished is some(:dial(dialed)) {
      expect send_bytes("desk", sent)
        == if dialed.called == "101" {
          [:outcome(dialed.reference, :busy)]
        } else {
          [refused(:not_registered, 0x84)]
        }

      expect send("door", setup("101")) == [:outcome(reference, :busy)]
      return
    }

    if is_sent_before_offer { expect send_bytes("desk", sent) == [] }

    first_reply = send("door", setup("101"))
    heard = receive("desk") + send_bytes("desk", if is_sent_before_offer { [] } else { sent })
    [:offer(offer), ..] = heard else panic("desk didn't ring")
    told = first_reply + receive("door")

    // What was drawn may happen to be a response to this offer, which then doesn't time out.
    if finished is some(:respond(id, response)) and id == offer.id {
      expect heard[1..] == end_of_setup(id, response)
      expect told == [:outcome(reference, response.outcome)]
      return
    }

    expect told == []
    match ending {
      :ring_time => wait(3s)
      :hang_up => close("door")
      :shutdown => send_sigterm()
    }

    expect receive("desk") == [:ended(offer.id, :timed_out)]
    if ending is not :hang_up { expect receive("door") == [:outcome(reference, :timed_out)] }
  })
}

test "a dialing caller's outcome doesn't wait for a frame that's partly sent" with scenarios {
  (cut, is_rejected) = (each(1, 2), each(false, true))
  with_short_times(() => {
    id = start_visit()
    expect send_bytes("door", message.encode(:release)[..cut]) == []
    if is_rejected { _ = send("desk", :respond(id, :reject)) } else { wait(4500ms) }
    expect receive("door") == [:outcome(7, if is_rejected { :rejected } else { :timed_out })]
    expect send_bytes("door", message.encode(:release)[cut..]) == [refused(:out_of_turn, 0x07)]
  })
}

test "a dialing caller that doesn't read its refusals doesn't hold up the ring time" with session {
  callees = [at_101(:responds(:answer, :late))]
  steps = [connect(500), say(:dial(call_7))] + flood_without_reading()
  run(callees, scripts(callees, []) + [Client { name: "caller 0", steps }])
  expect Peers.told("callee 0")[2..4] is [:offer(_), :ended(_, :timed_out)]
  expect Peers.told("caller 0") == []
}

test "whatever the peers do, each caller gets one reply, and nothing is left behind" (
  callees: [Callee; 3],
  callers: [Caller; 5],
) with session {
  run(callees, scripts(callees, callers))
  for index, caller in callers {
    expect Peers.told("caller {index}").size == 1
    check_call(callees, index, caller)
  }

  expect is_nothing_left()
}

const mixed_callees: List<Callee> = [
  at_101(:responds(:answer, :at_limit)),
  at_101(:responds(:answer, :at_once)),
  at_101(:disconnects(:soon)),
]

// A caller whose connection fails may hear nothing.
test "whatever fails, no call rings twice or is told two outcomes" with session {
  callers = crowd(4)
  simulate(() => run(mixed_callees, scripts(mixed_callees, callers)))
  for index, caller in callers { check_call(mixed_callees, index, caller) }

  expect is_nothing_left()
}
