// A waiting terminal's DIAL is served at once and ends its wait, unless a call has rung there
// first.
import sim
import test_peers { Client, Step }
import server/scenarios { write_bytes }
import ../call { Setup }
import ../exchange { is_nothing_left }
import ../message { Message }
import ../session { Peers }
import ./peers {
  Callee, Caller, Delay, at_101, check_call, crowd, dial_102, handset, rejecting, run, say, scripts,
}
import ./scenes {
  dial, dial_9, dial_out, dial_with_no_number, messages_in, offer_at, receive, refused, ring, send,
  send_bytes, wait_at, with_concierge,
}
import /test/frames

test "a waiting handset's DIAL is served, and its flat is busy until it waits again"
    with scenarios {
  with_concierge(() => {
    expect send_bytes("handset", dial_9) == []
    id = offer_at("concierge", "101", "100")
    expect send("door", dial(7)) == [:outcome(7, :busy)]
    expect send("concierge", :respond(id, :stay)) == [:ended(id, :answered)]
    expect receive("handset") == [:outcome(9, :answered)]
    expect send("handset", :release) == [:released(:caller)]
    expect receive("concierge") == [:released(:caller)]
    expect send("door", dial(7)) == [:outcome(7, :busy)]
    expect send("handset", :wait) == [:waiting]
    _ = ring("door", "handset", dial(7))
  })
}

test "a handset that has dialed joins the back of the line" with scenarios {
  with_concierge(() => {
    wait_at("second", "101")
    expect send_bytes("handset", dial_9) == []
    id = offer_at("concierge", "101", "100")
    expect send("concierge", :respond(id, :reject)) == [:ended(id, :rejected)]
    expect receive("handset") == [:outcome(9, :rejected)]
    expect send("handset", :wait) == [:waiting]
    _ = ring("door", "second", dial(7))
  })
}

test "a handset that dials its own flat rings another handset, and never itself" with scenarios {
  with_concierge(() => {
    expect send("handset", dial_out("101")) == [:outcome(9, :busy)]
    expect send("handset", :wait) == [:waiting]
    wait_at("second", "101")
    expect send("handset", dial_out("101")) == []
    _ = offer_at("second", "101", "101")
  })
}

test "a wrong number ends the wait, and WAITING comes before a DIAL in the same write"
    with scenarios {
  with_concierge(() => {
    expect send("handset", dial_out("555")) == [refused(:not_registered, 0x84)]
    expect send("door", dial(7)) == [:outcome(7, :busy)]
    expect send_bytes("handset", message.encode(:wait) + dial_9) == [:waiting]
    _ = offer_at("concierge", "101", "100")
  })
}

test "a DIAL with no number is refused at once, and its handset keeps its place" with scenarios {
  with_concierge(() => {
    wait_at("second", "101")
    expect write_bytes("handset", dial_with_no_number, 200ms).bytes()
      == [0x26, 0, 6, 0x88, 1, 5, 0x89, 1, 0x84]
    _ = ring("door", "handset", dial(7))
  })
}

test "a waiting handset is cut off for a DIAL that's too large, or that stalls" with scenarios {
  is_too_large = each(false, true)
  with_concierge(() => {
    reply = if is_too_large {
      write_bytes("handset", [0x05, 0x10, 0x01], 200ms)
    } else {
      write_bytes("handset", dial_9[..5], 11s)
    }

    expect messages_in(reply.bytes())
      == if is_too_large { [refused(:bad_length, 0x05)] } else { [] }
    expect reply.is_closed()
    expect send("door", dial(7)) == [refused(:not_registered, 0x84)]
  })
}

test "a call wins over a DIAL that's partly sent" with scenarios {
  cut = each(1, 5, 16)
  with_concierge(() => {
    expect send_bytes("handset", dial_9[..cut]) == []
    id = ring("door", "handset", dial(7))
    expect send_bytes("handset", dial_9[cut..]) == [refused(:out_of_turn, 0x05)]
    expect send("handset", :respond(id, :answer)) == [:ended(id, :answered)]
    expect receive("door") == [:outcome(7, :answered), :released(:terminal)]
  })
}

test "a waiting terminal that dials and closes its sending side gets its outcome" with session {
  callees = List.filled(2, at_101(:ignores))
  var dialing = dialing_scripts([:at_once])
  dialing[0].steps.push(Step { action: :shutdown })
  run(callees, scripts(callees, []) + dialing)
  expect Peers.told("callee 0") == [:registered("101"), :waiting, :outcome(9, :timed_out)]
}

test "a DIAL that comes with a half-close is served, even behind a stray RELEASE" with session {
  callees = [Callee { is_at_102: true, habit: :ignores }]
  leaving =
    handset([say(:wait), say(:release, 200), say(dial_102, 1000), Step { action: :shutdown }])
  run(callees, [leaving] + scripts(callees, []))
  expect Peers.told("handset")[2..] is [:refused(refusal), :outcome(9, :timed_out)]
    and refusal.cause is :out_of_turn
    and refusal.culprit == 0x07
}

test "of what came with a waiting handset's close, each DIAL is served, but no SETUP rings"
    with session {
  callees = [Callee { is_at_102: true, habit: :ignores }]
  setup = Setup { reference: 8, calling: "101", called: "101" }
  last_words = [Message.dial(setup), :dial(setup), :setup(Setup { ..setup, called: "102" })]
  leaving = handset([
    say(:wait),
    say(:release, 200),
    Step { action: :send(frames.of(last_words)), after_ms: 1000 },
    Step { action: :shutdown },
  ])
  run(callees, [leaving] + scripts(callees, []))
  expect Peers.told("handset")[2..] is [:refused(_), :outcome(8, :busy), :outcome(8, :busy)]
  expect Peers.offers().is_empty()
}

// Each terminal dials 101 once, at the same moment as a caller that has the same delay.
fn dialing_scripts(delays: [Delay]) -> List<Client> {
  List.filled_by(delays.size, index => {
    setup = Setup { reference: 9, calling: "4{index}", called: "101" }
    Client { name: "callee {index}", steps: [say(:dial(setup), 600 + delays[index].ms)] }
  })
}

// Checks that a terminal only rang while it waited, and that its DIAL was only refused as it rang.
// Returns the replies to that DIAL.
fn check_dialing_terminal(index: Int) -> List<Message> {
  var is_waiting = false, is_ringing = false, replies = List<Message>()
  for incoming in Peers.told("callee {index}") {
    match incoming {
      :waiting => is_waiting = true
      :offer(offer) => {
        expect is_waiting and offer.calling != "4{index}"
        is_waiting = false
        is_ringing = true
      }
      :ended(_, _) => is_ringing = false
      :outcome(_, _) => {
        is_waiting = false
        replies.push(incoming)
      }
      :refused(refusal) if refusal.culprit == 0x05 => {
        expect is_ringing and refusal.cause is :out_of_turn
        replies.push(incoming)
      }
      else => {}
    }
  }

  replies
}

// Every terminal rejects in good time, so a timeout would be a call that rang for nobody.
fn check_crossing_calls(callees: [Callee], callers: [Caller]) {
  for index in 0..callees.size {
    expect check_dialing_terminal(index) is [:outcome(9, :rejected | :busy)] | [:refused(_)]
  }

  for index, caller in callers {
    expect Peers.told("caller {index}") is [:outcome(_, :rejected | :busy)]
    check_call(callees, index, caller)
  }

  expect is_nothing_left()
}

test "in whatever order DIALs and calls cross, each is served or rings, and none is stranded"
    with session {
  count = each(1, 2, 3)
  (callees, callers) = (List.filled(count, rejecting(:soon)), crowd(each(1, 2)))
  clients = scripts(callees, callers) + dialing_scripts(List.filled(count, Delay.at_once))
  sim.set_max_delay(20ms)
  simulate(only: [], () => run(callees, clients))
  check_crossing_calls(callees, callers)
}

test "whenever terminals dial and are called, each call is served or rings" (
  terminals: [(Bool, Delay); 4],
  delays: [Delay; 4],
) with session {
  callees = terminals.map(((is_quick, _)) => rejecting(if is_quick { :at_once } else { :soon }))
  callers = delays.map(delay => Caller { calls_102: false, delay, gives_up: none })
  run(callees, scripts(callees, callers) + dialing_scripts(terminals.map(each => each.1)))
  check_crossing_calls(callees, callers)
}

test "whatever fails, a terminal that has dialed isn't rung until it waits again" with session {
  (callees, callers) = (List.filled(2, rejecting(:at_once)), crowd(1))
  clients = scripts(callees, callers) + dialing_scripts([:at_once, :soon])
  simulate(() => run(callees, clients))
  for index in 0..2 { expect check_dialing_terminal(index).size <= 1 }

  expect is_nothing_left()
}
