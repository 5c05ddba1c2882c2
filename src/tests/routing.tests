// A call rings at the terminal that has waited longest at its extension, or else is turned away.
import sim
import server/scenarios { close, wait }
import ../call { Response }
import ../main { with_switch }
import ../session { Peers }
import ./peers { at_101, crowd, run, scripts }
import ./scenes { end_of_setup, receive, reference, refused, ring, send, setup, wait_at }

test "an extension is busy unless a terminal waits there, and refused unless one is registered"
    with scenarios {
  with_switch(() => {
    wait_at("neighbor", "0101")
    expect send("door", setup("101")) == [refused(:not_registered, 0x84)]
    expect send("desk", :register("101")) == [:registered("101")]
    expect send("door", setup("101")) == [:outcome(reference, :busy)]
    expect send("desk", setup("101")) == [:outcome(reference, :busy)]

    expect send("desk", :wait) == [:waiting]
    _ = ring("door", "desk", setup("101"))
    expect send("gate", setup("101")) == [:outcome(reference, :busy)]
    expect receive("neighbor") == []
  })
}

test "after an offer, an extension is busy until its terminal waits again" with scenarios {
  response = each(Response.all)
  with_switch(() => {
    wait_at("desk", "101")
    id = ring("door", "desk", setup("101"))
    expect send("desk", :respond(id, response)) == end_of_setup(id, response)
    expect send("gate", setup("101")) == [:outcome(reference, :busy)]
    expect send("desk", :wait) == [:waiting]
    _ = ring("gate", "desk", setup("101"))
  })
}

test "once its only waiting terminal has disconnected, an extension is busy" with scenarios {
  with_switch(() => {
    expect send("idle", :register("101")) == [:registered("101")]
    wait_at("desk", "101")
    close("desk")
    wait(100ms)
    expect send("door", setup("101")) == [:outcome(reference, :busy)]
  })
}

test "the terminal that has waited longest gets the offer, and no other can answer it"
    with scenarios {
  with_switch(() => {
    for name in ["first", "second"] { wait_at(name, "101") }

    wait(5m)
    id = ring("door", "first", setup("101"))
    expect send("first", :respond(id, :reject)) == [:ended(id, :rejected)]
    expect receive("door") == [:outcome(reference, :rejected)]
    expect send("first", :wait) == [:waiting]

    second_id = ring("door", "second", setup("101"))
    third_id = ring("gate", "first", setup("101"))
    expect send("first", :respond(second_id, :answer)) == [refused(:no_such_offer, 0x85)]
    expect send("first", :respond(third_id, :answer)) == [:ended(third_id, :answered)]
    expect receive("door") == []
  })
}

test "four callers at once ring three terminals, and the fourth hears busy" with session {
  callees = [Response.answer, Response.reject].map(response => at_101(:responds(response, :soon)))
    + [at_101(:ignores)]

  sim.set_max_delay(20ms)
  simulate(only: [], () => run(callees, scripts(callees, crowd(4))))

  outcomes = List.filled_by(4, index => {
    [:outcome(_, outcome)] = Peers.told("caller {index}") else panic("not exactly one outcome")
    outcome
  })

  expect outcomes.sorted_by(outcome => outcome.code) == [:answered, :rejected, :busy, :timed_out]
  expect Peers.offers().size == 3
}
