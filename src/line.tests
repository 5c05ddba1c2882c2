fn Line.add_waiting_terminal(edit self) -> TerminalId {
  terminal = @register()
  @start_waiting(terminal)
  terminal
}

fn Line.must_place(edit self) -> OfferId { @place("200") else panic("the line is busy") }

test "the caller collects the terminal's first response, once" {
  var line = Line(1)
  terminal = line.add_waiting_terminal()
  id = line.must_place()
  expect line.take_offer(terminal) == id

  (response, outcome) = each(
    (Response.answer, Outcome.answered),
    (Response.reject, Outcome.rejected),
    (Response.busy, Outcome.busy),
  )
  expect line.respond(terminal, id, response)
  expect not line.respond(terminal, id, each(Response.all))
  expect line.leave(terminal) == []
  expect line.collect(id) == outcome
  expect line.collect(id) is none
  expect line.is_unused()
}

test "a line is busy unless a waiting terminal is free for the call" {
  var line = Line(1)
  terminal = line.register()
  expect line.place("200") is none

  line.start_waiting(terminal)
  id = line.must_place()
  expect line.place("201") is none
  expect line.take_offer(terminal) == id
  expect line.place("201") is none
}

test "a terminal that leaves while it waits is no longer counted on" {
  var line = Line(1)
  _ = line.register()
  terminal = line.add_waiting_terminal()
  if each(false, true) { expect line.stop_waiting(terminal) is none }
  expect line.leave(terminal) == []
  expect line.place("200") is none
}

test "offers go out oldest first, each to one terminal" {
  var line = Line(1)
  terminals = List.filled_by(4, _ => line.add_waiting_terminal())
  ids = List.filled_by(3, _ => line.must_place())
  expect line.collect(ids[0]) == :timed_out
  expect terminals.map(terminal => line.take_offer(terminal)) == [ids[1], ids[2], none, none]
  expect not line.respond(terminals[1], ids[1], :answer)
}

test "a terminal can't take an offer ahead of its turn, or once it has stopped waiting" {
  var line = Line(1)
  [first, second, third] = List.filled_by(3, _ => line.add_waiting_terminal()) else panic("three")
  expect line.stop_waiting(first) is none
  id = line.must_place()
  expect line.take_offer(first) is none and line.take_offer(third) is none

  line.start_waiting(first)
  expect line.take_offer(second) == id
  expect line.waiting == [third, first]
}

test "an answer that comes after the timeout is too late" {
  var line = Line(1)
  terminal = line.add_waiting_terminal()
  id = line.must_place()
  expect line.take_offer(terminal) == id
  expect line.collect(id) == :timed_out
  expect not line.respond(terminal, id, :answer)
}

test "a terminal can time out only an offer that's still ringing there" {
  var line = Line(1)
  [first, second] = List.filled_by(2, _ => line.add_waiting_terminal()) else panic("two")
  ids = List.filled_by(2, _ => line.must_place())
  expect [line.take_offer(first), line.take_offer(second)] == [ids[0], ids[1]]
  line.time_out(second, ids[0])
  expect line.respond(first, ids[0], :answer)
  line.time_out(first, ids[0])
  line.time_out(second, ids[1])
  expect not line.respond(second, ids[1], :answer)
  expect [line.collect(ids[0]), line.collect(ids[1])] == [:answered, :timed_out]
}

test "a terminal that leaves rejects the offer that rings there, but not a queued one" {
  var line = Line(1)
  [first, second, third] = List.filled_by(3, _ => line.add_waiting_terminal()) else panic("three")
  (ringing, queued) = (line.must_place(), line.must_place())
  expect line.take_offer(first) == ringing
  expect line.leave(first) == [ringing]
  if each(false, true) { expect line.stop_waiting(second) is none }
  expect line.leave(second) == []
  expect line.take_offer(third) == queued
  expect line.collect(ringing) == :rejected
}

test "a queued offer is rejected if its terminal goes and each of the others has one on its way" {
  var line = Line(1)
  [first, second] = List.filled_by(2, _ => line.add_waiting_terminal()) else panic("two")
  ids = List.filled_by(2, _ => line.must_place())
  expect line.stop_waiting(line.register()) is none
  if each(false, true) {
    expect line.stop_waiting(first) == ids[0]
  } else {
    expect line.leave(first) == [ids[0]]
  }

  expect line.take_offer(second) == ids[1]
  expect line.collect(ids[0]) == :rejected
}
