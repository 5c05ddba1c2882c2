// Whatever races or fails, a door and its terminal agree on the openings and on the releaser.
import sim
import ../call { Offer, Releaser }
import ../exchange { is_nothing_left }
import ../message { Message }
import ../session { Peers }
import ./peers {
  Callee, Caller, Delay, Habit, Parting, Visitor, at_101, check_call, index_of, run, scripts,
  visitor_scripts, visitor_setup,
}

// Returns what a terminal was told from an offer until its next, without the replies about no call.
fn told_during(peer: Str, offer: Offer) -> List<Message> {
  told = Peers.told(peer)
  rest = told[(told.find(:offer(offer)) else panic("it rang there")) + 1..]
  rest[..rest.find_where(each => each is :offer(_)) else rest.size].filter(
    each => each is not :waiting | :refused(_)
  )
}

// Returns how many of `told` are `repeated`, and the releaser. Nothing else may come among them.
fn count_until_released(told: [Message], repeated: Message) -> (Int, Releaser?) {
  releaser: Releaser? = if told.last() is some(:released(by)) { by } else { none }
  count = told.size - (if releaser is none { 0 } else { 1 })
  expect told[..count].all(each => each == repeated)
  (count, releaser)
}

// Checks a visit from both sides. Unless `is_network_sound`, either side may have been cut off.
fn check_visit(callees: [Callee], index: Int, visitor: Visitor, is_network_sound: Bool) {
  setup = visitor_setup(index)
  var told = Peers.told("visitor {index}")
  if told.last() is some(:refused(refusal)) and refusal.cause is :out_of_turn {
    expect visitor.parting is :releases
    _ = told.pop()
  }

  is_door_listening = is_network_sound and visitor.parting is not :disconnects | :resets
  if is_door_listening { expect not told.is_empty() }
  if told.first() != :outcome(setup.reference, :answered) {
    expect told is [] | [:outcome(_, _)] | [:refused(_)]
    return
  }

  (unlocks, releaser) = count_until_released(told[1..], :unlock(setup.reference))
  if is_door_listening { expect releaser is not none }

  (peer, offer) = Peers.offers().first_where(((_, offer)) => offer.calling == setup.calling)
    else panic("a call was answered that rang nowhere")
  habit = callees[index_of(peer)].habit
  expect unlocks <= if habit is :lets_in(_, _, _) { 2 } else { 0 }

  its_told = told_during(peer, offer)
  if habit is :responds(:answer, _) {
    expect its_told is [] | [:ended(_, :answered)] and releaser is none | some(:terminal)
    return
  }

  is_terminal_listening = is_network_sound and habit is not :lets_in(_, _, :disconnects | :resets)
  if its_told.is_empty() and not is_terminal_listening { return }
  expect its_told.first() == :ended(offer.id, :answered)
  (openings, its_releaser) = count_until_released(its_told[1..], :opening(offer.id))
  if is_terminal_listening { expect its_releaser is not none }
  if releaser is not none { expect unlocks >= openings }
  if its_releaser is not none { expect unlocks <= openings }
  if releaser is not none and its_releaser is not none { expect releaser == its_releaser }
}

test "whatever the peers do, both sides of a visit agree, and nothing is left behind" (
  habits: [Habit; 2],
  host: (Delay, Delay, Parting),
  visitors: [Visitor; 4],
  caller: Caller,
) with session {
  callees = ([Habit.lets_in(host.0, host.1, host.2)] + habits[..]).map(habit => at_101(habit))

  run(callees, scripts(callees, [caller]) + visitor_scripts(visitors))
  for index, visitor in visitors { check_visit(callees, index, visitor, true) }

  expect Peers.told("caller 0").size == 1
  check_call(callees, 0, caller)
  expect is_nothing_left()
}

// In these, a RELEASE meets an answer, an OPEN, another RELEASE or the talk time's end.
const racing_visits: List<(Habit, Delay)> = [
  (:lets_in(:soon, :soon, :lingers), :soon),
  (:responds(:answer, :soon), :soon),
  (:responds(:reject, :soon), :soon),
  (:lets_in(:at_once, :soon, :releases), :soon),
  (:lets_in(:at_once, :at_limit, :closes_sending_side), :at_limit),
]

test "in whatever order a race is settled, both sides of a visit agree" with session {
  (habit, patience) = each(racing_visits)
  callees = [at_101(habit)]
  visitor = Visitor { delay: :at_once, patience, parting: :releases }
  sim.set_max_delay(20ms)
  simulate(only: [], () => run(callees, scripts(callees, []) + visitor_scripts([visitor])))
  check_visit(callees, 0, visitor, true)
}

test "whatever fails, no door is unlocked unasked, and no call has two releasers" with session {
  callees =
    [Parting.releases, Parting.lingers].map(parting => at_101(:lets_in(:at_once, :soon, parting)))

  visitors = List.filled(2, Visitor { delay: :at_once, patience: :soon, parting: :releases })
  simulate(() => run(callees, scripts(callees, []) + visitor_scripts(visitors)))
  for index, visitor in visitors { check_visit(callees, index, visitor, false) }

  expect is_nothing_left()
}
