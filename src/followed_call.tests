// A followed call's claims would also hold if it noted nothing.
import ./tests/peers { call_7 }

test "a followed call notes what each side is told" {
  var lines = new()
  terminal = lines.register("101")
  lines.start_waiting("101", terminal)
  var call = FollowedCall(lines, call_7, :setup)
  (answer, collect) =
    (Operation.respond("101", terminal, call.id, :answer), Operation.collect("101", call.id))
  (first, second, outcome) = each(
    (answer, collect, Outcome.answered),
    (collect, answer, Outcome.timed_out),
    (collect, Operation.stage("101", call.id), Outcome.timed_out),
  )
  for operation in [Operation.take_offer("101", terminal), first, second] { call.apply(operation) }

  expect call.rang_at == [terminal]
  expect call.caller_told == [outcome] and call.terminal_told == outcome
}

test "a followed call notes its openings, its unlocks and its releaser" {
  var lines = new()
  terminal = lines.register("101")
  lines.start_waiting("101", terminal)
  var call = FollowedCall(lines, call_7, :dial)
  open = Operation.open("101", terminal, call.id)
  operations: List<Operation> = [
    :take_offer("101", terminal),
    :respond("101", terminal, call.id, :stay),
    open,
    open,
    :release("101", call.id, :switch),
    open,
    :status("101", call.id, :terminal),
    :drop_side("101", call.id, :terminal),
    :collect("101", call.id),
    :status("101", call.id, :caller),
  ]
  for operation in operations { call.apply(operation) }

  expect call.opening_count == 2 and call.unlock_count == 2
  expect call.caller.released_by == :switch and call.terminal.released_by == :switch
}
