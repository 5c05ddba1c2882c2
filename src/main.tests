// How the switch starts. The tests of its other rules are in tests/, in a file for each.
import server/scenarios { run_command }
import ./tests/scenes { dial, ring, wait_at }

with scenarios

const address = "127.0.0.1:8090"

// A time that's left out is the switch's own default.
pub fn with_switch(ring_time: Str? = none, talk_time: Str? = none, scene: fn()) {
  var settings: List<Str> = ["--listen", address]
  if ring_time is some(time) { settings += ["--ring-time", time] }
  if talk_time is some(time) { settings += ["--talk-time", time] }
  scenarios.run(main, settings: settings, scene)
}

test "a switch whose address is taken exits with 1, and leaves the first one running" {
  with_switch(() => {
    wait_at("desk", "101")
    second = run_command("--listen {address}")
    expect second.exit_code == 1 and not (second.stdout + second.stderr).contains("listening on")
    _ = ring("door", "desk", dial(7))
  })
}

test "a switch with an option that's invalid or missing names it, and exits with 2" {
  (arguments, option) = each(
    ("--listen {address} --ring-time 0s", "--ring-time"),
    ("--listen {address} --talk-time 0s", "--talk-time"),
    ("", "--listen"),
  )
  with_switch(() => {
    wait_at("desk", "101")
    second = run_command(arguments)
    expect second.exit_code == 2 and second.stderr.lines()[0].contains(option)
    expect not (second.stdout + second.stderr).contains("listening on")
    _ = ring("door", "desk", dial(7))
  })
}
