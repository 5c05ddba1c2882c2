// These tests run the real main on a simulated network and clock.
import server/scenarios

with scenarios

// A time that's left out is the switch's own default.
pub fn with_switch(ring_time: Str? = none, talk_time: Str? = none, scene: fn()) {
  var settings: List<Str> = ["--listen", "127.0.0.1:8090"]
  if ring_time is some(time) { settings += ["--ring-time", time] }
  if talk_time is some(time) { settings += ["--talk-time", time] }
  scenarios.run(main, settings: settings, scene)
}
