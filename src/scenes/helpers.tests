// What the scenes share. A scene runs the real main on a simulated network and clock.
import sim
import server/scenarios
import /src/main as relay

// Starting the relay

pub const tokens = "TOKENS=ann:ann-0123456789abcdef,bob:bob-0123456789abcdef,cy:cy-0123456789abcdef"

pub const short_interval = "--pace 5ms --pace 20ms --interval 200ms"

// The menu is out of order and has a repeat, which main has to sort out.
pub const two_choices = "--pace 100ms --pace 20ms --pace 100ms --interval 1s --allowance 2"

pub fn fixed_pace(pace: Duration) -> Text { "--pace {pace} --interval 1s --allowance 0" }

// With loose timing, the simulator may resume any task a little late.
pub type Timing = exact | loose

pub fn with_relay(
  options: Str = "",
  timing: Timing = :exact,
  other_programs: concurrent fn(Str) -> u8 = scenarios.no_other_programs,
  scene: fn(),
) {
  if timing is :exact { sim.set_max_delay(0ms) }
  settings = "--listen 0.0.0.0:8090 {options} {tokens}"
  scenarios.run(
    relay.main,
    settings: settings.words().list(),
    other_programs: other_programs,
    scene,
  )
}
