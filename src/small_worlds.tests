// Makes small random worlds, for the tests that generate their inputs.
import random
import ./pipeline { Stage }
import ./simulation { World }
import ./workload { Change }

pub type Few = Int where 1 <= it <= 6

// Changes arrive and stages end on whole beats, so without a spread, events often tie. A beat's
// minutes have up to six decimals.
pub fn small_world(
  seed: Int,
  pace: Few,
  is_flaky: Bool,
  has_spread: Bool,
  beat: Duration = 1m,
) -> World {
  var rng = random.new(seed), changes = List<Change>(), arrived = 0s
  for _ in 0..30 {
    arrived += rng.below(pace + 1) * beat
    fault: Size? = if rng.chance(0.15) { rng.below(3) } else { none }
    changes.push(Change { arrived, fault, luck: rng.next() })
  }

  stages = [1, 2, 4].map(beats => F64.from_decimal(beats * beat / 60us, -6)).map(minutes => Stage {
    minutes,
    spread_minutes: if has_spread { minutes * 0.9 } else { 0.0 },
    flake_chance: if is_flaky { 0.1 } else { 0.0 },
    can_rerun: rng.chance(0.7),
  })

  World { changes, stages, ends: arrived + rng.below(120) * beat }
}
