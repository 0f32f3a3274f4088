// The tests' own model of how far a signal gets. It checks `reaches` and `could_reach`, so it must
// never call them, or use their constants.
import ../sky { Spot }

pub fn signal_covers(from: Spot, to: Spot) -> Bool {
  distance = F64(to.point.x - from.point.x).hypot(F64(to.point.y - from.point.y))
  distance <= F64(100 * (to.turn - from.turn))
}
