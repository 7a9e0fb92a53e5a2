// The ladder of distances that the aid offers tracks at, and that the guess moves along.

// The distances are in meters. Each rung is about 5% farther than the one before.
pub const rung_count = 100
pub const nearest = 150.0
pub const farthest = 22_000.0

pub type Rung = Int where 0 <= it < rung_count

pub fn distance_of(rung: Int) -> F64 {
  nearest * (farthest / nearest).pow(F64(rung) / F64(rung_count - 1))
}

// Returns the rung that's closest to a distance.
pub fn rung_of(distance: F64) -> Rung {
  share = (distance / nearest).ln() / (farthest / nearest).ln()
  (share * F64(rung_count - 1)).round().to_int_clamped(0, rung_count - 1)
}
