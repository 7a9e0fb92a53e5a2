// What the player can do on the DEPTHS page, both during a trip and in a replay.

pub trait DepthsControls {
  // Moves the cursor this many rows down, and stops at the ends.
  move_cursor(edit self, places: Int)

  // Selects the voice that's this many places down the list, going round at its end.
  select_next(edit self, places: Int)

  close_depths(edit self)
}
