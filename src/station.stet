// The commander's station during a trip: its controls, and what they do. It doesn't draw anything.
import ./boat { Helm, Nudge }
import ./depths_controls { DepthsControls }
import ./fit { Fit }
import ./ladder { Rung }
import ./logbook { Logbook }
import ./soundings { Row }
import ./sources { Voice }
import ./track_search { Candidate }
import ./trip { Trip }
import ./geometry

// The clock beats ten times in each real second.
pub const beat = 100ms

// `rate` is how many times faster than life it runs.
pub table Pace | rate: Int {
  slow         | 10
  steady       | 30
  fast         | 100
  fastest      | 300
}

// A beat adds the pace's rate to `progress`, and a tick takes this much off.
const progress_per_tick = 10 * geometry.seconds_per_tick

pub type Station {
  pub readonly trip: Trip,
  pub readonly pace: Pace = :steady,
  pub readonly is_paused: Bool = false,
  pub readonly selected: Voice? = none,
  // The aid's answer for the selected contact.
  pub readonly fit: Fit? = none,
  // The distance that the player chose, or none to follow the aid's suggestion.
  pub readonly picked: Rung? = none,
  // Whether the chart keeps to the boat and the guess, however many other tracks fit.
  pub is_zoomed: Bool = false,
  // Whether the player is being asked to confirm the end of the trip.
  pub is_asking: Bool = false,
  // The row that's chosen on the DEPTHS page, or none while that's closed.
  pub readonly cursor: Row? = none,
  progress: Int = 0,
}
  // The aid's answer is from the selected contact's collected bearings alone, and is never stale.
  claim if @selected is some(voice) {
    identical(@fit, fit.solve(@trip.logbook.collected(voice)))
  } else {
    @fit is none
  }

pub fn Station.new(take trip: Trip) -> Station {
  selected = trip.logbook.voices.first()
  Station { fit: fit_for(trip.logbook, selected), selected, trip }
}

fn fit_for(logbook: Logbook, voice: Voice?) -> Fit? { fit.solve(logbook.collected(try voice)) }

pub fn Station.on_beat(edit self) {
  claim @trip.continues(old @trip)

  // The clock stops for DEPTHS.
  claim if old @cursor is not none { identical(self, old self) }

  if @is_paused or @is_asking or @cursor is not none { return }
  heard_before = @trip.logbook.traces.size
  @progress += @pace.rate
  while @progress >= progress_per_tick {
    invariant @trip.continues(old @trip)

    @progress -= progress_per_tick
    @trip.advance()
  }

  if @trip.logbook.traces.size == heard_before { return }
  if @selected is none { @selected = @trip.logbook.voices.first() }
  @fit = fit_for(@trip.logbook, @selected)
}

pub fn Station.set_pace(edit self, pace: Pace) {
  @pace = pace
  @is_paused = false
}

pub fn Station.toggle_pause(edit self) { @is_paused = not @is_paused }

pub fn Station.nudge(edit self, nudge: Nudge) {
  @trip.obey(:steer(@trip.boat.ordered.nudged(nudge)))
}

pub fn Station.open_depths(edit self) { @cursor = soundings.row_of(@trip.boat.ordered.depth) }

pub fn Station.order_cursor_depth(edit self) {
  // It orders that depth, and keeps the ordered course and speed.
  claim if old @cursor is some(row) and not (old @trip).is_over {
    @trip.boat.ordered == Helm { ..(old @trip).boat.ordered, depth: row }
  }

  depth = @cursor else return
  @trip.obey(:steer(Helm { ..@trip.boat.ordered, depth }))
  @close_depths()
}

pub Station is DepthsControls {
  fn move_cursor(edit self, places: Int) { @cursor = soundings.moved(@cursor else return, places) }

  // The station's own Tab does this too.
  fn select_next(edit self, places: Int) {
    voices = @trip.logbook.voices
    index = voices.find(@selected else return) else panic("only a heard voice is selected")
    @selected = voices[(index + places).floor_mod(voices.size)]
    @picked = none
    @fit = fit_for(@trip.logbook, @selected)
  }

  fn close_depths(edit self) { @cursor = none }
}

pub fn Station.mark(edit self) {
  @trip.obey(:mark(@selected else return))
  @fit = fit_for(@trip.logbook, @selected)
}

pub fn Station.drop_old_bearings(edit self) {
  @trip.obey(:drop_old_bearings(@selected else return))
  @picked = none
  @fit = fit_for(@trip.logbook, @selected)
}

pub fn Station.guessed_rung(self) -> Rung? { @picked else @fit?.suggestion() }

// Returns the guessed track for the selected contact.
pub fn Station.guess(self) -> Candidate? { (try @fit).offered_by_rung[try @guessed_rung()] }

// Returns whether the guess is one that CONTACTS marks "misfit".
pub fn Station.has_misfit(self) -> Bool {
  @fit is some(found) and @guess() is some(guess) and not found.is_fitting(guess)
}

// Returns whether the aid says "firm", and the guess isn't a misfit.
fn Station.has_firm_guess(self) -> Bool { @fit?.verdict() == :firm and not @has_misfit() }

// Moves the guess nearer or farther, and stops at the ends of the ladder.
pub fn Station.slide_guess(edit self, rungs: Int) {
  rung = @guessed_rung() else return
  @picked = (rung + rungs).clamp(0, ladder.rung_count - 1)
}

pub fn Station.follow_aid(edit self) { @picked = none }

pub fn Station.log_guess(edit self) {
  // The log is firm exactly when the aid is, without a poor fit, and the guess fits.
  claim if old @fit is some(found)
      and (old self).guess() is some(offered)
      and @selected is some(chosen)
      and @trip.logbook.contact(chosen) is some(contact)
      and not (old @trip).is_over {
    contact.has_firm_log
      == (found.has_narrow_range() and not found.is_poor() and found.fits(offered))
  }

  guess = @guess() else return
  voice = @selected else return
  @trip.obey(
    if @has_firm_guess() { :log_firm(voice, guess.track) } else { :log(voice, guess.track) }
  )
}

pub fn Station.surface(edit self) { @trip.obey(:surface) }
