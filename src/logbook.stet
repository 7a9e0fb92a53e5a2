// What the crew has written down: every trace, the contacts they marked and the tracks they logged.
import ./geometry { Track, ticks_per_minute }
import ./sonar { Bearing, Trace }
import ./sources { Voice }

// The aid gets this much of a contact's history, counted back from its newest bearing.
const memory = 40 * ticks_per_minute

// This much is kept when the player drops old bearings.
const kept_when_dropping = 4 * ticks_per_minute

// A voice that the player marked. Its bearings are collected from the tick `since`. `logged` has
// each track that was logged for it, of which the last counts.
pub data Contact {
  voice: Voice,
  since: Int,
  logged: List<Track> = [],
  // Whether the aid said "firm" when the last track was logged, and that wasn't a misfit.
  has_firm_log: Bool = false,
}

pub type Logbook {
  pub readonly traces: List<Trace> = [],
  // Each voice that's been heard, in the order that they were first heard.
  pub readonly voices: List<Voice> = [],
  pub readonly contacts: List<Contact> = [],
}

pub fn Logbook.new() -> Logbook { Logbook {} }

pub fn Logbook.record(edit self, heard: Trace) {
  claim identical(@traces, old @traces + [heard]) and identical(@contacts, old @contacts)

  @traces.push(heard)
  _ = @voices.push_unique(heard.voice)
}

pub fn Logbook.latest(self, voice: Voice) -> Trace? {
  claim (result is none) == every heard in @traces { heard.voice != voice }
  claim if result is some(newest) {
    any index, heard in @traces {
      identical(heard, newest)
        and heard.voice == voice
        and every later in @traces[index + 1..] { later.voice != voice }
    }
  }

  @traces.last_where(heard => heard.voice == voice)
}

pub fn Logbook.has_cried_out(self, voice: Voice) -> Bool {
  @traces.any(heard => heard.is_alarm and heard.voice == voice)
}

pub fn Logbook.contact(self, voice: Voice) -> read Contact? {
  @contacts.first_where(contact => contact.voice == voice)
}

// Contacts are lettered in the order that they were marked.
pub fn Logbook.letter(self, voice: Voice) -> Char? {
  index = try @contacts.find_where(contact => contact.voice == voice)
  Char(u8('A' + index))
}

// Starts collecting a voice's bearings from this tick, unless it's unheard or already marked.
pub fn Logbook.mark(edit self, voice: Voice, tick: Size) {
  claim if (old self).contact(voice) is none and @latest(voice) is not none {
    @contact(voice)?.since == tick
  } else {
    identical(self, old self)
  }

  if @latest(voice) is none { return }
  if @contact(voice) is none { @contacts.push(Contact { voice, since: tick }) }
}

// Lets go of a contact's older bearings, which mislead once the whale has turned.
pub fn Logbook.drop_old_bearings(edit self, voice: Voice) {
  // It keeps the last four minutes, and brings back nothing that was left out before.
  claim if (old self).contact(voice) is some(marked) and @latest(voice) is some(newest) {
    @contact(voice)?.since == max(marked.since, newest.bearing.tick - 24)
  }

  heard = @latest(voice) else return
  edit contact = @contacts.first_where(marked => marked.voice == voice) else return
  contact.since = max(contact.since, heard.bearing.tick - kept_when_dropping)
}

// A track can only be logged for a contact.
pub fn Logbook.log(edit self, voice: Voice, track: Track, is_firm: Bool) {
  edit contact = @contacts.first_where(marked => marked.voice == voice) else return
  contact.logged.push(track)
  contact.has_firm_log = is_firm
}

// Returns the bearings that the aid may use for this voice, oldest first.
pub fn Logbook.collected(self, voice: Voice) -> List<Bearing> {
  // Each was really heard from that voice, since the player marked it.
  claim every bearing in result {
    @contact(voice) is some(marked)
      and bearing.tick >= marked.since
      and any heard in @traces { heard.voice == voice and identical(heard.bearing, bearing) }
  }

  // None from the last 40 minutes is left out, repeated or out of its order.
  claim if @contact(voice) is some(marked) and @latest(voice) is some(newest) {
    due = @traces.filter(
      heard => heard.voice == voice
        and heard.bearing.tick >= marked.since
        and (newest.bearing.tick - heard.bearing.tick) * geometry.seconds_per_tick <= 40 * 60
    )
    identical(result, due.map(heard => heard.bearing))
  }

  contact = @contact(voice) else return []
  newest = @latest(voice) else return []
  first_tick = max(contact.since, newest.bearing.tick - memory)
  @traces
    .filter(heard => heard.voice == voice and heard.bearing.tick >= first_tick)
    .map(heard => heard.bearing)
}
