// The hydrophones. They turn the sounds in the water into noisy bearings, and say nothing of
// distance. This is the only way in which the crew learns where anything is.
import random { Rng }
import ./geometry { Point }
import ./sound { Field }
import ./sources { Call, Voice }

// A bearing is never off by more than this many times its spread.
pub const worst_error = 3.0

// The direction of a sound, taken at `from`. `spread` is its likely error in degrees.
pub data Bearing { tick: Size, from: Point, degrees: F64, spread: F64 }

// One dot on the listening display. `strength` is in decibels above the noise.
pub data Trace { voice: Voice, bearing: Bearing, strength: F64, is_alarm: Bool = false }

// `noise` is all that masks a sound, in decibels. `blur` scales the error of each bearing.
pub data Listener { tick: Size, position: Point, noise: F64, blur: F64 }

// Returns how far a call stands above the noise. It's heard if that's 0 or more.
pub fn strength_of(call: Call, listener: Listener, field: Field) -> F64 {
  call.level - field.loss(listener.position.distance_to(call.position), call.depth) - listener.noise
}

// Returns a trace for each call that's heard.
pub fn listen(calls: [Call], listener: Listener, field: Field, edit rng: Rng) -> List<Trace> {
  // Nothing is made up, and nothing that's loud enough is missed.
  claim every heard in result {
    any call in calls {
      call.voice == heard.voice
        and call.is_alarm == heard.is_alarm
        and strength_of(call, listener, field) >= 0.0
    }
  }

  claim every heard in result {
    heard.bearing.tick == listener.tick and identical(heard.bearing.from, listener.position)
  }

  claim every call in calls {
    if strength_of(call, listener, field) >= 0.0 {
      any heard in result { heard.voice == call.voice }
    }
  }

  var traces = List<Trace>()
  for call in calls {
    strength = strength_of(call, listener, field)
    if strength >= 0.0 {
      bearing = take_bearing(listener, call.position, strength, edit rng)
      traces.push(Trace { voice: call.voice, bearing, strength, is_alarm: call.is_alarm })
    }
  }

  traces
}

// A faint sound gives a rougher bearing than a clear one.
fn take_bearing(listener: Listener, target: Point, strength: F64, edit rng: Rng) -> Bearing {
  spread = listener.blur * (0.25 + 1.1 * 10.0.pow(-strength / 20.0))
  error = spread * rng.normal().clamp(-worst_error, worst_error)
  degrees = (listener.position.bearing_to(target) + error).floor_mod(360.0)
  Bearing { tick: listener.tick, from: listener.position, degrees, spread }
}
