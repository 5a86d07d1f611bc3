// What one sensor has said lately, whether or not it's to be believed.
import json { Json }

// Controllers report at least every 30 s, so this allows for two lost reports.
const silence_limit = 90s

// A read takes the time just before it takes the state, so a report can be a little ahead of it.
// One that's further ahead means that the clock was set back, and its age is unknown.
const clock_slack = 5s

pub type Reading = empty | occupied | unknown
pub Reading is Json

pub data Signal {
  last: Reading = :unknown,    // It's only unknown until the sensor first says something.
  heard_at: Moment? = none,    // none if the latest report had no reading for it
  changed_at: Moment? = none,  // by the controller's clock, or none if it changed in a silence
}

pub fn is_recent(heard_at: Moment, now: Moment) -> Bool {
  -clock_slack <= now - heard_at <= silence_limit
}

// This is unknown if the sensor is silent.
pub fn Signal.reading(self, now: Moment) -> Reading {
  claim result == if @heard_at is some(at) and -5s <= now - at <= 90s { @last } else { :unknown }

  if @heard_at is some(at) and is_recent(at, now) { @last } else { :unknown }
}

// Whether this reading shows a change as it happens. After a silence, a whole rack seems to change
// at once, which says nothing about its sensors or about who is arriving now.
pub fn Signal.is_change(self, reading: Reading, now: Moment) -> Bool {
  was = @reading(now)
  was is not :unknown and reading is not :unknown and reading != was
}

// How long the sensor has been heard since its last report, or 0s if it was silent in between.
pub fn Signal.elapsed(self, now: Moment) -> Duration {
  if @heard_at is some(at) and at <= now and is_recent(at, now) { now - at } else { 0s }
}

pub fn Signal.after(self, reading: Reading, measured_at: Moment, now: Moment) -> Signal {
  claim if reading is :unknown {
    result.heard_at is none
  } else {
    result.heard_at == now and result.last == reading
  }

  if reading is :unknown { return Signal { ..self, heard_at: none } }
  if reading == @last { return Signal { ..self, heard_at: now } }
  changed_at: Moment? = if @is_change(reading, now) { measured_at } else { none }
  Signal { last: reading, heard_at: now, changed_at }
}
