// Time is counted in whole minutes from dawn on day 0.

pub const minutes_a_day = 24 * 60
pub const last_day = 14
pub const last_minute = last_day * minutes_a_day

// Each day has sixteen hours of light, and then its night.
pub const dusk = 16 * 60

pub type Minute = Int where 0 <= it <= last_minute

// A day on which strokes can land. The last day is only a dawn, so nothing could grow from it.
pub type Day = Int where 0 <= it < last_day

pub fn day_of(minute: Minute) -> Int { minute / minutes_a_day }
pub fn dawn_of(day: Day) -> Minute { day * minutes_a_day }

table part_of_daylight(since_dawn: Int) -> Str {
  0..120   => "dawn"
  120..420 => "morning"
  420..780 => "afternoon"
  else     => "evening"
}

pub fn describe(minute: Minute) -> Text {
  since_dawn = minute % minutes_a_day
  part = if since_dawn < dusk { part_of_daylight(since_dawn) } else { "night" }
  "Day {day_of(minute)}, {part}"
}

expect describe(0) == "Day 0, dawn"
expect describe(959) == "Day 0, evening"
expect describe(960) == "Day 0, night"
expect describe(1439) == "Day 0, night"
expect describe(1440 + 500) == "Day 1, afternoon"
expect describe(last_minute) == "Day 14, dawn"
