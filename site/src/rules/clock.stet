// The farm's clock, which counts simulated minutes from midnight on day 1.

pub const minutes_a_day = 1440

pub type Minute = Int where it >= 0

pub fn day(at: Minute) -> Int { at / minutes_a_day + 1 }

// The hours since midnight, with their fraction.
pub fn hour(at: Minute) -> F64 { F64(at % minutes_a_day) / 60.0 }

pub fn time_of_day(at: Minute) -> Text {
  "{(at % minutes_a_day / 60).zero_pad(2)}:{(at % 60).zero_pad(2)}"
}

pub fn day_and_time(at: Minute) -> Text { "Day {day(at)}, {time_of_day(at)}" }

// The day is given only if it isn't today.
pub fn when(at: Minute, now: Minute) -> Text {
  if day(at) == day(now) { time_of_day(at) } else { "{time_of_day(at)} on day {day(at)}" }
}

pub fn span(minutes: Int) -> Text {
  if minutes < 60 { "{minutes} min" } else { "{minutes / 60} h {minutes % 60} min" }
}

expect when(600, 1439) == "10:00" and when(600, 1440) == "10:00 on day 1"
expect span(59) == "59 min" and span(664) == "11 h 4 min"
expect day_and_time(0) == "Day 1, 00:00"
expect day_and_time(1439) == "Day 1, 23:59"
expect day_and_time(1440 + 9 * 60 + 5) == "Day 2, 09:05"
expect hour(1440 + 90) == 1.5
