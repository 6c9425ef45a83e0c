// Turns the simulation's ticks into times that people read.
import ./load { ticks_per_second }

pub fn seconds(ticks: Int) -> Int { ticks.ceil_div(ticks_per_second) }

pub fn minutes_and_seconds(total: Int) -> Text { "{total / 60}:{(total % 60).zero_pad(2)}" }

pub fn time(ticks: Int) -> Text { minutes_and_seconds(seconds(ticks)) }

expect time(0) == "0:00" and time(119) == "1:00" and time(3014) == "25:07"
