// Sorts boarding times into bars, on one scale that all the plans share.
import ./load { ticks_per_minute }

pub const bar_count = 80

pub type Scale { pub readonly first_minute: Int, pub readonly last_minute: Int }
  where first_minute < last_minute

// Runs between whole minutes, and leaves a little room at each end.
pub fn Scale.around(times: [Int]) -> Scale {
  Scale {
    first_minute: max((times.min() else 0) / ticks_per_minute - 1, 0),
    last_minute: (times.max() else 0) / ticks_per_minute + 2,
  }
}

// How far along the scale a time is, from 0 to 100.
pub fn Scale.percent(self, ticks: Int) -> F64 {
  100.0 * F64(ticks - @first_minute * ticks_per_minute) / F64(@span())
}

pub fn Scale.bars(self, times: [Int]) -> List<Int> {
  var bars = List.filled(bar_count, 0)
  for ticks in times {
    bars[(ticks - @first_minute * ticks_per_minute) * bar_count / @span()] += 1
  }

  bars
}

// The minutes to label, with how far along each one is.
pub fn Scale.marks(self) -> List<(Int, F64)> {
  // The table has room for nine labels.
  step = match @last_minute - @first_minute {
    1..=9 => 1
    10..=12 => 2
    13..=45 => 5
    else => 10
  }

  var marks = List<(Int, F64)>()
  for minute in @first_minute + 1..@last_minute {
    if minute % step == 0 { marks.push((minute, @percent(minute * ticks_per_minute))) }
  }

  marks
}

fn Scale.span(self) -> Int { (@last_minute - @first_minute) * ticks_per_minute }
