// Values that change on given days, such as a tax's rate.

import time { Date }
import ./law { is_in_force }

// The days from `first` to `last`, including both. With no `last`, it goes on for good.
pub data Period { first: Date, last: Date? = none }

fn Period.ends_before(self, day: Date) -> Bool { @last is some(last) and last < day }

pub data Entry<T: Owned + Copy> { period: Period, value: T }

// Each case has the first day of the period that's at fault.
pub type BadPeriod = backward(Date) | overlapping(Date)

// Has at most one value for each day.
pub type Timeline<T: Owned + Copy> { pub readonly entries: List<Entry<T>> }
  claim every entry in @entries { not entry.period.ends_before(entry.period.first) }
  claim every later in 0..@entries.size {
    every earlier in 0..later {
      @entries[earlier].period.ends_before(@entries[later].period.first)
    }
  }

// The entries may be in any order.
pub fn Timeline.new(take entries: List<Entry<T>>) -> Timeline<T> fails BadPeriod {
  claim if succeeds { is_permutation(result.entries, old entries) }

  entries.sort_by(entry => entry.period.first)
  for at, entry in entries {
    first = entry.period.first
    if entry.period.ends_before(first) { fail :backward(first) }
    if at > 0 and not entries[at - 1].period.ends_before(first) { fail :overlapping(first) }
  }

  Timeline { entries }
}

// Returns the value that's in force on a day.
pub fn Timeline.on(self, day: Date) -> T? {
  claim (result is none) == every entry in @entries { not is_in_force(entry.period, day) }
  claim every entry in @entries {
    if is_in_force(entry.period, day) { result is some(value) and identical(value, entry.value) }
  }

  claim identical(result, @value_on(day))

  at = @entries.partition_point(entry => entry.period.ends_before(day))
  entry = try @entries.get(at)
  if entry.period.first <= day { entry.value } else { none }
}

pub spec fn Timeline.value_on(self, day: Date) -> T? {
  @entries.first_where(entry => is_in_force(entry.period, day))?.value
}

// No two entries are in force on one day.
pub proof fn Timeline.finds(self, entry: Entry<T>, day: Date) {
  require any each in @entries { identical(each, entry) }
  require is_in_force(entry.period, day)
  claim identical(@value_on(day), some(entry.value))
}
