// Periods of days. A list of them stands for the days that any of them covers.
import json { Json }
import time { Date, DayNumber }

// It includes both of its ends.
pub data Period { first: DayNumber, last: DayNumber } where first <= last

// A period with no end runs to 9999-12-31, the last date there is.
const last_day: DayNumber = 2_932_896

pub data PeriodAsDates is Json { from: Date, through: Date? = none }

pub Period is StandIn {
  rejection = "can't end before it begins"

  fn stand_in(self) -> PeriodAsDates {
    through = if @last == last_day { none } else { some(Date.from_day_number(@last)) }
    PeriodAsDates { from: Date.from_day_number(@first), through }
  }

  fn from_stand_in(take dates: PeriodAsDates) -> Period? {
    first = dates.from.day_number()
    last = dates.through.map(date => date.day_number()) else last_day
    if first <= last { Period { first, last } } else { none }
  }
}

pub Period is Json

pub spec fn covers(periods: [Period], day: Int) -> Bool {
  any period in periods { period.first <= day <= period.last }
}

pub fn has_day(periods: [Period], day: Int) -> Bool {
  claim result == covers(periods, day)

  periods.any(period => period.first <= day <= period.last)
}

// Whether each period begins after the one before it has ended.
pub fn are_in_order(periods: [Period]) -> Bool {
  every i in 1..periods.size { periods[i - 1].last < periods[i].first }
}

// Whether the periods are in order, with at least a day between any two.
pub spec fn are_apart(periods: [Period]) -> Bool {
  every i in 0..periods.size {
    every j in i + 1..periods.size { periods[i].last + 1 < periods[j].first }
  }
}

// Returns the same days in order, as few periods as possible.
pub fn merged(periods: [Period]) -> List<Period> {
  claim every day: Int { covers(result, day) == covers(periods, day) }
  claim are_apart(result)

  sorted = periods.sorted_by(period => period.first)
  var joined = List<Period>()
  for at, period in sorted {
    invariant every day: Int { covers(joined, day) == covers(sorted[..at], day) }
    invariant every done in joined {
      every i in at..sorted.size { done.first <= sorted[i].first }
    }

    if joined.last() is some(latest) and period.first <= latest.last + 1 {
      joined[joined.size - 1] = Period { first: latest.first, last: max(latest.last, period.last) }
    } else {
      joined.push(period)
    }
  }

  joined
}

// Returns the days of `periods` that aren't in `cuts`. If `periods` are in order, so is the result.
// Each list may have thousands, so a period is only compared with the cuts that meet it.
pub fn without(periods: [Period], cuts: [Period]) -> List<Period> {
  claim every day: Int {
    covers(result, day) == (covers(periods, day) and not covers(cuts, day))
  }

  sorted = merged(cuts)
  var left = List<Period>()
  for period in periods { add_uncut(edit left, period, sorted) }

  left
}

fn add_uncut(edit left: List<Period>, period: Period, cuts: [Period]) {
  proved require are_apart(cuts)
  claim every day: Int {
    covers(left, day)
      == (covers(old left, day) or (period.first <= day <= period.last and not covers(cuts, day)))
  }

  var first = period.first
  for at in cuts.partition_point(cut => cut.last < period.first)..cuts.size {
    invariant period.first <= first <= period.last
    invariant every i in 0..cuts.size { (cuts[i].last < first) == (i < at) }
    invariant every day: Int {
      covers(left, day)
        == (covers(old left, day) or (period.first <= day < first and not covers(cuts, day)))
    }

    cut = cuts[at]
    if cut.first > period.last { break }
    if first < cut.first { left.push(Period { first, last: cut.first - 1 }) }
    if cut.last >= period.last { return }
    first = cut.last + 1
  }

  left.push(Period { first, last: period.last })
}

// Returns the days that are in both. If `periods` are in order, so is the result.
pub fn overlap(periods: [Period], others: [Period]) -> List<Period> {
  claim every day: Int {
    covers(result, day) == (covers(periods, day) and covers(others, day))
  }

  without(periods, without(periods, others))
}

pub fn meet(periods: [Period], others: [Period]) -> Bool {
  claim result == any day: Int { covers(periods, day) and covers(others, day) }

  shared = overlap(periods, others)
  prove if shared.first() is some(period) { covers(shared, period.first) }
  not shared.is_empty()
}

// Whether every day of `periods` is in `others`.
pub fn are_within(periods: [Period], others: [Period]) -> Bool {
  claim result == every day: Int { not covers(periods, day) or covers(others, day) }

  outside = without(periods, others)
  prove if outside.first() is some(period) { covers(outside, period.first) }
  outside.is_empty()
}
