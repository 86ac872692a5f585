// Places dates along the timeline, which runs from the first of a month to the last day.
import time { Date }
import ../../share/away { Stretch }

pub data Scale { start: Date, last_day: Date }

const most_labels = 12

// Starts early enough to show each of `dates`.
pub fn Scale.new(dates: [Date], last_day: Date) -> Scale {
  earliest = dates.filter(date => date < last_day).min() else last_day
  Scale { start: earliest.with_day(1), last_day }
}

// How far along a day begins, from 0 to 100.
pub fn Scale.start_of(self, date: Date) -> F64 { @percent(date, 0.0) }

pub fn Scale.middle_of(self, date: Date) -> F64 { @percent(date, 0.5) }

// Where a stretch begins and ends, or none if no part of it is on the scale.
pub fn Scale.span_of(self, stretch: Stretch) -> (F64, F64)? {
  if stretch.last < @start or stretch.first > @last_day { return none }
  (max(0.0, @start_of(stretch.first)), min(100.0, @percent(stretch.last, 1.0)))
}

fn Scale.percent(self, date: Date, part_of_day: F64) -> F64 {
  first = @start.day_number()
  day_count = @last_day.day_number() - first + 1
  100.0 * (F64(date.day_number() - first) + part_of_day) / F64(day_count)
}

// The first day of each month that has a label. A long handover skips some, so that they fit.
pub fn Scale.months(self) -> List<Date> {
  count = @start.months_until(@last_day) + 1
  step = max(1, count.ceil_div(most_labels))
  List.filled_by(count.ceil_div(step), i => @start.plus_months(i * step) else @start)
}
