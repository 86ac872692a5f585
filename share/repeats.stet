// How often a task comes around, and the dates that follow from that.
import time { Date }

pub table Repeat | label: Str        | days: Int | months: Int {
  once           | "Doesn't repeat"  | 0         | 0
  weekly         | "Every week"      | 7         | 0
  fortnightly    | "Every two weeks" | 14        | 0
  monthly        | "Every month"     | 0         | 1
  quarterly      | "Every quarter"   | 0         | 3
  half_yearly    | "Twice a year"    | 0         | 6
  yearly         | "Once a year"     | 0         | 12
}

// Returns `first`, and each repeat of it through `end`.
pub fn Repeat.dates(self, first: Date, end: Date) -> List<Date> {
  var dates: List<Date> = [first]
  if self is :once { return dates }
  while @nth_after(first, dates.size) is some(next) and next <= end { dates.push(next) }
  dates
}

// Counting from the first date keeps a task on the 31st from sliding to the 28th after February.
fn Repeat.nth_after(self, first: Date, count: Int) -> Date? {
  first.plus_months(count * @months)?.plus_days(count * @days)
}
