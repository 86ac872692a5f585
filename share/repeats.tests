fn dates_of(repeat: Repeat, first: Str, end: Str) -> List<Text> {
  (some(from), some(through)) = (Date.parse(first), Date.parse(end)) else panic("not a date")
  repeat.dates(from, through).map(date => "{date}")
}

test "each kind of repeat gives its own second date" {
  seconds = Repeat.all.filter_map(it => dates_of(it, "2027-03-10", "2029-01-01").get(1).map(Text))
  expect seconds
    == ["2027-03-17", "2027-03-24", "2027-04-10", "2027-06-10", "2027-09-10", "2028-03-10"]
}

test "a monthly task goes back to the 31st after a short month, and the end is included" {
  expect dates_of(:monthly, "2027-01-31", "2027-03-31")
    == ["2027-01-31", "2027-02-28", "2027-03-31"]
}

test "the first date is kept even if it's after the end, and the calendar's end stops a repeat" {
  expect dates_of(:yearly, "2030-01-01", "2027-01-01") == ["2030-01-01"]
  expect dates_of(:weekly, "9999-12-30", "9999-12-31") == ["9999-12-30"]
}
