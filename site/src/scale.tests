fn day(text: Str) -> Date { Date.parse(text) else panic("that isn't a date") }

test "a scale starts with the month of its earliest date, and ends as the last day does" {
  scale = Scale([day("2027-03-05"), day("2027-02-20"), day("2028-01-01")], day("2027-03-22"))
  expect scale.start_of(day("2027-02-01")) == 0.0 and scale.start_of(day("2027-03-01")) == 56.0
  expect scale.middle_of(day("2027-03-22")) == 99.0
  expect scale.months() == [day("2027-02-01"), day("2027-03-01")]
}

test "a handover of one day has a scale, and one of five years has room for its labels" {
  expect Scale([], day("2027-03-01")).middle_of(day("2027-03-01")) == 50.0
  months = Scale([day("2027-03-01")], day("2032-03-01")).months()
  expect months.size == 11 and months[1] == day("2027-09-01")
}
