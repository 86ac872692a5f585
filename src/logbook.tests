import ./helpers { day }

// Returns a logbook with an occasion on each of the first five days of March.
fn first_of_march() -> Logbook {
  var logbook = Logbook {}
  for number in [3, 1, 5, 2, 4] { logbook.add(march(number), :real) }
  logbook
}

fn march(number: Int) -> Date { day("2027-03-{number.zero_pad(2)}") }

test "a learner watches, does it supervised, and then does it alone" {
  var logbook = first_of_march()
  for number in 1..=3 { logbook.record("sam", march(number), :passed, "") }
  expect [1, 2, 3].map(number => logbook.record_on(march(number))?.stage)
    == [some(Stage.watch), some(Stage.supervised), some(Stage.alone)]
  expect logbook.next_stage("sam") is none and logbook.next_stage("bo") == Stage.watch
  expect logbook.record("sam", march(4), :passed, "") fails e and e.message.contains("handed over")
}

test "an occasion that's recorded twice counts once, even if its date is added again" {
  var logbook = first_of_march()
  logbook.record("sam", march(1), :passed, "")
  logbook.add(march(1), :rehearsal)
  expect logbook.record(each("sam", "bo"), march(1), :passed, "") fails e
    and e.message.contains("already recorded")
  expect logbook.stages_passed("sam") == 1 and logbook.stages_passed("bo") == 0
}

test "an attempt that isn't passed uses up its occasion, and advances nobody" {
  var logbook = first_of_march()
  logbook.record("sam", march(1), each(:needs_another_go, :missed), "")
  expect logbook.next_stage("sam") == Stage.watch and not logbook.is_open("sam", march(1))
}

test "a stage can't be signed off for a day before the last one" {
  var logbook = first_of_march()
  logbook.record("sam", march(3), :passed, "")
  expect logbook.record("sam", march(2), :passed, "") fails e and e.message.contains("A later")
}

test "sign-offs are undone from the last, and a recorded date isn't removed" {
  var logbook = first_of_march()
  for number in 1..=2 { logbook.record("sam", march(number), :passed, "") }
  expect logbook.clear_record(march(1)) fails e and e.message.contains("rests on this one")
  expect logbook.remove(march(2)) fails e and e.message.contains("has been recorded")
  _ = logbook.clear_record(march(2))
  logbook.remove(march(2))
  _ = logbook.clear_record(march(1))
  expect logbook.stages_passed("sam") == 0 and logbook.occasions.size == 4
}

test "records that were saved out of order stay, and are undone from the latest back" {
  var logbook = first_of_march()
  for number in 1..=3 { logbook.record("sam", march(number), :passed, "") }
  logbook.occasions[march(4)].record = Record {
    learner_id: "sam",
    stage: :alone,
    outcome: :needs_another_go,
    remark: "",
  }

  expect logbook.next_stage("sam") is none
  expect logbook.clear_record(march(each(1, 2, 3))) fails e
    and e.message.contains("Undo that attempt")
  for number in reverse 1..=4 { _ = logbook.clear_record(march(number)) }
  expect logbook == first_of_march()
}

type DayOfMarch = Int where 1 <= it <= 6

type Step =
  | add(DayOfMarch)
  | remove(DayOfMarch)
  | undo(DayOfMarch)
  | record(number: DayOfMarch, is_sam: Bool, outcome: Outcome)

test "whatever is done, a learner's sign-offs are the first stages, by date" (steps: List<Step>) {
  var logbook = first_of_march()
  for step in steps {
    {
      match step {
        :add(number) => logbook.add(march(number), :rehearsal)
        :remove(number) => logbook.remove(march(number))
        :undo(number) => { _ = logbook.clear_record(march(number)) }
        :record(number, is_sam, outcome) =>
          logbook.record(if is_sam { "sam" } else { "bo" }, march(number), outcome, "")
      }
    } catch _ {}

    records = logbook.occasions.keys().sorted().filter_map(date => logbook.record_on(date))
    passed = records.filter(record => record.learner_id == "sam" and record.outcome is :passed)
    expect passed.map(record => record.stage) == Stage.all[..passed.size]
  }
}
