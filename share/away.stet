// The days on which people aren't at the plant.
import json { Json }
import time { Date }

// Both days are included.
pub data Stretch { first: Date, last: Date }

// A stretch is saved just as it's entered and shown.
pub Stretch is Json

// One person's stretches, from the earliest. They may overlap.
pub data DaysAway { key person_id: Text, name: Text, stretches: List<Stretch> }

fn DaysAway.includes(self, date: Date) -> Bool {
  @stretches.any(stretch => stretch.first <= date <= stretch.last)
}

// The days away that matter to one task. One that needs a new successor has only the engineer's.
pub data Away { engineer: DaysAway, successor: DaysAway? }

// Returns the name of whoever is away that day, which is the engineer's if both are.
pub fn Away.who(self, date: Date) -> Text? {
  claim (result is not none) == @rules_out(date)
  claim if result is some(name) {
    if falls_in(date, @engineer.stretches) {
      name == @engineer.name
    } else {
      @successor?.name == name
    }
  }

  if @engineer.includes(date) { return @engineer.name }
  if @successor is some(theirs) and theirs.includes(date) { theirs.name } else { none }
}

pub spec fn Away.rules_out(self, date: Date) -> Bool {
  falls_in(date, @engineer.stretches)
    or (@successor is some(theirs) and falls_in(date, theirs.stretches))
}

pub spec fn falls_in(date: Date, stretches: [Stretch]) -> Bool {
  any stretch in stretches { stretch.first <= date and date <= stretch.last }
}
