// Listing, adding and removing the stretches for which people are away.
import calls
import time
import unicode
import server/backend { Tx, User }
import server/private_rows { Private }
import ../share/away { DaysAway, Stretch }
import ./access { saved_days }
import ./schedule
import ./state { State }

const most_stretches = 100

// Everyone whose days away the user may see, by name, even if they have none.
export query list(user: User, db: State) -> List<DaysAway> {
  claim succeeds and every listed in result {
    access.may_see_days(db, user, listed.person_id)
      and listed.stretches == saved_days(db, listed.person_id)
  }

  var people = List<DaysAway>()
  for id in access.people_in_sight(db, user) { people.push(access.days_away(db, user, id)) }
  people.sorted_by(person => unicode.name_key(person.name))
}

// allow(mass-assignment): The sender chooses both days.
export mutation add(user: User, edit db: State, edit tx: Tx, person_id: Text, stretch: Stretch) {
  claim if succeeds {
    every other: Stretch {
      saved_days(db, person_id).has(other)
        == (other == stretch or saved_days(old db, person_id).has(other))
    }
  }

  var stretches = access.days_to_change(db, user, person_id)
  if stretch.last < stretch.first {
    fail calls.invalid("The last day can't be before the first.", field: "last")
  }

  for date in [stretch.first, stretch.last] { schedule.check_near(date, time.date(tx.now)) }
  if stretches.has(stretch) { return }
  if stretches.size >= most_stretches {
    fail calls.invalid(
      "A person can have up to {most_stretches} stretches. Remove an old one first."
    )
  }

  stretches.push(stretch)
  stretches.sort_by(it => (it.first, it.last))
  db.days_away.put(person_id, Private(person_id, stretches))
}

// allow(mass-assignment): The stretch is only compared.
export mutation remove(user: User, edit db: State, person_id: Text, stretch: Stretch) {
  claim if succeeds {
    every other: Stretch {
      saved_days(db, person_id).has(other)
        == (other != stretch and saved_days(old db, person_id).has(other))
    }
  }

  others = access.days_to_change(db, user, person_id).filter(other => other != stretch)
  db.days_away.put(person_id, Private(person_id, others))
}
