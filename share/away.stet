// The days on which people aren't at the plant.
import json { Json }
import time { Date }

// Both days are included.
pub data Stretch { first: Date, last: Date }

// A stretch is saved just as it's entered and shown.
pub Stretch is Json

// One person's stretches, from the earliest. They may overlap.
pub data DaysAway { key person_id: Text, name: Text, stretches: List<Stretch> }
