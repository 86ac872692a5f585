// The words and colors for a task's outlook.
import locale
import time { Date }
import ../../share/stages { stage_count }
import ../../src/forecast { Outlook }
import ../../src/progress { Progress }

pub fn missing(outlook: Outlook) -> Int {
  if outlook is :short(count) { count } else { 0 }
}

pub fn tone(outlook: Outlook) -> Literal {
  match outlook {
    :short(_) => "danger"
    :on_track(_, 0) => "warning"
    :on_track(_, _) => "primary"
    :handed_over(_) => "success"
  }
}

pub fn headline(outlook: Outlook) -> Text {
  match outlook {
    :short(count) => "{count.with_noun("occasion", "occasions")} missing"
    :on_track(on, _) => "Hands over {locale.date(on)}"
    :handed_over(on) => "Handed over {locale.date(on)}"
  }
}

// Says how much can go wrong before a task that's on track falls short.
pub fn margin(outlook: Outlook) -> Text? {
  :on_track(_, spare) = outlook else return none
  if spare == 0 { "No date to spare" } else { "{spare.with_noun("date", "dates")} to spare" }
}

// Gives the sum behind the headline.
pub fn explanation(task: Progress, last_day: Date) -> Text {
  stages_left = stage_count - task.stages_passed
  match task.outlook {
    :handed_over(_) => "{task.successor} has done it alone."
    :on_track(_, _) => "That's if each occasion goes well. {margin(task.outlook) else ""}."
    :short(count) => {
      needs = "{task.successor} has {stages_left.with_noun("stage", "stages")} to pass"
      dates = (stages_left - count).with_noun("date", "dates")
      "{needs}, with {dates} left up to {locale.date(last_day)}.{unrecorded_hint(task)}"
    }
  }
}

fn unrecorded_hint(task: Progress) -> Text {
  match task.entries.count(entry => entry.standing is :overdue) {
    0 => ""
    1 => " A past date doesn't count until it's recorded, and one isn't yet."
    count => " A past date doesn't count until it's recorded, and {count} aren't yet."
  }
}
