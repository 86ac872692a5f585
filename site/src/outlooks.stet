// The words and colors for a task's outlook.
import locale
import time { Date }
import ../../share/outlook { Outlook }
import ../../share/stages { stage_count }
import ../../src/progress { Progress }

pub fn tone(outlook: Outlook) -> Literal {
  match outlook {
    :short(_) | :vacant(_) => "danger"
    :on_track(_, 0) => "warning"
    :on_track(_, _) => "primary"
    :handed_over(_) => "success"
  }
}

pub fn headline(outlook: Outlook) -> Text {
  match outlook {
    :short(count) => occasions_missing(count)
    :vacant(_) => "Needs a new successor"
    :on_track(on, _) => "Hands over {locale.date(on)}"
    :handed_over(on) => "Handed over {locale.date(on)}"
  }
}

fn occasions_missing(count: Int) -> Text { "{count.with_noun("occasion", "occasions")} missing" }

// Says how much room there is, where the headline doesn't.
pub fn margin(outlook: Outlook) -> Text? {
  match outlook {
    :on_track(_, 0) => "No date to spare"
    :on_track(_, spare) => "{spare.with_noun("date", "dates")} to spare"
    :vacant(count) if count > 0 => occasions_missing(count)
    else => none
  }
}

// Gives the sum behind the headline.
pub fn explanation(task: Progress, last_day: Date, can_sign_off: Bool) -> Text {
  stages_left = stage_count - task.stages_passed
  match task.outlook {
    :handed_over(_) => "{task.successor} has done it alone."
    :on_track(_, _) => "That's if each occasion goes well. {margin(task.outlook) else ""}."
    :vacant(0) => "{task.successor} has left. Edit the task to give it to someone else."
    :vacant(count) =>
      "{task.successor} has left. Someone new would have {occasions_missing(count)}."
    :short(count) => {
      needs = "{task.successor} has {stages_left.with_noun("stage", "stages")} to pass"
      if not can_sign_off { return "{needs}, with nobody to supervise." }
      dates = (stages_left - count).with_noun("usable date", "usable dates")
      "{needs}, with {dates} left up to {locale.date(last_day)}.{unrecorded_hint(task)}"
    }
  }
}

fn unrecorded_hint(task: Progress) -> Text {
  match task.entries.count(entry => entry.standing is :overdue) {
    0 => ""
    1 => " A past date doesn't count until it's recorded, and one isn't yet."
    count => " A past date doesn't count until it's recorded, and {count} aren't yet."
  }
}
