// The words and colors for a task's outlook.
import locale
import ../../src/forecast { Outlook }

pub fn missing(outlook: Outlook) -> Int {
  if outlook is :short(count) { count } else { 0 }
}

pub fn tone(outlook: Outlook) -> Literal {
  match outlook {
    :short(_) => "danger"
    :on_track(_, 0) => "warning"
    :on_track(_, _) => "primary"
    :handed_over(_) => "success"
  }
}

pub fn headline(outlook: Outlook) -> Text {
  match outlook {
    :short(count) => "{count.with_noun("occasion", "occasions")} missing"
    :on_track(on, _) => "Hands over {locale.date(on)}"
    :handed_over(on) => "Handed over {locale.date(on)}"
  }
}

// Says how much can go wrong before a task that's on track falls short.
pub fn margin(outlook: Outlook) -> Text? {
  :on_track(_, spare) = outlook else return none
  if spare == 0 { "No date to spare" } else { "{spare.with_noun("date", "dates")} to spare" }
}
