// How a task's handover is expected to end.
import time { Date }

pub type Outlook =
  | handed_over(on: Date)
  | on_track(on: Date, spare: Int)  // There are `spare` more occasions than it needs.
  | short(missing: Int)
  | vacant(missing: Int)  // Its successor has left, and a new one would lack this many.

pub fn Outlook.falls_short(self) -> Bool { self is :short(_) | :vacant(_) }

pub fn Outlook.missing(self) -> Int {
  match self {
    :short(count) | :vacant(count) => count
    else => 0
  }
}
