// The stages that a successor goes through, and what can be recorded about an attempt at one.
import bytes { Bytes }
import json { Json }

pub table Stage | label: Str         | past: Str {
  watch         | "Watch"            | "Watched"
  supervised    | "Do it supervised" | "Did it supervised"
  alone         | "Do it alone"      | "Did it alone"
}

pub const stage_count = 3

claim Stage.all.size == stage_count

pub type Outcome = passed | needs_another_go | missed

// A real occasion is the task coming around. A rehearsal is arranged just for the handover.
pub type Kind = real | rehearsal

// Saved rows and open tabs still use the name that a real occasion had before.
pub Kind is Bytes { real as "routine" }
pub Kind is Json { real as "routine" }

pub type Remark = Text where it.char_count() <= 1_000, "Keep the remark to 1,000 characters."
