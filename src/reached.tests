// Keeps count of what a long run has come across. Nothing here judges the server.
import ../share/outlook { Outlook }
import ./model { Change, Model, Refusal }
import ./tasks { TaskPage }
import ./undoing { Again }

pub data Reached {
  accepted: Set<Call> = Set(),
  refused: Set<Call> = Set(),
  events: Set<Event> = Set(),
  told_by_undo: Set<Again> = Set(),
}

pub type Call =
  | set_left
  | set_demoted
  | add_absence
  | remove_absence
  | move_last_day
  | add_task
  | record
  | undo
  | add_date
  | add_rehearsals
  | move_date
  | remove_date
  | reassign
  | remove

pub type Event =
  | recorded_early
  | recorded_on_another_day
  | put_back_by_undo
  | entered_used_up_date
  | saw_handed_over
  | saw_on_track
  | saw_short
  | saw_vacant
  | saw_day_away
  | saw_date_before_takeover
  | saw_two_early_dates

// `model` is the plant as the call left it.
pub fn Reached.note_call(edit self, change: Change, refusal: Refusal?, model: Model) {
  if refusal is none { @accepted.add(call_of(change)) } else { @refused.add(call_of(change)) }
  if event_of(change, refusal, model) is some(event) { @events.add(event) }
}

pub fn Reached.note_page(edit self, page: TaskPage) {
  @events.add(sight_of(page.progress.outlook))
  if page.early_dates.size == 2 { @events.add(:saw_two_early_dates) }
  for entry in page.progress.entries {
    if entry.standing is :away(_) { @events.add(:saw_day_away) }
    if entry.standing is :before_takeover(_) { @events.add(:saw_date_before_takeover) }
  }
}

pub fn Reached.note_undos(edit self, told: [Again]) {
  for again in told { @told_by_undo.add(again) }
}

fn event_of(change: Change, refusal: Refusal?, model: Model) -> Event? {
  :edit_task(index, task_change) = change else return none
  if task_change is :remove { return none }
  job = model.jobs[index]
  match (task_change, refusal) {
    (:record(listed, _, _), none) if not job.dates.has(listed) => if listed
        > model.today(job.engineer) {
      :recorded_early
    } else {
      :recorded_on_another_day
    }
    (:undo(date), none) if not job.dates.has(date) => :put_back_by_undo
    (:add_date(first, _, _), none | some(:invalid)) if job.used_up().has(first) =>
      :entered_used_up_date
    else => none
  }
}

table sight_of(outlook: Outlook) -> Event {
  :handed_over(_) => :saw_handed_over
  :on_track(_, _) => :saw_on_track
  :short(_)       => :saw_short
  :vacant(_)      => :saw_vacant
}

table call_of(change: Change) -> Call {
  :set_left(_, _)                   => :set_left
  :set_demoted(_, _)                => :set_demoted
  :add_absence(_)                   => :add_absence
  :remove_absence(_)                => :remove_absence
  :move_last_day(_)                 => :move_last_day
  :add_task(_, _)                   => :add_task
  :edit_task(_, :record(_, _, _))   => :record
  :edit_task(_, :undo(_))           => :undo
  :edit_task(_, :add_date(_, _, _)) => :add_date
  :edit_task(_, :add_rehearsals(_)) => :add_rehearsals
  :edit_task(_, :move_date(_, _))   => :move_date
  :edit_task(_, :remove_date(_))    => :remove_date
  :edit_task(_, :reassign(_))       => :reassign
  :edit_task(_, :remove)            => :remove
}
