// A slow, plain model of the plant, written from NOTES.md. It shares the types of the server's
// replies, and none of its code. It stores each learner's progress, where the server counts it.
import time { Date }
import ../share/outlook { Outlook }
import ../share/stages { Kind, Outcome, Stage }
import ./progress { Entry, Progress, Result, Standing }
import ./undoing { AfterUndo, Again, Obstacle }

// At 09:00 UTC, it's still yesterday in Olga's time zone.
pub table Person | label: Str | first_rank: Int | days_behind: Int {
  marta          | "Marta"    | 1               | 0
  olga           | "Olga"     | 1               | 1
  sam            | "Sam"      | 0               | 0
  bo             | "Bo"       | 0               | 0
  admin          | "Admin"    | 2               | 0
}

pub const engineers: List<Person> = [:marta, :olga]

pub data Mark {
  learner: Person,
  stage: Stage,
  outcome: Outcome,
  remark: Text,
  listed_for: Date? = none,
}

pub data Job {
  id: Text,
  engineer: Person,
  successor: Person,
  changed_hands: List<Date> = [],
  dates: Map<Date, Kind> = Map(),
  marks: Map<Date, Mark> = Map(),
  sign_offs: Map<Person, List<Date>> = Map(),
}

pub data Absence { person: Person, first: Date, last: Date }

// `utc_date` and `left_on` are dates in UTC.
pub data Model {
  utc_date: Date,
  ids: Map<Person, Text>,
  last_days: Map<Person, Date>,
  left_on: Map<Person, Date> = Map(),
  demoted: Set<Person> = Set(),
  jobs: List<Job> = [],
  absences: Set<Absence> = Set(),
}

pub type Change =
  | set_left(Person, has_left: Bool)
  | set_demoted(Person, is_demoted: Bool)
  | add_absence(Absence)
  | remove_absence(Absence)
  | move_last_day(Date)
  | add_task(successor: Person, first: Date?)
  | edit_task(index: Int, TaskChange)

pub type TaskChange =
  | record(listed: Date, done_on: Date, Mark)
  | undo(Date)
  | add_date(Date, is_weekly: Bool, replaces: Bool)
  | add_rehearsals(List<Date>)
  | move_date(from: Date, to: Date)
  | remove_date(Date)
  | reassign(Person)
  | remove

pub type Refusal = signed_out | not_found | forbidden | invalid

pub fn plus(date: Date, days: Int) -> Date { date.plus_days(days) else panic("too far off") }

fn is_within_a_year(date: Date, today: Date) -> Bool {
  date.plus_months(12) is some(limit) and today <= limit
}

fn check(is_fine: Bool) {
  if not is_fine { fail Refusal.invalid }
}

pub fn Model.today(self, engineer: Person) -> Date { plus(@utc_date, -engineer.days_behind) }

pub fn Job.passes(self, learner: Person) -> List<Date> { @sign_offs.get(learner) else [] }

fn Job.fails_after(self, learner: Person, date: Date) -> Bool {
  @marks.any(
    (later, mark) => later > date and mark.learner == learner and mark.outcome is :needs_another_go
  )
}

// The dates that its real occasions were listed for, before they were recorded on other days.
pub fn Job.used_up(self) -> List<Date> {
  @marks.keys().filter(day => @dates[day] is :real).filter_map(day => @marks[day].listed_for)
}

fn Model.rank(self, person: Person) -> Int {
  if @demoted.has(person) { 0 } else { person.first_rank }
}

fn Model.is_retiring(self, person: Person) -> Bool { @last_days.has(person) and @rank(person) > 0 }

pub fn Model.has_gone(self, engineer: Person) -> Bool {
  @left_on.has(engineer) or @demoted.has(engineer)
}

fn Model.is_vacant(self, job: Job) -> Bool {
  @left_on.get(job.successor) is some(date)
    and plus(date, -job.engineer.days_behind) <= @last_days[job.engineer]
}

fn Model.is_away(self, person: Person, date: Date) -> Bool {
  @absences.any(it => it.person == person and it.first.through(it.last).has(date))
}

fn Model.absentee(self, job: Job, date: Date) -> Person? {
  if @is_away(job.engineer, date) { return job.engineer }
  if @is_away(job.successor, date) and not @is_vacant(job) { job.successor } else { none }
}

// ## Changes

// Returns the plant after the change, or fails with the server's refusal.
pub fn Model.after(self, actor: Person, change: Change, new_id: Str) -> Model {
  if @left_on.has(actor) { fail Refusal.signed_out }
  var next = copy self
  match change {
    :set_left(person, has_left) => {
      if actor is not :admin { fail Refusal.forbidden }
      if not has_left {
        next.left_on.swap_remove(person)
      } else if not @left_on.has(person) {
        next.left_on[person] = @utc_date
      }
    }
    :set_demoted(person, is_demoted) => {
      if actor is not :admin { fail Refusal.forbidden }
      if is_demoted { next.demoted.add(person) } else { next.demoted.swap_remove(person) }
    }
    :add_absence(absence) => {
      if actor != absence.person and actor is not :admin { fail Refusal.forbidden }
      check(absence.first <= absence.last)
      next.absences.add(absence)
    }
    :remove_absence(absence) => {
      if actor != absence.person and actor is not :admin { fail Refusal.forbidden }
      next.absences.swap_remove(absence)
    }
    :move_last_day(date) => {
      if not @is_retiring(actor) { fail Refusal.forbidden }
      check(date >= @today(actor) or date == @last_days[actor])
      next.last_days[actor] = date
    }
    :add_task(successor, first) => {
      if not @is_retiring(actor) { fail Refusal.forbidden }
      check(successor != actor and not @left_on.has(successor))
      var job = Job { id: new_id, engineer: actor, successor }
      if first is some(date) { job.dates[date] = :real }
      next.jobs.push(job)
    }
    :edit_task(index, task_change) => {
      if not @may_see(actor, @jobs[index]) { fail Refusal.not_found }
      if actor != @jobs[index].engineer { fail Refusal.forbidden }
      @change_job(edit next.jobs[index], task_change)
      if task_change is :remove { next.jobs.remove(index) }
    }
  }

  next
}

fn Model.change_job(self, edit job: Job, change: TaskChange) {
  (today, last_day) = (@today(job.engineer), @last_days[job.engineer])
  match change {
    :record(listed, done_on, mark) => {
      check(job.dates.has(listed) and not job.marks.has(listed))
      check((listed <= today and @could_count(job, listed)) or @early_dates(job).has(listed))
      date = if mark.outcome is :missed { listed } else { done_on }
      check(date <= today and @could_count(job, date))
      if date != listed {
        check(not job.dates.has(date) and is_within_a_year(date, today))
        job.dates[date] = job.dates.swap_remove(listed) else panic("it's listed")
      }

      check(mark.learner == job.successor and Int(mark.stage) == job.passes(mark.learner).size)
      job.marks[date] = Mark { ..mark, listed_for: if date == listed { none } else { listed } }
      if mark.outcome is :passed { job.sign_offs.get_or_insert(mark.learner, []).push(date) }
    }
    :undo(date) => {
      mark = job.marks.swap_remove(date) else fail Refusal.invalid
      if mark.outcome is :passed {
        check(job.sign_offs[mark.learner].pop() == date and not job.fails_after(mark.learner, date))
      }

      if mark.listed_for is some(listed) and listed >= today and not job.dates.has(listed) {
        job.dates[listed] = job.dates.swap_remove(date) else panic("it was recorded")
      }
    }
    :add_date(first, is_weekly, replaces) => {
      if replaces {
        job.dates.retain((date, kind) => date < today or kind is :rehearsal or job.marks.has(date))
      }

      check(is_within_a_year(first, today) and (first >= today or not is_weekly))
      end = if is_weekly { last_day.plus_months(12) else panic("too far off") } else { first }
      listed = first.through(end).filter(it => it.weekday() == first.weekday())
      added = listed
        .filter(it => job.dates.get(it) != Kind.real and not job.marks.has(it))
        .filter(it => not job.used_up().has(it))
      check(not added.is_empty())
      for date in added { job.dates[date] = :real }
    }
    :add_rehearsals(dates) => for date in dates {
      check(not job.dates.has(date) and @could_count(job, date) and is_within_a_year(date, today))
      check(date < today or @absentee(job, date) is none)
      job.dates[date] = :rehearsal
    }
    :move_date(from, to) => {
      kind = job.dates.swap_remove(from) else fail Refusal.invalid
      check(not job.marks.has(from) and not job.dates.has(to) and is_within_a_year(to, today))
      job.dates[to] = kind
    }
    :remove_date(date) => {
      check(not job.marks.has(date))
      job.dates.swap_remove(date)
    }
    :reassign(person) => {
      check(person == job.successor or (person != job.engineer and not @left_on.has(person)))
      if person != job.successor { job.changed_hands.push(today) }
      job.successor = person
    }
    :remove => {}
  }
}

fn Model.could_count(self, job: Job, date: Date) -> Bool {
  passes = job.passes(job.successor)
  not @is_vacant(job)
    and not @has_gone(job.engineer)
    and date <= @last_days[job.engineer]
    and passes.size < 3
    and passes.all(signed => signed < date)
    and not job.fails_after(job.successor, date)
}

// The next real date, and then the next rehearsal.
pub fn Model.early_dates(self, job: Job) -> List<Date> {
  if @is_vacant(job) or job.passes(job.successor).size == 3 { return [] }
  coming = job.dates.keys().filter(date => date > @today(job.engineer) and not job.marks.has(date))
  Kind.all.filter_map(kind => coming.sorted().first_where(date => job.dates[date] == kind))
}

// Undoes a record in a copy of the task, looks for its occasion, and tries to record that again.
pub fn Model.after_undo(self, job: Job, date: Date) -> AfterUndo {
  var undone = copy job
  @change_job(edit undone, :undo(date))
  (learner, today) = (job.marks[date].learner, @today(job.engineer))
  listed = undone.dates.keys().first_where(it => not job.dates.has(it)) else date
  again: Again = if @accepts(undone, listed, date, learner) {
    :possible
  } else if plus(today, -370).through(today).any(day => @accepts(undone, listed, day, learner)) {
    :on_another_day
  } else {
    :refused(@obstacle(undone, listed, learner))
  }

  AfterUndo { date: listed, again }
}

fn Model.accepts(self, job: Job, listed: Date, done_on: Date, learner: Person) -> Bool {
  stage = Stage.all.get(job.passes(learner).size) else return false
  var tried = copy job
  mark = Mark { learner, stage, outcome: :passed, remark: "" }
  @change_job(edit tried, :record(listed, done_on, mark)) catch _ { return false }
  true
}

fn Model.obstacle(self, job: Job, listed: Date, learner: Person) -> Obstacle {
  if learner != job.successor { return :other_successor }
  if @is_vacant(job) { return :successor_left }
  signed = max(listed, job.passes(learner).last() else listed)
  if job.fails_after(learner, signed) { return :later_attempt }
  if signed > listed { return :later_sign_off }
  if job.passes(learner).size == 3 { return :handed_over }
  if listed <= @today(job.engineer) { return :too_late }
  if @early_dates(job).has(listed) { :no_free_day } else { :not_next }
}

// ## What each person sees

pub fn Model.oversees(self, viewer: Person, engineer: Person) -> Bool {
  viewer is :admin or (viewer == engineer and @is_retiring(viewer))
}

pub fn Model.may_see(self, viewer: Person, job: Job) -> Bool {
  viewer == job.successor or @oversees(viewer, job.engineer)
}

pub fn Model.sees_days_of(self, viewer: Person, person: Person) -> Bool {
  viewer == person
    or viewer is :admin
    or @jobs.any(job => job.successor == viewer and job.engineer == person)
    or (@is_retiring(viewer)
      and @jobs.any(
        job => job.engineer == viewer and job.successor == person and not @is_vacant(job)
      ))
}

pub fn Model.result(self, job: Job, mark: Mark) -> Result {
  Mark { learner, stage, outcome, remark, listed_for } = mark
  is_current = learner == job.successor and not @is_vacant(job)
  Result { learner: learner.label, is_current, stage, outcome, remark, listed_for }
}

// Lives through the days that are left, and passes a stage on each date until none is.
pub fn Model.progress(self, viewer: Person, job: Job) -> Progress {
  (today, last_day) = (@today(job.engineer), @last_days[job.engineer])
  passes: List<Date> = if @is_vacant(job) { [] } else { job.passes(job.successor) }
  var hoped = copy passes, spare = 0
  for date in today.through(last_day) {
    if not job.dates.has(date) or job.marks.has(date) or @has_gone(job.engineer) { continue }
    if @absentee(job, date) is not none { continue }
    if hoped.size < 3 { hoped.push(date) } else { spare += 1 }
  }

  outlook: Outlook = if @is_vacant(job) {
    :vacant(3 - hoped.size)
  } else if passes.size == 3 {
    :handed_over(passes[2])
  } else if hoped.size == 3 {
    :on_track(hoped[2], spare)
  } else {
    :short(3 - hoped.size)
  }

  var entries = List<Entry>()
  for date in job.dates.keys().sorted() {
    mark = job.marks.get(date)
    is_hidden = not @oversees(viewer, job.engineer) and mark?.learner != viewer
    if mark is not none and is_hidden { continue }
    standing: Standing = match mark {
      some(made) => :recorded(@result(job, made))
      none if hoped.find(date) is some(place) => :planned(Stage.all[place])
      none if passes.any(signed => signed > date) => :passed_over
      none if not @is_vacant(job) and job.fails_after(job.successor, date) => :passed_over
      none if passes.size == 3 => :successors_own
      none if date > last_day => :too_late
      none if date >= today and @has_gone(job.engineer) => :unattended
      none if @absentee(job, date) is some(person) => :away(person.label)
      none if job.changed_hands.any(day => date < day) => :before_takeover(job.successor.label)
      none => if date < today { :overdue } else { :spare }
    }

    entries.push(Entry {
      date,
      kind: job.dates[date],
      standing,
      is_due: mark is none and date <= today and @could_count(job, date),
      can_undo: mark is some(made)
        and (made.outcome is not :passed
          or (job.passes(made.learner).last() == date and not job.fails_after(made.learner, date))),
    })
  }

  Progress {
    id: job.id,
    title: "Boiler",
    successor_id: @ids[job.successor],
    successor: job.successor.label,
    stages_passed: passes.size,
    outlook,
    entries,
  }
}
