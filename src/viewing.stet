// Someone's look at one handover. Every query that sends a task's outlook gets it from here.
import time { Date }
import server/backend { User }
import server/members { Members }
import ./access
import ./forecast { TimeLeft }
import ./forecast_rules { is_in_post }
import ./progress { Progress, Situation }
import ./state { Handover, State, Task }
import ./view_rules { is_true_view }

// Who is looking and when, and what's the same for all of the handover's tasks.
pub type Viewing {
  pub readonly db: read State,
  pub readonly accounts: read Members,
  pub readonly user: read User,
  pub readonly now: Moment,
  pub readonly engineer_id: Str,
  pub readonly handover: Handover,
  pub readonly today: Date,
  pub readonly can_sign_off: Bool,
}
  claim @db.handovers.row(@engineer_id) == @handover and @today == @handover.today(@now)
  claim @can_sign_off == is_in_post(@accounts, @engineer_id)

// Fails unless the user has a part in that engineer's handover.
pub fn Viewing.new(
  db: State,
  accounts: Members,
  user: User,
  now: Moment,
  engineer_id: Str,
) -> Viewing {
  handover = access.handover(db, user, engineer_id)
  (today, can_sign_off) = (handover.today(now), access.can_sign_off(accounts, engineer_id))
  Viewing { db, accounts, user, now, engineer_id, handover, today, can_sign_off }
}

// `task` is the user's copy, from `access.task` or `access.tasks`.
pub fn Viewing.describe(self, id: Str, task: Task) -> Progress {
  proved require identical(some(task), access.listed_as(@db, @user, @engineer_id, id))
  claim result.id == id and is_true_view(result, @db, @accounts, @user, @now)

  away = access.away_for(@db, @user, @engineer_id, task, @handover)
  situation = Situation {
    time_left: TimeLeft { today: @today, last_day: @handover.last_day, away },
    can_sign_off: @can_sign_off,
    is_vacant: progress.is_vacant(@db, task, @handover),
  }

  shown = progress.describe(@db, id, task, situation)
  proof view_rules.described_copy_is_true(shown, self, task, situation)
  shown
}
