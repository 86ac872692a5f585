// The words and icons for what one of a task's dates is for.
import icons { Icon }
import ../../share/stages { Stage }
import ../../src/progress { Entry, Progress, Result, Standing }

pub view StageIcon(stage: Stage) {
  match stage {
    :watch => <Icon name={icons.eye}/>
    :supervised => <Icon name={icons.users}/>
    :alone => <Icon name={icons.wrench}/>
  }
}

pub fn words(standing: Standing) -> Text {
  match standing {
    :recorded(result) if result.is_current => result_words(result)
    :recorded(result) => "{result_words(result)} ({result.learner}, an earlier successor)"
    :overdue => "Not recorded yet"
    :before_takeover(successor) => "Before {successor} took over"
    :planned(stage) => "{stage.label}"
    :spare => "Spare"
    :away(name) => "{name} is away"
    :unattended => "Nobody to sign it off"
    :too_late => "After the last day"
    :successors_own => "After the handover"
    :passed_over => "Not used"
  }
}

fn result_words(result: Result) -> Text {
  match result.outcome {
    :passed => "{result.stage.past}"
    :needs_another_go => "{result.stage.past}, but needs another go"
    :missed => "Missed"
  }
}

// Returns the stage that the present successor passed on this date, if they did.
pub fn signed_off(entry: Entry) -> Stage? {
  :recorded(result) = entry.standing else return none
  if result.is_current and result.outcome is :passed { result.stage } else { none }
}

// Returns the date on which a stage was passed, or else the one that's planned for it.
pub fn entry_for(task: Progress, stage: Stage) -> Entry? {
  task.entries.first_where(entry => signed_off(entry) == stage or entry.standing == :planned(stage))
}

// A date on a day away, or from before the successor took over, can be recorded, but she isn't
// asked to.
pub fn awaits_record(entry: Entry) -> Bool {
  entry.is_due and entry.standing is not :away(_) | :before_takeover(_)
}
