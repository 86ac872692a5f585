// Shows when each task will be handed over, or how far it falls short.
import ../../src/handovers { Overview }
import ../../src/progress { Progress }
import ./outlooks

pub view Timeline(overview: Overview) {
  <ul class="timeline">
    for task in overview.tasks { <TaskRow task={task}/> }
  </ul>
}

view TaskRow(task: Progress) {
  <li>
    <div class="name">
      <a href="/tasks/{task.id}">{task.title}</a><small>{task.successor}</small>
    </div>
    <div class="verdict">
      <strong class={outlooks.tone(task.outlook)}>{outlooks.headline(task.outlook)}</strong>
      if outlooks.margin(task.outlook) is some(margin) { <small>{margin}</small> }
    </div>
  </li>
}
