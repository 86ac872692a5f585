// A successor's next dates, and the timeline of the tasks that they're taking over.
import icons { Icon }
import locale
import ../../src/agenda { Appointment }
import ./layout { EngineerGone, Shell }
import ./standings { StageIcon }
import ./timeline { Timeline }

view AgendaScreen() at "/dates" in Shell {
  live agenda = await Server.agenda.mine()

  <title>"My dates"</title>
  <hgroup>
    <h1>"My dates"</h1>
    <p>"You watch each task, then do it supervised, and then do it alone."</p>
  </hgroup>
  for handover in @agenda.handovers if not handover.can_sign_off {
    <EngineerGone name={handover.engineer}/>
  }
  if @agenda.handovers.is_empty() {
    <p class="empty">"No task has been passed to you yet. When one is, its dates will be here."</p>
  } else if @agenda.appointments.is_empty() {
    <p class="empty">"Your tasks have no dates coming up."</p>
  }
  <ol class="appointments">
    for appointment in @agenda.appointments key (appointment.task_id, appointment.date) {
      <AppointmentCard appointment={appointment}/>
    }
  </ol>
  for handover in @agenda.handovers {
    <section>
      <h2>"Taking over from {handover.engineer}"</h2>
      <Timeline overview={handover} tasks={handover.tasks}/>
    </section>
  }
}

view AppointmentCard(appointment: Appointment) {
  live date = appointment.date

  <li class="card" class.soon={appointment.days_until < 7}>
    <time datetime="{@date}">
      <small>{locale.date(@date, :short_month)}</small>
      <strong>"{@date.day}"</strong>
      <small>{locale.date(@date, :short_weekday)}</small>
    </time>
    <div>
      <a class="title" href="/tasks/{appointment.task_id}">{appointment.title}</a>
      match appointment.standing {
        :planned(stage) => <p class="stage"><StageIcon stage={stage}/>{stage.label}</p>
        :too_late | :unattended | :away(_) => <p class="stage unready">
          <Icon name={icons.triangle_alert}/>{standings.words(appointment.standing)}
        </p>
        else => <p class="stage"><Icon name={icons.circle_check}/>"It's yours now"</p>
      }
      <small class="when">
        {how_soon(appointment.days_until)}
        if appointment.kind is :rehearsal { " · rehearsal" }
        if appointment.standing is not :successors_own { " · from {appointment.engineer}" }
      </small>
    </div>
  </li>
}

fn how_soon(days: Int) -> Text {
  match days {
    0 => "Today"
    1 => "Tomorrow"
    else => "In {days} days"
  }
}
