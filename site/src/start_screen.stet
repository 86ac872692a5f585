// Where an engineer starts her handover.
import locale
import router
import time { Date }
import ../../src/handovers
import ./layout { Field, Shell }

view StartScreen() at "/start" in Shell {
  fn start(last_day: Date) {
    await Server.handovers.start(last_day, locale.zone_name() else "UTC")
    router.replace("/")
  }

  <title>"Start your handover"</title>
  <hgroup>
    <h1>"When do you leave?"</h1>
    <p>"Everything is planned back from your last day. You can change it later."</p>
  </hgroup>
  <form class="card short-form" on.submit={await start(form)}>
    <Field label="Your last day" name="last_day" type="date" required autofocus/>
    <button class="primary">"Start my handover"</button>
  </form>
  <section>
    <h2>"What comes next"</h2>
    <ol>
      <li>"List each of your recurring tasks, with its dates and who will take it over."</li>
      <li>"They watch it, do it under your eye, and then do it alone. You sign off each step."</li>
      <li>"Where a task won't come around three times, you'll see how many rehearsals to add."</li>
    </ol>
  </section>
}
