// What a helper sees beside a question that they're holding.
import router
import widgets/toasts
import ../../src/inbox
import ../../src/summaries { Summary }
import ./question_parts { day_and_time }

pub view HandedPanel(summary: Summary, leaves_at: Moment?) {
  <aside class="card stack">
    <hgroup>
      <h2>"This is in your inbox"</h2>
      if leaves_at is some(at) { <p class="deadline">"It leaves on {day_and_time(at)}."</p> }
      <p>"If it isn't for you, pass. It won't come back, and only {summary.asker} is told."</p>
    </hgroup>
    <form
      on.submit={
        await Server.inbox.pass(summary.id, form)
        toasts.show("You passed on “{summary.title}”")
        router.push("/")
      }
    >
      <div>
        <label>
          "A note for {summary.asker}"
          <input name="note" placeholder="Optional, such as whom to try" autocomplete="off"/>
        </label>
      </div>
      <button>"Pass"</button>
    </form>
  </aside>
}
