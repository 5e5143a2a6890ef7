// Where an asker moves their question to another topic.
import widgets/dialog
import ../../src/questions
import ../../src/summaries { Summary }
import ../../src/topics
import ./over_the_limit { with_local_time }
import ./topic_field { TopicField }

pub view MoveDialog(summary: Summary, on.close) {
  live listed = Server.topics.choices()

  choices = @listed else return
  offered = choices.filter(it => not it.is_archived and it.id != summary.topic_id)

  <dialog.Dialog aria-label="Move this question" on.close={on.close()}>
    <form
      on.submit={
        // allow(unchecked-edit): The field starts blank, and only the asker can change the topic.
        await Server.questions.move(summary.id, form) catch error { fail with_local_time(error) }
        await on.close()
      }
    >
      <h2>"Move this question"</h2>
      <p>
        "It's under {summary.topic}. Moving it sends it on, so it will go to more people: "
        "the few who know the new topic best. Those who have it keep it, and its answers stay."
      </p>
      if offered.is_empty() {
        <p class="empty">"There's no other topic to move it to."</p>
      } else {
        <TopicField offered={offered}/>
      }
      <footer>
        <button type="button" on.click={on.close()}>"Cancel"</button>
        <button class="primary" disabled={offered.is_empty()}>"Move it"</button>
      </footer>
    </form>
  </dialog.Dialog>
}
