// Where an asker moves their question to another topic.
import editing { Draft }
import widgets/dialog
import ../../src/questions
import ../../src/summaries { Summary }
import ../../src/topics
import ./out_of_uses { taking_a_use }
import ./topic_field { TopicField, chosen_topic }

data Destination { topic_id: Text? }

pub view MoveDialog(summary: Summary, on.close) {
  live listed = Server.topics.choices()
  var draft = Draft<Destination>.blank()

  fn move(destination: Destination) {
    topic_id = chosen_topic(destination.topic_id)
    await taking_a_use(() => await Server.questions.move(summary.id, topic_id))
  }

  choices = @listed else return
  offered = choices.filter(it => not it.is_archived and it.id != summary.topic_id)

  <dialog.Dialog aria-label="Move this question" on.close={on.close()}>
    <form
      edits={edit @draft}
      key={summary.id}
      on.submit={
        await move(form)
        await on.close()
      }
    >
      <h2>"Move this question"</h2>
      <p>
        "It's under {summary.topic}. Moving it sends it on, so it will go to more people: "
        "the few who know the new topic best. Those who have it keep it, and its answers stay."
      </p>
      if offered.is_empty() {
        <p class="empty">"There's no other topic to move it to."</p>
      } else {
        <TopicField listed={offered} topic_id={edit @draft.topic_id}/>
      }
      <footer>
        <button type="button" on.click={on.close()}>"Cancel"</button>
        <button class="primary" disabled={offered.is_empty()}>"Move it"</button>
      </footer>
    </form>
  </dialog.Dialog>
}
