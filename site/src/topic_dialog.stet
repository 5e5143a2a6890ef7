import editing { Draft }
import widgets/dialog
import ../../src/topics { ListedTopic }

// Edits a topic, or adds one if it's given none.
pub view TopicDialog(topic: read ListedTopic? = none, on.close) {
  var draft = Draft.of(topic?.label)

  <dialog.Dialog aria-label="Topic" on.close={on.close()}>
    <form
      edits={edit @draft}
      key={topic?.id else "new"}
      on.submit={
        if topic is some(saved) {
          await Server.topics.relabel(saved.id, form)
        } else {
          _ = await Server.topics.add(form)
        }

        await on.close()
      }
    >
      <h2>
        if topic is none { "Add a topic" } else { "Edit the topic" }
      </h2>
      <div><label>"Name" <input value={edit @draft.name} required autofocus/></label></div>
      <div><label>"What belongs here" <textarea value={edit @draft.about}></textarea></label></div>
      <footer>
        <button type="button" on.click={on.close()}>"Cancel"</button>
        <button class="primary">"Save"</button>
      </footer>
    </form>
  </dialog.Dialog>
}
