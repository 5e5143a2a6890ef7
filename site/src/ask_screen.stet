// The form for a new question.
import router
import text_search
import widgets/combobox
import ../../src/questions
import ../../src/topics { ListedTopic }
import ./layout { Shell }
import ./prose { writing_hint }

view AskScreen(topic: Text = "") at "/ask" in Shell {
  live listed = await Server.topics.list()
  live offered = @listed.filter(it => not it.is_archived)

  <title>"Ask a question"</title>
  <hgroup>
    <h1>"Ask a question"</h1>
    <p>"It goes to the few colleagues who have the most accepted answers on its topic."</p>
  </hgroup>
  if @offered.is_empty() {
    <p class="empty">"A curator has to add a topic before anyone can ask."</p>
  } else {
    <AskForm offered={@offered} topic_id={topic}/>
  }
}

view AskForm(offered: List<ListedTopic>, topic_id: Str) {
  var typed_topic = ""
  live options = offered.map(it => combobox.Option { value: it.id, label: it.label.name })

  <form
    class="card"
    on.submit={
      // allow(unchecked-edit): The topic is only a suggestion, and nothing saved is replaced.
      id = await Server.questions.ask(form)
      router.push("/questions/{id}")
    }
  >
    <div>
      <label>
        "Topic"
        <combobox.SearchableSelect
          name="topic_id"
          required
          options={@options.filter(it => text_search.contains(it.label, @typed_topic))}
          initial={@options.first_where(it => it.value == topic_id)}
          not_an_option="Choose one of the topics."
          on.search={@typed_topic = value}
        />
      </label>
    </div>
    <div><label>"Your question" <input name="title" required autocomplete="off"/></label></div>
    <div>
      <label>
        "Details"
        <textarea name="details" class="roomy" placeholder="What have you tried so far?"></textarea>
      </label>
      <small class="muted">{writing_hint}</small>
    </div>
    <footer><button class="primary">"Send it out"</button></footer>
  </form>
}
