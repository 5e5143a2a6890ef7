// The form for a new question.
import drafts
import editing { Draft }
import router
import ../../src/questions
import ../../src/rows/question { Title, Wording }
import ../../src/similar
import ../../src/summaries { Summary }
import ../../src/topics { TopicChoice }
import ./layout { Shell }
import ./out_of_uses { taking_a_use }
import ./prose { writing_hint }
import ./question_parts { Byline, QuestionLink }
import ./topic_field { TopicField, chosen_topic }

view AskScreen(topic: Text = "") at "/ask" in Shell {
  live listed = await Server.topics.choices()
  var suggested: List<Summary> = []

  action suggest(typed: Text) {
    restart if running

    await sleep(300ms)
    @suggested = if Title.of(typed) is some(title) {
      await Server.similar.solved(title)
    } else {
      []
    }
  }

  <title>"Ask a question"</title>
  <header>
    <hgroup>
      <h1>"Ask a question"</h1>
      <p>"It goes to the few colleagues who have the most accepted answers on its topic."</p>
    </hgroup>
  </header>
  if @listed.all(it => it.is_archived) {
    <p class="empty">"A curator has to add a topic before anyone can ask."</p>
  } else {
    <div class="with-aside">
      <AskForm listed={@listed} topic_id={topic} on.title={suggest(value)}/>
      if @suggested.is_empty() { <WhatHappens/> } else { <AlreadySolved suggested={@suggested}/> }
    </div>
  }
}

data NewQuestion { topic_id: Text?, wording: Wording }

view AskForm(listed: List<TopicChoice>, topic_id: Str, on.title: Text) {
  var draft = Draft<NewQuestion>.blank().preset((edit new) => {
    if listed.any(it => it.id == topic_id and not it.is_archived) { new.topic_id.set(topic_id) }
  })

  // A draft that's put back runs no handler, so on.input would miss it.
  task report_title {
    restart on @draft.wording.title

    on.title(@draft.wording.title.text())
  }

  fn ask(question: NewQuestion) -> Text {
    topic = chosen_topic(question.topic_id)
    await taking_a_use(() => await Server.questions.ask(topic, question.wording))
  }

  // A form that edits needs a key to say which record it has. This only ever has one, so any
  // constant will do.
  <form
    class="card"
    edits={edit @draft}
    key={1}
    on.submit={
      id = await ask(form)
      form.reset()
      router.push("/questions/{id}")
    }
  >
    <TopicField listed={listed} topic_id={edit @draft.topic_id}/>
    <div>
      <label>
        "Your question" <input value={edit @draft.wording.title} required autocomplete="off"/>
      </label>
    </div>
    <div>
      <label>
        "Details"
        <textarea
          value={edit @draft.wording.details}
          class="roomy"
          placeholder="What have you tried so far?"
        ></textarea>
      </label>
      <small class="muted">{writing_hint}</small>
    </div>
    <footer><button class="primary">"Send it out"</button></footer>
    <drafts.Autosave name="question"/>
  </form>
}

view WhatHappens() {
  <aside class="stack">
    <h2>"What happens next"</h2>
    <ol class="muted">
      <li>"It lands in the inboxes of a few people who have room for it."</li>
      <li>"If they all pass, or a day goes by, it moves on to the next few."</li>
      <li>"You accept the answer that helped, which teaches Ripple whom to ask next time."</li>
    </ol>
  </aside>
}

view AlreadySolved(suggested: List<Summary>) {
  <aside class="stack">
    <h2>"Has it been solved already?"</h2>
    <ul class="list">
      for summary in suggested {
        <li><div><QuestionLink summary={summary}/><Byline summary={summary}/></div></li>
      }
    </ul>
  </aside>
}
