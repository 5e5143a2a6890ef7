// The form for a new question.
import router
import ../../src/questions
import ../../src/rows/question { Title }
import ../../src/similar
import ../../src/summaries { Summary }
import ../../src/topics { TopicChoice }
import ./layout { Shell }
import ./over_the_limit { with_local_time }
import ./prose { writing_hint }
import ./question_parts { Byline, QuestionLink }
import ./topic_field { TopicField }

view AskScreen(topic: Text = "") at "/ask" in Shell {
  live listed = await Server.topics.choices()
  live offered = @listed.filter(it => not it.is_archived)
  var suggested: List<Summary> = []

  action suggest(typed: Text) {
    restart if running

    await sleep(300ms)
    @suggested = if Title.of(typed) is some(title) {
      await Server.similar.solved(title)
    } else {
      []
    }
  }

  <title>"Ask a question"</title>
  <header>
    <hgroup>
      <h1>"Ask a question"</h1>
      <p>"It goes to the few colleagues who have the most accepted answers on its topic."</p>
    </hgroup>
  </header>
  if @offered.is_empty() {
    <p class="empty">"A curator has to add a topic before anyone can ask."</p>
  } else {
    <div class="with-aside">
      <AskForm offered={@offered} topic_id={topic} on.title={suggest(value)}/>
      if @suggested.is_empty() { <WhatHappens/> } else { <AlreadySolved suggested={@suggested}/> }
    </div>
  }
}

view AskForm(offered: List<TopicChoice>, topic_id: Str, on.title: Text) {
  <form
    class="card"
    on.submit={
      // allow(unchecked-edit): The topic is only a suggestion, and nothing saved is replaced.
      id = await Server.questions.ask(form) catch error { fail with_local_time(error) }
      router.push("/questions/{id}")
    }
  >
    <TopicField offered={offered} initial_id={topic_id}/>
    <div>
      <label>
        "Your question" <input name="title" required autocomplete="off" on.input={on.title(value)}/>
      </label>
    </div>
    <div>
      <label>
        "Details"
        <textarea name="details" class="roomy" placeholder="What have you tried so far?"></textarea>
      </label>
      <small class="muted">{writing_hint}</small>
    </div>
    <footer><button class="primary">"Send it out"</button></footer>
  </form>
}

view WhatHappens() {
  <aside class="stack">
    <h2>"What happens next"</h2>
    <ol class="muted">
      <li>"It lands in the inboxes of a few people who have room for it."</li>
      <li>"If they all pass, or a day goes by, it moves on to the next few."</li>
      <li>"You accept the answer that helped, which teaches Ripple whom to ask next time."</li>
    </ol>
  </aside>
}

view AlreadySolved(suggested: List<Summary>) {
  <aside class="stack">
    <h2>"Has it been solved already?"</h2>
    <ul class="list">
      for summary in suggested {
        <li><div><QuestionLink summary={summary}/><Byline summary={summary}/></div></li>
      }
    </ul>
  </aside>
}
