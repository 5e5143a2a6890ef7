// An answer under its question, and the forms that write and edit one.
import avatar { Avatar }
import calls
import editing { Draft }
import icons { Icon }
import widgets/dialog
import widgets/relative_time { RelativeTime }
import ../../src/answers { ShownAnswer }
import ../../src/questions { ShownQuestion }
import ../../src/take_down
import ./comments { Comments }
import ./prose { Prose, writing_hint }
import ./question_parts { accepted_answers }
import ./take_down_button { TakeDownButton }

pub view AnswerCard(question: ShownQuestion, answer: ShownAnswer) {
  live decision = calls.deciding_on(answer.offer)
  var is_editing = false

  <article class="card stack answer" class.accepted={answer.is_accepted}>
    <div class="row">
      <Avatar name={answer.author}/>
      <div class="author">
        <strong>{answer.author}</strong>
        <small class="muted">
          if answer.accepted_count > 0 {
            "{accepted_answers(answer.accepted_count)} on {question.summary.topic} · "
          }
          <RelativeTime at={answer.written_at} is_past={true}/>
          if answer.is_edited { " · edited" }
        </small>
      </div>
      if answer.is_accepted {
        <span class="badge success"><Icon name={icons.check}/>"Accepted"</span>
      }
      if not answer.is_taken_down {
        if question.allowed.has(:accept) { <AcceptButton question={question} answer={answer}/> }
        if answer.is_mine and question.allowed.has(:answer) and not @is_editing {
          <button class="small" on.click={@is_editing = true}>"Edit answer"</button>
        }
        if question.may_take_down {
          <TakeDownButton
            class="small ghost"
            what="{answer.author}'s answer"
            effect="Its comments stay."
            on.confirm={await Server.take_down.answer(question.summary.id, @decision.seen)}
          />
        }
      }
    </div>
    if @is_editing {
      <AnswerEditor id={question.summary.id} answer={answer} on.close={@is_editing = false}/>
    } else if answer.is_taken_down {
      <p class="muted taken-down">{answer.offer.text}</p>
    } else {
      <Prose text={answer.offer.text}/>
    }
    <Comments
      id={question.summary.id}
      answer={answer}
      may_comment={question.allowed.has(:comment)}
      may_take_down={question.may_take_down}
    />
  </article>
}

view AcceptButton(question: ShownQuestion, answer: ShownAnswer) {
  live decision = calls.deciding_on(answer.offer)

  <button
    class="small primary"
    aria-label="Accept {answer.author}'s answer"
    on.click={
      detail = "This closes the question, and counts toward what {answer.author} knows about {question.summary.topic}."
      if await dialog.confirm("Accept this answer?", detail, accept: "Accept it") {
        await Server.answers.accept(question.summary.id, @decision.seen)
      }
    }
  >
    <Icon name={icons.check}/>"Accept"
  </button>
}

view AnswerEditor(id: Str, answer: ShownAnswer, on.close) {
  var draft = Draft.of(answer.offer.text)

  <form
    edits={edit @draft}
    key={id}
    on.submit={
      await Server.answers.revise(id, form)
      await on.close()
    }
  >
    <div>
      <textarea class="roomy" aria-label="Your answer" value={edit @draft} autofocus></textarea>
    </div>
    <footer>
      <button type="button" on.click={on.close()}>"Cancel"</button>
      <button class="primary">"Save"</button>
    </footer>
  </form>
}

// If the question closes while someone is writing, the form stays, so that they keep their text.
pub view AnswerForm(id: Str, may_answer: Bool) {
  var has_begun = false

  if not may_answer and not @has_begun { return }
  <form
    on.input={@has_begun = true}
    on.submit={
      await Server.answers.add(id, form)
      form.reset()
      @has_begun = false
    }
  >
    <div>
      <label>"Your answer" <textarea class="roomy" name="text" required></textarea></label>
      <small class="muted">{writing_hint}</small>
    </div>
    <footer><button class="primary">"Post answer"</button></footer>
  </form>
}
