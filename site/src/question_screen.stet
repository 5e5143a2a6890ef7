// One question's own page.
import calls
import editing { Draft }
import widgets/dialog
import ../../src/answers
import ../../src/questions { Gist, ShownQuestion }
import ../../src/spread
import ../../src/take_down
import ./answer_views { AnswerCard, AnswerForm }
import ./handed_panel { HandedPanel }
import ./layout { Shell }
import ./move_dialog { MoveDialog }
import ./prose { Prose }
import ./question_parts { Byline, StageBadge }
import ./spread_panel { SpreadPanel }
import ./take_down_button { TakeDownButton }

view QuestionScreen(id: Text) at "/questions/{id}" in Shell {
  live question = await Server.questions.get(id)
  live given = await Server.answers.list(id)
  live reach = await Server.spread.of(id)

  <title>{@question.summary.title}</title>
  <div class="with-aside">
    <div class="stack thread">
      <QuestionText question={@question}/>
      <div class="stack">
        <h2>
          if @given.is_empty() {
            "No answers yet"
          } else {
            {@given.size.with_noun("answer", "answers")}
          }
        </h2>
        for answer in @given key answer.offer.author_id {
          <AnswerCard question={@question} answer={answer}/>
        }
      </div>
      <AnswerForm
        id={id}
        may_answer={@question.allowed.has(:answer) and not @given.any(it => it.is_mine)}
      />
    </div>
    if @question.is_in_my_inbox {
      <HandedPanel summary={@question.summary} leaves_at={@question.leaves_at}/>
    }
    if @reach is some(reach) {
      <SpreadPanel id={id} reach={reach} may_widen={@question.allowed.has(:widen)}/>
    }
  </div>
}

view QuestionText(question: ShownQuestion) {
  live decision = calls.deciding_on(Gist {
    id: question.summary.id,
    wording: question.wording,
    answer_count: question.summary.answer_count,
  })

  var is_editing = false
  var is_moving = false

  fn withdraw() {
    detail = "It leaves the board and everyone's inbox. This can't be undone."
    if await dialog.confirm(
      "Withdraw this question?",
      detail,
      accept: "Withdraw it",
      is_destructive: true,
    ) {
      await Server.questions.withdraw(@decision.seen)
    }
  }

  if @is_editing {
    <QuestionEditor question={question} on.close={@is_editing = false}/>
  } else {
    <article class="stack question">
      <h1 class.taken-down={question.is_taken_down}>{question.wording.title}</h1>
      <div class="row">
        <StageBadge stage={question.summary.stage}/><Byline summary={question.summary}/>
      </div>
      <Prose text={question.wording.details}/>
      <div class="row">
        if question.allowed.has(:reword) {
          <button class="small" on.click={@is_editing = true}>"Edit question"</button>
        }
        if question.allowed.has(:move) {
          <button class="small" on.click={@is_moving = true}>"Move to another topic"</button>
        }
        if question.allowed.has(:withdraw) {
          <button class="small ghost" on.click={await withdraw()}>"Withdraw"</button>
        }
        if question.may_take_down and not question.is_taken_down {
          <TakeDownButton
            class="small ghost"
            what="this question"
            effect={
              if question.summary.stage is :open {
                "It's also withdrawn."
              } else {
                "Its answers stay."
              }
            }
            on.confirm={await Server.take_down.question(@decision.seen)}
          />
        }
      </div>
    </article>
  }
  if @is_moving {
    <MoveDialog summary={question.summary} on.close={@is_moving = false}/>
  }
}

view QuestionEditor(question: ShownQuestion, on.close) {
  var draft = Draft.of(question.wording)

  <form
    class="card"
    edits={edit @draft}
    key={question.summary.id}
    on.submit={
      await Server.questions.reword(question.summary.id, form)
      await on.close()
    }
  >
    <div><label>"Your question" <input value={edit @draft.title} required autofocus/></label></div>
    <div>
      <label>"Details" <textarea class="roomy" value={edit @draft.details}></textarea></label>
    </div>
    <footer>
      <button type="button" on.click={on.close()}>"Cancel"</button>
      <button class="primary">"Save"</button>
    </footer>
  </form>
}
