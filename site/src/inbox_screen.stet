// The first screen: the questions that a person has been handed, and their limit.
import icons { Icon }
import ../../src/inbox { HeldQuestion, Inbox }
import ../../src/spread
import ./asked_panel { AskedPanel }
import ./away_views { AwayForm }
import ./layout { Shell }
import ./limit_stepper { LimitStepper }
import ./question_parts { Byline, QuestionLink, accepted_answers, day_and_time }

view InboxScreen() at "/" in Shell {
  live mine = await Server.inbox.mine()
  live asked = await Server.spread.of_mine()
  var is_choosing_a_day = false

  <title>"Inbox"</title>
  <header>
    <h1>"Inbox"</h1>
    <LimitStepper saved={@mine.limit}/>
    <button
      class="small"
      aria-expanded={@is_choosing_a_day}
      on.click={@is_choosing_a_day = not @is_choosing_a_day}
    >
      if @mine.away is none { "I'm away" } else { "Choose the day I'm back" }
    </button>
    <p class="load muted">{describe_load(@mine)}</p>
  </header>
  if @is_choosing_a_day {
    <AwayForm is_away={@mine.away is not none} on.close={@is_choosing_a_day = false}/>
  }
  <div class="with-aside">
    <div class="stack">
      if @mine.questions.is_empty() {
        <div class="empty"><Icon name={icons.inbox}/><p>"Nobody is waiting on you."</p></div>
      }
      for held in @mine.questions key held.summary.id { <HeldCard held={held}/> }
    </div>
    <AskedPanel asked={@asked}/>
  </div>
}

fn describe_load(mine: Inbox) -> Text {
  room = mine.limit - mine.questions.size
  if mine.away is not none { return "No questions will come to you while you're away." }
  if mine.limit == 0 {
    return "Your limit is 0, so no new questions will come to you."
  }

  if room <= 0 {
    return "You're full, so no more will come until you make room."
  }

  "You have room for {room.with_noun("more question", "more questions")}."
}

view HeldCard(held: HeldQuestion) {
  live summary = held.summary

  <article class="card stack held">
    <div>
      <h2><QuestionLink summary={@summary}/></h2>
      <Byline summary={@summary}/>
    </div>
    if not held.details.is_blank() { <p class="excerpt">{held.details}</p> }
    <small class="muted standing">
      {@summary.answer_count.with_noun("answer", "answers")}
      if held.leaves_at is some(at) { " · Leaves your inbox on {day_and_time(at)}" }
    </small>
    <div class="row">
      <a
        class="button small primary"
        aria-label="Answer {@summary.title}"
        href="/questions/{@summary.id}"
      >
        "Answer"
      </a>
      <button
        class="small"
        aria-label="Pass on {@summary.title}"
        on.click={await Server.inbox.pass(@summary.id, "")}
      >
        "Pass"
      </button>
      <small class="muted end reason">
        if held.accepted_count == 0 {
          "It was your turn"
        } else {
          "You have {accepted_answers(held.accepted_count)} on this topic"
        }
      </small>
    </div>
  </article>
}
