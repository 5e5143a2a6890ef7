// The pieces with which the screens describe a question.
import locale
import widgets/relative_time { RelativeTime }
import ../../src/summaries { Stage, Summary }

pub fn accepted_answers(count: Int) -> Text {
  count.with_noun("accepted answer", "accepted answers")
}

// It's at most four days off, so the day of the week is enough.
pub fn day_and_time(at: Moment) -> Text {
  "{locale.moment_date(at, :weekday)} at {locale.moment_time(at)}"
}

pub view StageBadge(stage: Stage) {
  match stage {
    :open => <span class="badge primary">"Open"</span>
    :solved => <span class="badge success">"Solved"</span>
    :withdrawn => <span class="badge">"Withdrawn"</span>
  }
}

pub view Byline(summary: Summary) {
  <small class="byline muted">
    <a href="/topics/{summary.topic_id}">{summary.topic}</a>
    " · {summary.asker} · "
    <RelativeTime at={summary.asked_at} is_past={true}/>
  </small>
}

pub view QuestionLink(summary: Summary) {
  <a class="question-link" href="/questions/{summary.id}">{summary.title}</a>
}

pub view QuestionList(questions: List<Summary>) {
  <ul class="list">
    for summary in questions {
      <li>
        <div><QuestionLink summary={summary}/><Byline summary={summary}/></div>
        <small class="muted answer-count wide-only">
          {summary.answer_count.with_noun("answer", "answers")}
        </small>
        <StageBadge stage={summary.stage}/>
      </li>
    }
  </ul>
}
