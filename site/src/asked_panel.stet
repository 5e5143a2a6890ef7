// A person's own open questions, beside their inbox.
import ../../src/spread { Progress }
import ./question_parts { QuestionLink }

pub view AskedPanel(asked: List<Progress>) {
  <aside class="stack asked">
    <h2>"Your open questions"</h2>
    if asked.is_empty() {
      <p class="muted">"You don't need to know whom to ask. Just pick a topic."</p>
    }
    <ul class="list">
      for progress in asked key progress.summary.id {
        <li>
          <div>
            <QuestionLink summary={progress.summary}/>
            <small>{describe_reach(progress)}</small>
          </div>
          answer_count = progress.summary.answer_count
          if answer_count > 0 {
            <span class="badge success">{answer_count.with_noun("answer", "answers")}</span>
          }
        </li>
      }
    </ul>
    <a class="button" href="/ask">"Ask a question"</a>
  </aside>
}

fn describe_reach(progress: Progress) -> Text {
  if progress.reached == 0 { return "Waiting for someone to have room" }
  if progress.has_stopped { return "Nobody has it. Open it to send it on." }
  "Reached {progress.reached.with_noun("colleague", "colleagues")} · in {progress.holders.with_noun("inbox", "inboxes")}"
}
