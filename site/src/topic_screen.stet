// One topic: its experts, and its latest questions.
import avatar { Avatar }
import extra/data_table
import ../../src/board { Filter }
import ../../src/experts { Expert }
import ../../src/topics
import ./layout { Shell }
import ./question_parts { QuestionList }

view TopicScreen(id: Text) at "/topics/{id}" in Shell {
  live topic = await Server.topics.get(id)
  live latest = await Server.board.list(Filter { topic_id: id }, none)

  <title>{@topic.label.name}</title>
  <header>
    <hgroup><h1>{@topic.label.name}</h1><p>{@topic.label.about}</p></hgroup>
    if @topic.is_archived {
      <span class="badge">"Archived"</span>
    } else {
      <a class="button primary" href="/ask?topic={id}">"Ask about this"</a>
    }
  </header>
  <div class="with-aside">
    <div class="stack">
      <h2>"Latest questions"</h2>
      if @latest.questions.is_empty() { <p class="empty">"Nobody has asked about this yet."</p> }
      <QuestionList questions={@latest.questions}/>
      if @latest.next is some(next) {
        <a href="/questions?topic={id}&before={next}">"Older questions"</a>
      }
    </div>
    <aside class="stack">
      <h2>"Who knows"</h2>
      <ExpertTable listed={@topic.experts}/>
    </aside>
  </div>
}

view ExpertTable(listed: List<Expert>) {
  live columns = [
    data_table.column("name", "Name"),
    data_table.column("accepted_count", "Accepted", width: 120, numeric: true),
  ]
  live table = data_table.table(listed, expert => expert.id, @columns)

  <data_table.Table
    table={@table}
    label="Experts"
    cards={false}
    empty="Nobody yet, so people are asked in turn."
  >
    view cell(expert, field) {
      match field {
        "name" => <span class="person"><Avatar name={expert.name}/><span>{expert.name}</span></span>
        else => <span class="number">"{expert.accepted_count}"</span>
      }
    }
  </data_table.Table>
  if @table.page_count > 1 { <data_table.Footer table={@table}/> }
}
