// Everyone's questions, to browse and search.
import icons { Icon }
import widgets/tabs
import ../../src/board { Filter, Shelf }
import ../../src/topics
import ./layout { Shell }
import ./question_parts { QuestionList }

view BoardScreen(
  edit shelf: Shelf = :every_question,
  edit topic: Text = "",
  edit search: Text = "",
  edit before: Text? = none,
) at "/questions" in Shell {
  live page =
    await Server.board.list(Filter { shelf: @shelf, topic_id: @topic, search: @search }, @before)
  live listed = await Server.topics.choices()

  <title>"Questions"</title>
  <header>
    <hgroup>
      <h1>"Questions"</h1><p>"You can answer any that's open, even if you weren't asked."</p>
    </hgroup>
    <a class="button primary wide-only" href="/ask">"Ask a question"</a>
  </header>
  <div class="filters" role="search" on.input={@before = none}>
    <input type="search" aria-label="Search" placeholder="Search" value={edit @search}/>
    <select aria-label="Topic" value={edit @topic}>
      <option value="">"All topics"</option>
      for choice in @listed { <option value={choice.id}>{choice.name}</option> }
    </select>
  </div>
  <tabs.Tabs
    id="shelves"
    aria-label="Show"
    items={Shelf.all}
    selected={@shelf}
    on.select={(@shelf, @before) = (value, none)}
  >
    view label(choice) { {shelf_title(choice)} }
  </tabs.Tabs>
  <tabs.Panel id="shelves">
    if @page.questions.is_empty() and @page.next is none {
      <div class="empty"><Icon name={icons.search}/><p>"There are no questions here."</p></div>
    }
    <QuestionList questions={@page.questions}/>
  </tabs.Panel>
  <div class="row">
    if @before is not none {
      <button on.click={@before = none}>"Newest questions"</button>
    }
    if @page.next is some(next) {
      <button class="end" on.click={@before = next}>"Older questions"</button>
    }
  </div>
}

table shelf_title(shelf: Shelf) -> Str {
  :every_question => "All"
  :open           => "Open"
  :solved         => "Solved"
  :mine           => "Mine"
}
