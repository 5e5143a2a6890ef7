// A card for each topic. Curators look after the topics here.
import avatar { Avatar }
import icons { Icon }
import widgets/menus
import ../../src/account
import ../../src/experts { Expert }
import ../../src/preferences
import ../../src/topics { ListedTopic }
import ./layout { Shell }
import ./topic_dialog { TopicDialog }

view TopicsScreen() at "/topics" in Shell {
  live listed = await Server.topics.list()
  live me = await Server.account.me()
  var is_adding = false

  <title>"Topics"</title>
  <header>
    <hgroup>
      <h1>"Topics"</h1><p>"Who knows what, going by the answers that were accepted."</p>
    </hgroup>
    if @me.is_curator {
      <button on.click={@is_adding = true}><Icon name={icons.plus}/>"New topic"</button>
    }
  </header>
  if @listed.is_empty() { <p class="empty">"There are no topics yet."</p> }
  <div class="topics">
    for topic in @listed.sorted_by(it => it.is_archived) {
      <TopicCard topic={topic} is_curator={@me.is_curator}/>
    }
  </div>
  if @is_adding { <TopicDialog on.close={@is_adding = false}/> }
}

view TopicCard(topic: ListedTopic, is_curator: Bool) {
  <article class="card topic" class.archived={topic.is_archived}>
    <div class="row">
      <h2><a href="/topics/{topic.id}">{topic.label.name}</a></h2>
      if topic.is_archived { <span class="badge">"Archived"</span> }
      if is_curator { <CuratorMenu topic={topic}/> }
    </div>
    <p class="muted">{topic.label.about}</p>
    <TopExperts listed={topic.top_experts}/>
    <MuteSwitch topic={topic}/>
  </article>
}

view TopExperts(listed: List<Expert>) {
  if listed.first() is some(leader) {
    <ul class="experts" aria-label="Most accepted answers">
      for expert in listed {
        <li>
          <span class="person">
            <Avatar name={expert.name}/><span class="expert-name">{expert.name}</span>
          </span>
          <span
            class="bar"
            style.width="{100 * expert.accepted_count / leader.accepted_count}%"
          ></span>
          <span class="number">"{expert.accepted_count}"</span>
        </li>
      }
    </ul>
  } else {
    <p class="muted"><i>"No accepted answers yet"</i></p>
  }
}

view MuteSwitch(topic: ListedTopic) {
  live is_muted = Server.preferences.set_muted.pending_for(topic.id)?.is_muted else topic.is_muted

  <label class="mute">
    <input
      type="checkbox"
      role="switch"
      aria-label="Ask me about {topic.label.name}"
      checked={not @is_muted}
      on.change={Server.preferences.set_muted(topic.id, not checked)}
    />
    "Ask me"
  </label>
}

view CuratorMenu(topic: ListedTopic) {
  var is_editing = false

  <menus.Menu class="ghost icon small end" aria-label="Change {topic.label.name}">
    view label() { <Icon name={icons.ellipsis}/> }
    <menus.MenuItem on.click={@is_editing = true}>"Edit"</menus.MenuItem>
    <menus.MenuItem on.click={await Server.topics.set_archived(topic.id, not topic.is_archived)}>
      if topic.is_archived { "Restore" } else { "Archive" }
    </menus.MenuItem>
  </menus.Menu>
  if @is_editing {
    <TopicDialog topic={topic} on.close={@is_editing = false}/>
  }
}
