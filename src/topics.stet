// The topics that questions are asked under.
import calls { Edit }
import unicode
import server/backend { Tx, User }
import ../share/limits { circle_size }
import ./access
import ./experts { Expert }
import ./rows/topic { Label, Topic }
import ./state { State }

pub data ListedTopic {
  key id: Text,
  label: Label,
  is_archived: Bool,
  is_muted: Bool,
  top_experts: List<Expert>,
}

pub data ShownTopic { label: Label, is_archived: Bool, experts: List<Expert> }

// Gives the topics in the order of their names.
export query list(user: User, db: State) -> List<ListedTopic> {
  muted = access.own_helper(db, user).choices.muted_topics
  db.topics.all_by(it => it.name).to_list().map(((id, saved)) => {
    var top_experts = experts.on_topic(db, id)
    top_experts.truncate(circle_size)
    ListedTopic {
      id,
      label: saved.label,
      is_archived: saved.is_archived,
      is_muted: muted.has(id),
      top_experts,
    }
  })
}

pub data TopicChoice { key id: Text, name: Text, is_archived: Bool }

// Gives just enough to pick a topic, without counting every accepted answer as `list` does.
export query choices(_: User, db: State) -> List<TopicChoice> {
  db.topics.all_by(it => it.name).to_list().map(((id, saved)) => {
    TopicChoice { id, name: saved.label.name, is_archived: saved.is_archived }
  })
}

export query get(_: User, db: State, id: Text) -> ShownTopic {
  saved = access.topic(db, id)
  ShownTopic {
    label: saved.label,
    is_archived: saved.is_archived,
    experts: experts.on_topic(db, id),
  }
}

export mutation add(user: User, edit db: State, edit tx: Tx, label: Label) -> Text {
  access.check_may_curate(user)
  id = tx.new_id()
  check_name_is_free(db, id, label.name)
  db.topics.insert(id, Topic { label })
  id
}

export mutation relabel(user: User, edit db: State, id: Text, change: Edit<Label>) -> Label {
  access.check_may_curate(user)
  saved = access.topic(db, id)
  label = change.over(saved.label)
  check_name_is_free(db, id, label.name)
  db.topics.put(id, Topic { ..saved, label })
  label
}

export mutation set_archived(user: User, edit db: State, id: Text, is_archived: Bool) {
  access.check_may_curate(user)
  db.topics.put(id, Topic { ..access.topic(db, id), is_archived })
}

fn check_name_is_free(db: State, id: Str, name: Str) {
  if db.topics.find(it => it.name, unicode.name_key(name)) is some((other_id, other))
      and other_id != id {
    fail calls.invalid("There's already a topic called {other.label.name}.", field: "name")
  }
}
