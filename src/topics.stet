// The topics that questions are asked under.
import server/backend { User }
import ./rows/topic { Label }
import ./state { State }

pub data ListedTopic { key id: Text, label: Label, is_archived: Bool }

// Gives the topics in the order of their names.
export query list(_: User, db: State) -> List<ListedTopic> {
  db.topics.all_by(it => it.name).map(row => ListedTopic {
    id: row.key(),
    label: row.value().label,
    is_archived: row.value().is_archived,
  })
}
