// Who knows what, going by accepted answers.
import fields
import ./account
import ./state { State }

pub data Expert { key id: Text, name: Text, accepted_count: Int }

pub Expert is fields.Fields

// Returns everyone who has an accepted answer on the topic, from the one who has most.
pub fn on_topic(db: State, topic_id: Str) -> List<Expert> {
  var counts = Map<Text, Int>()
  for row in db.questions.all_by(it => it.solver).under(topic_id) {
    if row.value().status is :solved(helper_id) { counts.get_or_insert(helper_id, 0) += 1 }
  }

  found =
    counts.map((id, accepted_count) => Expert { id, name: account.name_of(db, id), accepted_count })
  found.sorted_by(expert => (-expert.accepted_count, expert.name))
}
