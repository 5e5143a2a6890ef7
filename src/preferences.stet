// What each person chooses about the questions that come to them.
import server/backend { Tx, User }
import ../share/limits { Limit, LimitStep, after_step }
import ./access
import ./routing
import ./rows/helper { Choices }
import ./state { State }

export query mine(user: User, db: State) -> Choices { access.own_helper(db, user).choices }

// The page now calls `step_limit` instead. This stays for the tests, and for pages that were opened
// before that release.
export mutation set_limit(user: User, edit db: State, edit tx: Tx, limit: Limit) {
  save_limit(user, edit db, edit tx, limit)
}

// The page sends a step and not the new limit, which could undo a press on another device.
export mutation step_limit(user: User, edit db: State, edit tx: Tx, step: LimitStep) {
  claim succeeds
  claim is_one_step_on(old db, db, user.id, step)

  save_limit(user, edit db, edit tx, after_step(access.own_helper(db, user).choices.limit, step))
}

spec fn is_one_step_on(before: State, after: State, id: Str, step: LimitStep) -> Bool {
  was = before.helpers.row(id) else return false
  after.helpers.row(id)?.choices.limit == match step {
    :down => max(was.choices.limit - 1, 0)
    :up => min(was.choices.limit + 1, 20)
  }
}

fn save_limit(user: User, edit db: State, edit tx: Tx, limit: Limit) {
  var me = access.own_helper(db, user)
  me.choices.limit = limit
  db.helpers.put(user.id, me)
  routing.send_waiting_questions(edit db, edit tx, [user.id])
}

export mutation set_muted(user: User, edit db: State, edit tx: Tx, topic_id: Text, is_muted: Bool) {
  _ = access.topic(db, topic_id)
  var me = access.own_helper(db, user)
  me.choices.muted_topics.retain(id => id != topic_id)
  if is_muted { me.choices.muted_topics.push(topic_id) }
  db.helpers.put(user.id, me)
  routing.send_waiting_questions(edit db, edit tx, [user.id])
}

export mutation set_wants_mail(user: User, edit db: State, wants_mail: Bool) {
  var me = access.own_helper(db, user)
  me.choices.wants_mail = wants_mail
  db.helpers.put(user.id, me)
}
