// What every change to the saved data has to satisfy, whichever mutation or job makes it. Each of
// these is given the State as it was before and after, and `State.rules` names and enforces them.
import server/saved_state { Tx }
import ./roles { Role }
import ./state { State }

pub fn names_are_own(before: State, after: State, tx: Tx) -> Bool {
  tx.role >= Role.admin.rank()
    or after.names.all_changes(before.names, (id, _, _) => id == tx.user_id)
}

pub fn choices_are_own(before: State, after: State, tx: Tx) -> Bool {
  after.helpers.all_changes(before.helpers, (id, was, now) => {
    was is none or id == tx.user_id or was?.choices == now?.choices
  })
}

pub fn topics_are_curated(before: State, after: State, tx: Tx) -> Bool {
  after.topics.all_changes(before.topics, (_, _, topic) => {
    topic is not none and tx.role >= Role.curator.rank()
  })
}

pub fn questions_are_own(before: State, after: State, tx: Tx) -> Bool {
  after.questions.all_changes(before.questions, (_, old_row, new_row) => {
    now = new_row else return false
    is_asker = now.asker_id == tx.user_id
    was = old_row else return is_asker
    is_moderated = now.status is :withdrawn and tx.role >= Role.curator.rank()
    now.asker_id == was.asker_id
      and now.topic_id == was.topic_id
      and (now.wording == was.wording or is_asker)
      and (now.status == was.status or is_asker or is_moderated)
  })
}

pub fn closing_is_final(before: State, after: State) -> Bool {
  after.questions.all_old_rows(before.questions, question => question.status is :open)
}
