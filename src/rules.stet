// What every change to the saved data has to satisfy, whichever mutation or job makes it. Each of
// these is given the State as it was before and after, and `State.rules` names and enforces them.
import server/saved_state { Tx }
import ./roles { Role }
import ./state { State }

pub fn names_are_own(before: State, after: State, tx: Tx) -> Bool {
  tx.role >= Role.admin.rank()
    or after.names.all_changes(before.names, (id, _, _) => id == tx.user_id)
}

pub fn choices_are_own(before: State, after: State, tx: Tx) -> Bool {
  after.helpers.all_changes(before.helpers, (id, was, now) => {
    was is none or id == tx.user_id or was?.choices == now?.choices
  })
}

pub fn topics_are_curated(before: State, after: State, tx: Tx) -> Bool {
  after.topics.all_changes(before.topics, (_, _, topic) => {
    topic is not none and tx.role >= Role.curator.rank()
  })
}
