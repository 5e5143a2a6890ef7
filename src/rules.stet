// What every change to the saved data has to satisfy, whichever mutation or job makes it. Each of
// these is given the State as it was before and after, and `State.rules` names and enforces them.
// That, rules.tests and README.md have them in the same groups, and in the same order.
import server/saved_state { Tx }
import server/store
import ../share/limits { circle_size, highest_limit }
import ./roles { Role }
import ./routing_spec
import ./rows/answer { Answer, Comment, comments_per_person }
import ./rows/question { Question, Status, Wording }
import ./state { State }

// ## People and topics

pub fn choices_are_own(before: State, after: State, tx: Tx) -> Bool {
  after.helpers.all_changes(before.helpers, (id, was, now) => {
    was is none or id == tx.user_id or was?.choices == now?.choices
  })
}

// Disabling empties an inbox, and removing a helper would leave one that nobody can empty.
pub fn only_admins_disable(before: State, after: State, tx: Tx) -> Bool {
  after.helpers.all_changes(before.helpers, (_, was, new_row) => {
    now = new_row else return false
    now.is_disabled == (was?.is_disabled else false) or tx.role >= Role.admin.rank()
  })
}

pub fn time_away_is_own(before: State, after: State, tx: Tx) -> Bool {
  after.helpers.all_changes(before.helpers, (id, was, now) => {
    if now?.away == was?.away { return true }
    match now?.away {
      some(:until(_, _)) => id == tx.user_id
      some(:after_two_misses) => misses_of(before, after, id) > 0
      none => id == tx.user_id or (was?.away is some(:until(_, back_at)) and back_at <= tx.now)
    }
  })
}

// How many questions have run out on them in this change.
fn misses_of(before: State, after: State, helper_id: Str) -> Int {
  claim if routing_spec.missed_something(before, after, helper_id) { result > 0 }

  held = before.handoffs.all_with_key(it => it.holder, helper_id).keys()
  held.count(key => after.handoffs.get(key)?.outcome == :no_reply)
}

pub fn topics_are_curated(before: State, after: State, tx: Tx) -> Bool {
  after.topics.all_changes(before.topics, (_, _, topic) => {
    topic is not none and tx.role >= Role.curator.rank()
  })
}

// ## Posts
// A post is a question, an answer or a comment. Taking one down is the exception to the rules on
// who may change it and when, so those only look at its ordinary changes.

pub fn questions_are_own(before: State, after: State, tx: Tx) -> Bool {
  all_ordinary_changes(before.questions, after.questions, (_, old_row, new_row) => {
    now = new_row else return false
    is_asker = now.asker_id == tx.user_id
    was = old_row else return is_asker
    is_moderated = now.status is :withdrawn and tx.role >= Role.curator.rank()
    now.asker_id == was.asker_id
      and (now.wording == was.wording or is_asker)
      and (now.status == was.status or is_asker or is_moderated)
  })
}

pub fn closing_is_final(before: State, after: State) -> Bool {
  all_ordinary_changes(before.questions, after.questions, (_, was, _) => {
    was is none or was?.status == :open
  })
}

pub fn answers_are_own(before: State, after: State, tx: Tx) -> Bool {
  all_ordinary_changes(before.answers, after.answers, ((question_id, author_id), _, _) => {
    question = before.questions.get(question_id) else return false
    author_id == tx.user_id and author_id != question.asker_id and question.status is :open
  })
}

pub fn comments_are_own(before: State, after: State, tx: Tx) -> Bool {
  all_ordinary_changes(before.comments, after.comments, (_, was, now) => {
    was is none and now?.author_id == tx.user_id
  })
}

// With one answer each as well, nobody can make a question's page too large to open. Only a new
// comment is tested, since saved data may have someone with more, and those can be taken down.
pub fn comments_are_few(before: State, after: State) -> Bool {
  after.comments.all_changes(before.comments, ((question_id, _, _), was, new_row) => {
    now = new_row else return true
    if was?.author_id == now.author_id { return true }
    after.comments.count_by(it => it.author, (question_id, now.author_id)) <= comments_per_person
  })
}

pub fn credit_is_earned(before: State, after: State) -> Bool {
  after.questions.all_changes(before.questions, (id, was, now) => {
    if now?.status == was?.status { return true }  // The answer may be taken down later.
    some(:solved(helper_id)) = now?.status else return true
    after.answers.get((id, helper_id))?.is_taken_down == false
  })
}

// A post that's taken down has the notice in place of its words, and never changes again.
pub fn taking_down_is_final(before: State, after: State, tx: Tx) -> Bool {
  is_curator = tx.role >= Role.curator.rank()
  after.questions.all_changes(before.questions, (_, was, now) => stays_down(was, now, is_curator))
    and after.answers.all_changes(before.answers, (_, was, now) => stays_down(was, now, is_curator))
    and after.comments.all_changes(
      before.comments,
      (_, was, now) => stays_down(was, now, is_curator),
    )
}

fn stays_down<P: Post + Equal>(old_row: P?, now: P?, is_curator: Bool) -> Bool {
  was = old_row else return now?.is_down() != true
  if was.is_down() { return now == was }
  now?.is_down() != true or (is_curator and now == was.taken_down())
}

// This is `all_changes` without the posts that end up taken down, which `stays_down` judges.
fn all_ordinary_changes<K: store.SavedKey, P: Post + Equal + Copy + Owned, By: store.Indexes<K, P>>(
  before: store.Table<K, P, store.InMemory, By>,
  after: store.Table<K, P, store.InMemory, By>,
  rule: fn(K, P?, P?) -> Bool,
) -> Bool {
  after.all_changes(before, (key, was, now) => now?.is_down() == true or rule(key, was, now))
}

// `taken_down` gives the only thing that a post may become by being taken down.
trait Post {
  is_down(self) -> Bool
  taken_down(self) -> Self
}

const notice = "Taken down by a curator"

Question is Post {
  fn is_down(self) -> Bool { @is_taken_down }

  fn taken_down(self) -> Question {
    wording = Wording { title: notice, details: "" }
    status: Status = if @status is :solved(_) { @status } else { :withdrawn }
    Question { ..self, wording, status, is_taken_down: true }
  }
}

Answer is Post {
  fn is_down(self) -> Bool { @is_taken_down }
  fn taken_down(self) -> Answer { Answer { ..self, text: notice, is_taken_down: true } }
}

Comment is Post {
  fn is_down(self) -> Bool { @is_taken_down }
  fn taken_down(self) -> Comment { Comment { ..self, text: notice, is_taken_down: true } }
}

// ## A question's course

// A use can't be forgotten early, or put down to someone else.
pub fn uses_are_counted(before: State, after: State, tx: Tx) -> Bool {
  asked = after.questions.size() - before.questions.size()
  (asked <= 0 or (asked == 1 and takes_a_use(before, after, tx.user_id, tx.now)))
    and after.uses.all_changes(before.uses, (id, _, _) => {
      id == tx.user_id and takes_a_use(before, after, id, tx.now)
    })
}

pub fn takes_a_use(before: State, after: State, user_id: Str, now: Moment) -> Bool {
  has_a_use_left(before, user_id, now)
    and after.uses.get(user_id)?.times == uses_that_count(before, user_id, now) + [now]
}

pub fn has_a_use_left(db: State, user_id: Str, now: Moment) -> Bool {
  uses_that_count(db, user_id, now).size < 20
}

fn uses_that_count(db: State, user_id: Str, now: Moment) -> List<Moment> {
  (db.uses.get(user_id)?.times else []).filter(at => now < at + 24h)
}

// Only a solved question counts toward what someone knows, so no move can shift any credit.
pub fn moves_are_own(before: State, after: State, tx: Tx) -> Bool {
  after.questions.all_changes(before.questions, (_, old_row, new_row) => {
    (some(was), some(now)) = (old_row, new_row) else return true
    if now.topic_id == was.topic_id { return true }
    was.asker_id == tx.user_id
      and was.status is :open
      and now.status is :open
      and after.topics.get(now.topic_id)?.is_archived == false
      and takes_a_use(before, after, tx.user_id, tx.now)
  })
}

// Either of these would stall a question. Those that wait go out by when they were asked, and only
// its asker sends on one that's resting.
pub fn questions_are_not_stalled(before: State, after: State, tx: Tx) -> Bool {
  after.questions.all_changes(before.questions, (id, was, new_row) => {
    now = new_row else return true
    is_newly_resting = now.pace is :resting and was?.pace != :resting
    is_answered = after.answers.has((id, tx.user_id)) and not before.answers.has((id, tx.user_id))
    now.asked_at == (was?.asked_at else tx.now) and (is_answered or not is_newly_resting)
  })
}

pub fn stopping_is_a_last_resort(before: State, after: State) -> Bool {
  after.questions.all_changes(before.questions, (id, old_row, now) => {
    if now?.pace != :stopped or old_row?.pace == :stopped { return true }
    was = old_row else return false
    was.pace is :spreading(_)
      and was.circles >= 6
      and before.handoffs.count_by(it => it.held_question, id) == 0
  })
}

// ## Handing out questions

pub fn helpers_are_suitable(before: State, after: State) -> Bool {
  after.handoffs.all_changes(before.handoffs, ((question_id, helper_id), was, _) => {
    if was is not none { return true }
    question = after.questions.get(question_id) else return false
    person = after.helpers.get(helper_id) else return false
    helper_id != question.asker_id
      and not person.is_disabled
      and person.away is none
      and not person.choices.muted_topics.has(question.topic_id)
  })
}

// Only a new handoff is tested, since a helper answers what they were handed, and saved data may
// have someone who still holds a question that they've answered.
pub fn answerers_are_skipped(before: State, after: State) -> Bool {
  after.handoffs.all_changes(before.handoffs, (key, was, _) => {
    was is not none or not after.answers.has(key)
  })
}

// If a handoff could be removed, its question could be handed over afresh.
pub fn nothing_returns(before: State, after: State) -> Bool {
  after.handoffs.all_changes(before.handoffs, (_, old_row, new_row) => {
    now = new_row else return false
    was = old_row else return true
    was.outcome is :holding or now.outcome is not :holding
  })
}

// Only a new handoff is tested, since someone may lower their limit below what they already hold.
pub fn limits_are_kept(before: State, after: State) -> Bool {
  after.handoffs.all_changes(before.handoffs, ((_, helper_id), was, _) => {
    if was is not none { return true }
    person = after.helpers.get(helper_id) else return false
    after.handoffs.count_by(it => it.holder, helper_id) <= person.choices.limit
  })
}

// Each handoff ranks the whole company, while every other writer waits. This is enough to send one
// question on, and to fill or empty the largest inbox.
pub fn little_is_handed_out(before: State, after: State) -> Bool {
  after.handoffs.size() - before.handoffs.size() <= circle_size * (1 + highest_limit)
}

// ## Holding a question

pub fn passes_are_own(before: State, after: State, tx: Tx) -> Bool {
  notes_are_own = after.pass_notes.all_changes(
    before.pass_notes,
    ((question_id, helper_id), _, note) => {
      helper_id == tx.user_id and note?.owner == before.questions.get(question_id)?.asker_id
    },
  )

  notes_are_own and after.handoffs.all_changes(before.handoffs, ((_, helper_id), _, now) => {
    helper_id == tx.user_id or now?.outcome != :passed
  })
}

// A handoff begins as held, and each other outcome needs its cause.
pub fn holders_keep_questions(before: State, after: State, tx: Tx) -> Bool {
  after.handoffs.all_changes(before.handoffs, (key, was, new_row) => {
    now = new_row else return false
    if was?.outcome == now.outcome { return true }
    (question_id, helper_id) = key
    was_held = was?.outcome == :holding
    is_time_up = was?.leaves_at is some(deadline) and deadline <= tx.now
    match now.outcome {
      :holding => was is none
      :answered => was is not none and after.answers.has(key) and not before.answers.has(key)
      :passed => was_held and not is_time_up and helper_id == tx.user_id
      :no_reply => was_held and is_time_up
      :away => was_held and after.helpers.get(helper_id)?.away is not none
      :released => {
        is_closed = after.questions.get(question_id)?.status != :open
        was_held and (is_closed or after.helpers.get(helper_id)?.is_disabled != false)
      }
    }
  })
}

// A question that an earlier release handed out has no deadline until it's given one.
pub fn deadlines_are_fixed(before: State, after: State, tx: Tx) -> Bool {
  after.handoffs.all_changes(before.handoffs, (_, was, now) => {
    is_kept = was is not none and now?.leaves_at == was?.leaves_at
    is_kept or (was?.leaves_at is none and now?.leaves_at == tx.now + 96h)
  })
}

pub fn closing_clears_inboxes(before: State, after: State) -> Bool {
  none_is_left = after.questions.all_changes(before.questions, (id, _, now) => {
    now?.status == :open or after.handoffs.count_by(it => it.held_question, id) == 0
  })

  none_is_left and after.handoffs.all_changes(before.handoffs, ((question_id, _), was, _) => {
    was is not none or after.questions.get(question_id)?.status == :open
  })
}

pub fn disabling_clears_the_inbox(before: State, after: State) -> Bool {
  after.helpers.all_changes(before.helpers, (id, was, now) => {
    is_newly_disabled = now?.is_disabled == true and was?.is_disabled != true
    not is_newly_disabled or after.handoffs.count_by(it => it.holder, id) == 0
  })
}

pub fn being_away_clears_the_inbox(before: State, after: State) -> Bool {
  after.helpers.all_changes(before.helpers, (id, was, now) => {
    is_newly_away = now?.away is not none and was?.away is none
    not is_newly_away or after.handoffs.count_by(it => it.holder, id) == 0
  })
}

// ## Taking turns

// No earlier turn is above the count of handoffs, so this puts them behind everyone who was
// waiting.
pub fn being_asked_takes_a_turn(before: State, after: State) -> Bool {
  after.handoffs.all_changes(before.handoffs, ((_, helper_id), was, _) => {
    was is not none or (after.helpers.get(helper_id)?.last_turn else 0) > before.handoffs.size()
  })
}

pub fn nothing_else_moves_a_turn(before: State, after: State) -> Bool {
  after.helpers.all_changes(before.helpers, (id, was, now) => {
    now?.last_turn == (was?.last_turn else 0) or holds_something_new(before, after, id)
  })
}

fn holds_something_new(before: State, after: State, helper_id: Str) -> Bool {
  claim if routing_spec.was_handed_something(before, after, helper_id) { result }

  held = after.handoffs.all_with_key(it => it.holder, helper_id).keys()
  held.any(key => not before.handoffs.has(key))
}

// ## All the saved data
// `State.invariants` has these, so they hold whichever release saved the rows.

// This can be broken from either side, by marking a handoff or by removing an answer.
pub fn answered_has_an_answer(before: State, after: State) -> Bool {
  is_backed = after.handoffs.all_changes(before.handoffs, (key, was, now) => {
    now?.outcome != :answered or was?.outcome == :answered or after.answers.has(key)
  })

  is_backed and after.answers.all_changes(before.answers, (key, _, now) => {
    now is not none or after.handoffs.get(key)?.outcome != :answered
  })
}

pub fn no_turn_is_in_the_future(before: State, after: State) -> Bool {
  latest = after.handoffs.size()
  latest >= before.handoffs.size()
    and after.helpers.all_new_values(before.helpers, it => it.last_turn, turn => turn <= latest)
}

// ## Checked, but not proved
// `check_the_unproved`, in state.stet, says why for each.

pub fn names_are_own(before: State, after: State, tx: Tx) -> Bool {
  tx.role >= Role.admin.rank()
    or after.names.all_changes(before.names, (id, _, _) => id == tx.user_id)
}

// This can be broken by saving or forgetting an invitation, or by demoting or disabling its sender.
pub fn invitations_have_senders(before: State, after: State, tx: Tx) -> Bool {
  are_recorded = after.invitations.all_changes(before.invitations, (id, _, new_row) => {
    now = new_row else return tx.members.get(id)?.invited != true
    now.sender_id == tx.user_id and tx.role >= Role.admin.rank()
  })

  are_recorded
    and tx.members.new_roles().all(it => it.role >= Role.admin.rank() or has_none_out(after, it.id))
    and after.helpers.all_changes(before.helpers, (id, _, now) => {
      now?.is_disabled != true or has_none_out(after, id)
    })
}

fn has_none_out(db: State, sender_id: Str) -> Bool {
  db.invitations.count_by(it => it.sender, sender_id) == 0
}

// This can be broken from either side, by a miss that isn't counted or a count with no miss.
pub fn the_second_miss_marks_away(before: State, after: State) -> Bool {
  after.helpers.all_changes(before.helpers, (id, was, now) => {
    is_marked = now?.away == :after_two_misses and was?.away != :after_two_misses
    is_counted = now?.has_missed_one == true and was?.has_missed_one != true
    not (is_marked or is_counted) or follows_misses(before, after, id)
  })
    and after.handoffs.all_changes(before.handoffs, ((_, id), _, now) => {
      now?.outcome != :no_reply or follows_misses(before, after, id)
    })
}

fn follows_misses(before: State, after: State, id: Str) -> Bool {
  person = after.helpers.get(id) else return false
  earlier = if before.helpers.get(id)?.has_missed_one == true { 1 } else { 0 }
  match earlier + misses_of(before, after, id) {
    0 => false
    1 => person.has_missed_one and person.away is none
    else => person.away == :after_two_misses
  }
}
