// What the server saves, and the rules that it follows. Rows are held in memory, and each change is
// synced to a log on disk before the reply is sent.
import server/members
import server/private_rows { Private }
import server/saved_state
import server/store
import ./fairness
import ./roles { Role }
import ./rows/uses { Uses }
import ./rows/answer { Answer, Comment, CommentIndexes }
import ./rows/gap { Gap, GapIndexes }
import ./rows/handoff { Handoff, HandoffIndexes, PassNote }
import ./rows/helper { Helper, HelperIndexes }
import ./rows/invitation { InvitationIndexes, SentInvitation }
import ./rows/question { Question, QuestionIndexes }
import ./rows/topic { Topic, TopicIndexes }
import ./rules

// A form shows the message that follows each `where`.
pub type UserName = Text
  where not it.is_blank() and it.char_count() <= 100, "Enter a name of up to 100 characters."

// Each row's type is in rows/, and access.stet says who may see it.
pub type State {
  // These two are by user id. Show others a name, and not an email address.
  pub names: store.Table<Text, UserName> = store.Table(),
  pub helpers: store.Table<Text, Helper, store.InMemory, HelperIndexes> = store.Table(),
  pub topics: store.Table<Text, Topic, store.InMemory, TopicIndexes> = store.Table(),
  pub questions: store.Table<Text, Question, store.InMemory, QuestionIndexes> = store.Table(),

  // These keys begin with a question's id and a helper's.
  pub handoffs: store.Table<(Text, Text), Handoff, store.InMemory, HandoffIndexes> = store.Table(),
  pub pass_notes: store.Table<(Text, Text), Private<PassNote>> = store.Table(),  // the asker's
  pub answers: store.Table<(Text, Text), Answer> = store.Table(),
  pub comments: store.Table<(Text, Text, Text), Comment, store.InMemory, CommentIndexes> =
    store.Table(),

  pub gaps: store.Table<Text, Gap, store.InMemory, GapIndexes> = store.Table(),
  pub uses: store.Table<Text, Uses> = store.Table(),  // by user id
  pub invitations: store.Table<Text, SentInvitation, store.InMemory, InvitationIndexes> =
    store.Table(),
}

pub State is store.Tables

// How many questions are in a helper's inbox.
pub fn State.held_count(self, helper_id: Str) -> Int {
  @handoffs.count_by(it => it.holder, helper_id)
}

// How many inboxes a question is in.
pub fn State.holder_count(self, question_id: Str) -> Int {
  @handoffs.count_by(it => it.held_question, question_id)
}

// How many of a helper's answers on a topic have been accepted.
pub fn State.accepted_count(self, topic_id: Str, helper_id: Str) -> Int {
  @questions.count_by(it => it.solver, (topic_id, helper_id))
}

// The next handoff's number is then higher than anyone's turn.
pub spec fn State.turns_are_past(self) -> Bool {
  every id: Text {
    if @helpers.row(id) is some(person) { person.last_turn <= @handoffs.count_in(:all) }
  }
}

pub proof fn a_new_server_has_no_turns() { claim State {}.turns_are_past() }

pub const database = saved_state.Database<State>.new()

// Users sign in with an email address that they've shown is theirs. Their session is in a cookie.
pub const store_options: saved_state.Options = saved_state.Options {
  members: members.Options {
    token_transport: :cookie,
    names: :confirmed_emails,
    // So that an admin who leaves can be removed by another. Any admin can then demote or disable
    // the rest.
    top_role: Role.admin.rank(),
  },
}

pub State is saved_state.Stored {
  keeps_members = true
  keeps_jobs = true
  staff_role = Role.admin.rank()  // The lowest rank for an export that takes `Staff`.

  // This runs after every change, whichever mutation, job or sign-up made it. If a rule is broken,
  // nothing is saved. Each `proved require` has `stet prove` show that no change can break one.
  fn rules(before: State, after: State, edit tx: saved_state.Tx) {
    // A new table won't compile until it's listed here, as a reminder to give it a rule.
    State {
      names: _,
      helpers: _,
      topics: _,
      questions: _,
      handoffs: _,
      pass_notes: _,
      answers: _,
      comments: _,
      gaps: _,
      uses: _,
      invitations: _,
    } = after

    check_people_and_topics(before, after, edit tx)
    check_posts(before, after, edit tx)
    check_a_questions_course(before, after, edit tx)
    check_handing_out(before, after, edit tx)
    check_holding(before, after, edit tx)
    check_taking_turns(before, after, edit tx)
    check_the_unproved(before, after, edit tx)

    // This belongs with taking turns. But a function only passes its helpers' proofs on to each
    // change if it has a `proved require` of its own, so it has to stay here.
    // `invariants` shows that the turns are always past, and only a test may skip a proof.
    if not tx.skips_proof {
      // This has a name because, inside the `require`, its indexes would have to be proved to
      // return.
      spec is_fair = fairness.nobody_is_passed_over(before, after)
      proved require if before.turns_are_past() { is_fair }
    }
  }

  // This runs after every change too. A new release also runs it on all the saved rows, and doesn't
  // start if they break it.
  fn invariants(before: State, after: State, edit checks: saved_state.Checks) {
    kept_answered = checks.keeps_rule(
      "someone who is shown as having answered has an answer",
      rules.answered_has_an_answer(before, after),
    )
    proved require kept_answered

    none_is_ahead = rules.no_turn_is_in_the_future(before, after)
    kept_turns = checks.keeps_rule("nobody's turn is later than the latest handoff", none_is_ahead)
    proved require kept_turns

    // Passing the checks implies `none_is_ahead`. Naming it saves the prover a search that it
    // loses.
    proved require if before.turns_are_past() and checks.have_passed() and none_is_ahead {
      after.turns_are_past()
    }
  }
}

// ## The rules, in the groups of rules.stet

fn check_people_and_topics(before: State, after: State, edit tx: saved_state.Tx) {
  kept_choices = tx.keeps_rule(
    "only a helper changes their own limit and topics",
    rules.choices_are_own(before, after, tx),
  )
  proved require kept_choices

  kept_disabling = tx.keeps_rule(
    "only an admin disables or enables a helper, and none is removed",
    rules.only_admins_disable(before, after, tx),
  )
  proved require kept_disabling

  kept_absences = tx.keeps_rule(
    "no other person sets or ends someone's time away",
    rules.time_away_is_own(before, after, tx),
  )
  proved require kept_absences

  kept_topics = tx.keeps_rule(
    "only curators change topics, and none is removed",
    rules.topics_are_curated(before, after, tx),
  )
  proved require kept_topics
}

fn check_posts(before: State, after: State, edit tx: saved_state.Tx) {
  kept_questions = tx.keeps_rule(
    "a question is its asker's to word and to settle",
    rules.questions_are_own(before, after, tx),
  )
  proved require kept_questions

  kept_closed =
    tx.keeps_rule("a closed question stays as it is", rules.closing_is_final(before, after))
  proved require kept_closed

  kept_answers = tx.keeps_rule(
    "an answer is its author's own, to someone else's open question",
    rules.answers_are_own(before, after, tx),
  )
  proved require kept_answers

  kept_comments = tx.keeps_rule(
    "a comment is its author's own, and never changes",
    rules.comments_are_own(before, after, tx),
  )
  proved require kept_comments

  kept_few_comments = tx.keeps_rule(
    "nobody leaves more than their share of comments on a question",
    rules.comments_are_few(before, after),
  )
  proved require kept_few_comments

  kept_credit = tx.keeps_rule(
    "only someone who answered gets the credit",
    rules.credit_is_earned(before, after),
  )
  proved require kept_credit

  kept_down = tx.keeps_rule(
    "only a curator takes words down, and they never come back",
    rules.taking_down_is_final(before, after, tx),
  )
  proved require kept_down
}

fn check_a_questions_course(before: State, after: State, edit tx: saved_state.Tx) {
  kept_uses = tx.keeps_rule(
    "each question takes one of its asker's 20 uses, which counts for 24 hours",
    rules.uses_are_counted(before, after, tx),
  )
  proved require kept_uses

  kept_moves = tx.keeps_rule(
    "only its asker moves an open question, to a topic that isn't archived, and that takes a use",
    rules.moves_are_own(before, after, tx),
  )
  proved require kept_moves

  kept_unstalled = tx.keeps_rule(
    "a question keeps its place in the queue, and only a new answer puts it to rest",
    rules.questions_are_not_stalled(before, after, tx),
  )
  proved require kept_unstalled

  kept_stopping = tx.keeps_rule(
    "a question only stops once nobody has it, after six circles",
    rules.stopping_is_a_last_resort(before, after),
  )
  proved require kept_stopping
}

fn check_handing_out(before: State, after: State, edit tx: saved_state.Tx) {
  kept_suitable = tx.keeps_rule(
    "a question only goes to a willing helper, and never to its asker",
    rules.helpers_are_suitable(before, after),
  )
  proved require kept_suitable

  kept_answerers_skipped = tx.keeps_rule(
    "a question is never handed to someone who has answered it",
    rules.answerers_are_skipped(before, after),
  )
  proved require kept_answerers_skipped

  kept_no_returns = tx.keeps_rule(
    "a question never returns to an inbox that it has left",
    rules.nothing_returns(before, after),
  )
  proved require kept_no_returns

  kept_limits =
    tx.keeps_rule("nobody is handed more than their limit", rules.limits_are_kept(before, after))
  proved require kept_limits

  kept_short = tx.keeps_rule(
    "no change hands out so much that it holds everyone up",
    rules.little_is_handed_out(before, after),
  )
  proved require kept_short
}

fn check_holding(before: State, after: State, edit tx: saved_state.Tx) {
  kept_passes = tx.keeps_rule(
    "a pass is the helper's own, and its note is for the asker",
    rules.passes_are_own(before, after, tx),
  )
  proved require kept_passes

  kept_holders = tx.keeps_rule(
    "a question only leaves an inbox for the reason that its asker is shown",
    rules.holders_keep_questions(before, after, tx),
  )
  proved require kept_holders

  kept_deadlines = tx.keeps_rule(
    "a holder is given 96 hours, and that never changes",
    rules.deadlines_are_fixed(before, after, tx),
  )
  proved require kept_deadlines

  kept_inboxes_clear = tx.keeps_rule(
    "a closed question is in nobody's inbox",
    rules.closing_clears_inboxes(before, after),
  )
  proved require kept_inboxes_clear

  kept_leavers_clear = tx.keeps_rule(
    "disabling someone empties their inbox",
    rules.disabling_clears_the_inbox(before, after),
  )
  proved require kept_leavers_clear

  kept_absentees_clear = tx.keeps_rule(
    "becoming away empties an inbox",
    rules.being_away_clears_the_inbox(before, after),
  )
  proved require kept_absentees_clear
}

fn check_taking_turns(before: State, after: State, edit tx: saved_state.Tx) {
  kept_turn_taken = tx.keeps_rule(
    "whoever is handed a question goes to the back of the line",
    rules.being_asked_takes_a_turn(before, after),
  )
  proved require kept_turn_taken

  kept_line = tx.keeps_rule(
    "only being handed a question moves someone in the line",
    rules.nothing_else_moves_a_turn(before, after),
  )
  proved require kept_line
}

// A change that broke one of these would be refused like any other, but no proof rules that out.
fn check_the_unproved(before: State, after: State, edit tx: saved_state.Tx) {
  // This one can be proved, but the prover then loses four other rules' proofs for `inbox.pass`.
  tx.guard_rule("only an admin can set someone else's name", rules.names_are_own(before, after, tx))

  // This reads the accounts, in `tx.members`, and a proof can't tell what a change did to those.
  tx.guard_rule(
    "an invitation only lasts while its sender is an enabled admin",
    rules.invitations_have_senders(before, after, tx),
  )

  // This counts each person's misses in the change, and the search for its proof doesn't finish.
  tx.guard_rule(
    "a second miss marks someone as away, and a first doesn't",
    rules.the_second_miss_marks_away(before, after),
  )
}
