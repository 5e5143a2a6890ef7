// The questions that a helper is holding.
import server/backend { User }
import ../share/limits { Limit }
import ./access
import ./state { State }
import ./summaries { Summary }

// `accepted_count` is the helper's own on this topic, which tells them why they were asked.
pub data HeldQuestion { summary: Summary, details: Text, accepted_count: Int }

pub data Inbox { limit: Limit, questions: List<HeldQuestion> }

// Gives the oldest question first.
export query mine(user: User, db: State) -> Inbox {
  questions = access.held_questions(db, user).map(((id, question)) => HeldQuestion {
    summary: summaries.of(db, id, question),
    details: question.wording.details,
    accepted_count: db.accepted_count(question.topic_id, user.id),
  })

  Inbox { limit: access.own_helper(db, user).choices.limit, questions }
}
