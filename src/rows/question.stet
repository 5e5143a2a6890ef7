// A question, as it's saved.
import server/store

pub type Title = Text
  where not it.is_blank() and it.char_count() <= 160, "Ask your question in up to 160 characters."

pub type Details = Text where it.char_count() <= 10_000, "Keep this to 10,000 characters."

pub data Wording { title: Title, details: Details }

// A solved question names the helper whose answer was accepted.
pub type Status = open | solved(helper_id: Text) | withdrawn

// What sends an open question to its next circle, besides its asker.
pub type Pace =
  | spreading(widens_at: Moment?)  // It goes on once nobody holds it, or else at that time.
  | waiting  // Nobody was available, so it goes on as soon as somebody is.
  | resting  // It has had an answer since it last went out.
  | stopped  // It ran out with nobody left holding it, and had gone as far as that takes it.

pub data Question {
  asker_id: Text,
  topic_id: Text,
  wording: Wording,
  asked_at: Moment,
  status: Status = :open,
  circles: Int = 0,  // how many groups of helpers it has gone to
  pace: Pace = :waiting,
  is_taken_down: Bool = false,
} where not is_taken_down or status is not :open

pub data QuestionIndexes {
  solver: store.Index<(Text, Text)>,  // by topic id and helper id
  open_by_asker: store.Index<Text>,
  waiting_since: store.Index<Moment>,
  widens: store.Due,
}

pub QuestionIndexes is store.Indexes<Text, Question> {
  fn add_keys(edit self, _id: Text, question: Question) {
    // The choice of a helper and its claims both count by this index, so only this would notice a
    // slip.
    claim every key: (Text, Text) {
      @solver.has(key)
        == ((old @solver).has(key)
          or (question.topic_id == key.0 and question.status == :solved(key.1)))
    }

    if question.status is :solved(helper_id) { @solver.add((question.topic_id, helper_id)) }
    if question.status is not :open { return }
    @open_by_asker.add(question.asker_id)
    if question.pace is :waiting { @waiting_since.add(question.asked_at) }
    if question.pace is :spreading(widens_at) { @widens.add(widens_at) }
  }
}
