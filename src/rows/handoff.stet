// The record that a question was handed to a helper. Its key is the question's id and the helper's,
// and it's never removed, so nobody can be handed the same question twice.
import server/store

pub type Outcome =
  | holding  // It's in their inbox, and counts toward their limit.
  | answered
  | passed
  | released  // The question was closed, or their account disabled, before they did either.
  | no_reply  // Their time ran out.
  | away      // It left when they became away.

// The first people that a question goes to are its circle 1.
pub data Handoff {
  circle: Int,
  handed_at: Moment,
  outcome: Outcome = :holding,
  // Earlier releases saved none, so a start gives one to each that's held.
  leaves_at: Moment? = none,
  is_reminded: Bool = false,
}

pub fn Handoff.is_held_at(self, now: Moment) -> Bool {
  @outcome is :holding and not (@leaves_at is some(deadline) and deadline <= now)
}

// What a helper may tell the asker when they pass.
pub type PassNote = Text where it.char_count() <= 200, "Keep the note to 200 characters."

pub data Reminder {}

// How much time a holder has left when they're reminded.
const reminder_lead = 24h

// These have only the handoffs that are still in an inbox.
pub data HandoffIndexes {
  held_question: store.Index<Text>,
  holder: store.Index<Text>,
  runs_out: store.Due,
  reminds: store.Due<Reminder>,
  untimed: store.Index<Moment>,  // by when it was handed
}

pub HandoffIndexes is store.Indexes<(Text, Text), Handoff> {
  fn add_keys(edit self, key: (Text, Text), handoff: Handoff) {
    // The code and the rules both count by these indexes, so only these claims would notice a slip.
    claim every id: Text {
      @holder.has(id) == ((old @holder).has(id) or (id == key.1 and handoff.outcome is :holding))
    }

    claim every id: Text {
      @held_question.has(id)
        == ((old @held_question).has(id) or (id == key.0 and handoff.outcome is :holding))
    }

    if handoff.outcome is not :holding { return }
    @held_question.add(key.0)
    @holder.add(key.1)
    @runs_out.add(handoff.leaves_at)
    if not handoff.is_reminded {
      @reminds.add(handoff.leaves_at.map(at => at - reminder_lead))
    }

    if handoff.leaves_at is none { @untimed.add(handoff.handed_at) }
  }
}
