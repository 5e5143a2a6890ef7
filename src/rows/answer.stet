// An answer, as it's saved. Its key is the question's id and its author's.

pub type AnswerText = Text
  where not it.is_blank() and it.char_count() <= 10_000,
    "Write an answer of up to 10,000 characters."

pub data Answer { text: AnswerText, written_at: Moment, is_edited: Bool = false }

pub type CommentText = Text
  where not it.is_blank() and it.char_count() <= 1_000, "Write a comment of up to 1,000 characters."

// A remark under an answer. Its key is the answer's, followed by an id of its own.
pub data Comment { author_id: Text, text: CommentText, written_at: Moment }
