// An answer, as it's saved. Its key is the question's id and its author's.
import server/store

pub type AnswerText = Text
  where not it.is_blank() and it.char_count() <= 10_000,
    "Write an answer of up to 10,000 characters."

pub data Answer {
  text: AnswerText,
  written_at: Moment,
  is_edited: Bool = false,
  is_taken_down: Bool = false,
}

pub type CommentText = Text
  where not it.is_blank() and it.char_count() <= 1_000, "Write a comment of up to 1,000 characters."

// A remark under an answer. Its key is the answer's, followed by an id of its own.
pub data Comment {
  author_id: Text,
  text: CommentText,
  written_at: Moment,
  is_taken_down: Bool = false,
}

// How many comments one person may leave on one question. Its page shows them all.
pub const comments_per_person = 100

pub data CommentIndexes { author: store.Index<(Text, Text)> }  // by question id and author id

pub CommentIndexes is store.Indexes<(Text, Text, Text), Comment> {
  fn add_keys(edit self, key: (Text, Text, Text), comment: Comment) {
    // The code and the rule both count by this index, so only this would notice a slip.
    claim every pair: (Text, Text) {
      @author.has(pair)
        == ((old @author).has(pair) or (pair.0 == key.0 and pair.1 == comment.author_id))
    }

    @author.add((key.0, comment.author_id))
  }
}
