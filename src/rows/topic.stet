// A topic, as it's saved.
import unicode
import server/store

// A form shows the message that follows each `where`.
pub type TopicName = Text
  where not it.is_blank() and it.char_count() <= 40, "Enter a name of up to 40 characters."

pub type About = Text where it.char_count() <= 200, "Keep this to 200 characters."

// What a curator writes about a topic.
pub data Label { name: TopicName, about: About }

pub data Topic { label: Label, is_archived: Bool = false }

pub data TopicIndexes { name: store.Index<Text> }

pub TopicIndexes is store.Indexes<Text, Topic> {
  fn add_keys(edit self, _id: Text, topic: Topic) {
    @name.add_unique(unicode.name_key(topic.label.name))
  }
}
