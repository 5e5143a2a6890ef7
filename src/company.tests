// The steps that many scenes share.
import server/scenarios { TestClient }
import ./account { signed_in }
import ./questions
import ./rows/question { Wording }
import ./rows/topic { Label }
import ./topics

pub fn new_topic(name: Str) -> Text {
  signed_in("admin").send(Server.topics.add(Label { name, about: "" }))
}

pub fn asks(asker: TestClient, topic_id: Str, title: Str = "Who books trains?") -> Text {
  asker.send(Server.questions.ask(topic_id, Wording { title, details: "" }))
}
