// The steps that many scenes share.
import server/scenarios
import ./account { signed_in }
import ./rows/topic { Label }
import ./topics

pub fn new_topic(name: Str) -> Text {
  signed_in("admin").send(Server.topics.add(Label { name, about: "" }))
}
