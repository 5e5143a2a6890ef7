// A rule that allowed anything would be proved too, so this shows it some unfair changes.
import ./rows/handoff { Handoff }
import ./rows/helper { Helper }
import ./samples { anns_question }

// Returns the company of choosing.tests, before and after Ann's question is handed to these people.
// Their right to it goes Di, Cy, Bo, Ed. Only their turns separate Cy and Bo.
fn handed_to(names: Str) -> (State, State) {
  var before = choosing.company()
  before.questions.insert("q", anns_question)
  var after = copy before
  for name in names.words() {
    after.handoffs.insert(("q", name), Handoff { circle: 1, handed_at: Moment.epoch() })
    after.helpers.put(name, Helper { last_turn: 9 + after.handoffs.size() })
  }

  (before, after)
}

const colleagues: [Str] = ["ann", "bo", "cy", "di", "ed"]

test "a change that goes by expertise and then by turn passes nobody over" {
  (before, after) = handed_to(each("", "di", "di cy", "di cy bo", "di cy bo ed"))
  claim every chosen in colleagues {
    every other in colleagues { not is_passed_over(before, after, "q", chosen, other) }
  }
}

test "someone is passed over for a helper who has fewer accepted answers on the topic" {
  chosen = each("cy", "bo", "ed")
  (before, after) = handed_to(chosen)
  claim is_passed_over(before, after, "q", chosen, "di")
}

test "someone is passed over for an equal who was asked more recently" {
  (before, after) = handed_to("di bo")
  claim is_passed_over(before, after, "q", "bo", "cy")
}
