// The drawing of a spread: the asker in the middle, and a ring for each circle with its people on
// it.
import math
import ../../src/spread { Circle, Reached }

// The drawing reaches 100 from its middle.
const asker_radius = 15.0
const outer_radius = 86.0
const largest_dot_radius = 12.0

// A question that may go further gets one more ring, which is dashed and empty.
pub view Ripple(circles: List<Circle>, may_widen: Bool) {
  live ring_count = max(1, circles.size + (if may_widen { 1 } else { 0 }))
  live gap = (outer_radius - asker_radius) / F64(@ring_count)

  <svg class="ripple" viewBox="-100 -100 200 200" aria-hidden="true">
    if may_widen { <circle class="next-ring" r={outer_radius}/> }
    for circle in circles { <circle class="ring" r={ring_radius(circle, @gap)}/> }
    <g class="asker"><circle r={asker_radius}/><text font-size="9">"You"</text></g>
    for circle in circles {
      for place, person in circle.people {
        <Dot
          person={person}
          middle={position(circle, place, @gap)}
          radius={min(largest_dot_radius, @gap * 0.8)}
        />
      }
    }
  </svg>
}

view Dot(person: Reached, middle: (F64, F64), radius: F64) {
  <g class="dot {person.outcome.name}">
    <circle cx={middle.0} cy={middle.1} r={radius}/>
    <text x={middle.0} y={middle.1} font-size={radius * 0.75}>{initials(person.name)}</text>
  </g>
}

fn ring_radius(circle: Circle, gap: F64) -> F64 { asker_radius + gap * F64(circle.number) }

// People are spaced evenly round their ring, from the top. Each ring is turned further than the one
// inside it, so that their dots don't touch.
fn position(circle: Circle, place: Int, gap: F64) -> (F64, F64) {
  turns = F64(place) / F64(circle.people.size) + F64(circle.number - 1) * 0.14
  (angle, radius) = (turns * math.tau, ring_radius(circle, gap))
  (radius * angle.sin(), -radius * angle.cos())
}

fn initials(name: Str) -> Text {
  var letters = ""
  for word in name.words() {
    for letter in word.chars {
      if letters.char_count() < 2 { letters.push_char(letter) }
      break
    }
  }

  letters
}

expect initials("Émile van Dam") == "Év" and initials("Bo") == "B"
