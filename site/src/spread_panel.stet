// What the asker sees beside their question: whom it has reached, and what happens next.
import calls
import icons { Icon }
import widgets/relative_time { RelativeTime }
import ../../share/limits { last_unattended_circle }
import ../../src/rows/handoff { Outcome }
import ../../src/rows/question { Pace }
import ../../src/spread { Circle, Spread }
import ./out_of_uses { taking_a_use }
import ./ripple { Ripple }

pub view SpreadPanel(id: Str, reach: Spread, may_widen: Bool) {
  live decision = calls.deciding_on(Int(reach.circles.size))
  live reached = reach.circles.sum(circle => circle.people.size)

  <aside class="card stack spread" aria-label="How far it has spread">
    <hgroup>
      <h2>"Reached {@reached.with_noun("colleague", "colleagues")}"</h2>
      <p>"Only you can see this."</p>
    </hgroup>
    <Ripple circles={reach.circles} may_widen={may_widen}/>
    if may_widen {
      <p class="muted pace"><NextStep pace={reach.pace} circles={reach.circles.size}/></p>
      if reach.pace is not :waiting {
        <button on.click={await taking_a_use(() => await Server.spread.widen(id, @decision.seen))}>
          <Icon name={icons.radar}/>"Send to the next few"
        </button>
      }
    }
    for circle in reach.circles { <CircleList circle={circle}/> }
  </aside>
}

view NextStep(pace: Pace, circles: Int) {
  match pace {
    :spreading(some(widens_at)) => {
      "Unless an answer comes, it will go further by itself "
      <RelativeTime at={widens_at}/>
      ", or sooner if everyone passes."
    }
    :spreading(none)
      if circles
        < last_unattended_circle => "It will go further by itself if everyone passes or runs out of time."
    :spreading(none) => "It will go further by itself if everyone passes."
    :waiting => "Nobody else is available now. It will go out as soon as someone is."
    :resting => "It has an answer, so it will only go further if you send it."
    :stopped => "Nobody has it. It has gone as far as it will by itself, but you can send it on."
  }
}

view CircleList(circle: Circle) {
  <div class="circle">
    <div class="row">
      <h3>"Circle {circle.number}"</h3>
      <small class="muted end"><RelativeTime at={circle.sent_at} is_past={true}/></small>
    </div>
    <ul>
      for person in circle.people {
        <li>
          <span>"{person.name} "</span>
          <OutcomeStatus outcome={person.outcome}/>
          if person.note is some(note) { <q class="muted">{note}</q> }
        </li>
      }
    </ul>
  </div>
}

view OutcomeStatus(outcome: Outcome) {
  match outcome {
    :holding => <span class="status primary">"Has it"</span>
    :answered => <span class="status success">"Answered"</span>
    :passed => <span class="status">"Passed"</span>
    :no_reply => <span class="status">"No reply"</span>
    :away => <span class="status">"Away"</span>
    :released => <span class="status">"No longer has it"</span>
  }
}
