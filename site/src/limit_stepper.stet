import icons { Icon }
import ../../share/limits { Limit, LimitStep, after_step, highest_limit }
import ../../src/preferences

// Shows how many open questions the person will hold, counting the steps that are on their way.
// A step isn't awaited, since a button drops its presses while it waits.
pub view LimitStepper(saved: Limit) {
  live limit = after_steps(saved, Server.preferences.step_limit.pending.map(it => it.args.step))

  <div class="limit row" role="group" aria-label="My limit">
    "Hold up to"
    <button
      class="icon small"
      aria-label="Lower my limit"
      disabled={@limit == 0}
      on.click={Server.preferences.step_limit(:down)}
    >
      <Icon name={icons.minus}/>
    </button>
    <output class="number">"{@limit}"</output>
    <button
      class="icon small"
      aria-label="Raise my limit"
      disabled={@limit == highest_limit}
      on.click={Server.preferences.step_limit(:up)}
    >
      <Icon name={icons.plus}/>
    </button>
  </div>
}

fn after_steps(saved: Limit, steps: [LimitStep]) -> Limit {
  var limit = saved
  for step in steps { limit = after_step(limit, step) }
  limit
}
