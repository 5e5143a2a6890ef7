import icons { Icon }
import ../../share/limits { Limit, highest_limit }
import ../../src/preferences

// Shows how many open questions the person will hold, and saves each step up or down.
pub view LimitStepper(limit: Limit) {
  fn step(change: Int) {
    if Limit.of(limit + change) is some(next) { await Server.preferences.set_limit(next) }
  }

  <div class="limit row" role="group" aria-label="My limit">
    "Hold up to"
    <button
      class="icon small"
      aria-label="Lower my limit"
      disabled={limit == 0}
      on.click={await step(-1)}
    >
      <Icon name={icons.minus}/>
    </button>
    <output class="number">"{limit}"</output>
    <button
      class="icon small"
      aria-label="Raise my limit"
      disabled={limit == highest_limit}
      on.click={await step(1)}
    >
      <Icon name={icons.plus}/>
    </button>
  </div>
}
