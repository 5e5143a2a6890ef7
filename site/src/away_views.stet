// Saying that one is away, and being told so.
import locale
import time
import ../../src/away
import ../../src/rows/helper { Away }

// Goes at the top of every screen, and is only drawn for someone who is away.
pub view AwayBanner(absence: Away?) {
  current = absence else return

  <div class="alert warning away-banner" role="status">
    <span>
      match current {
        :until(day, _) => "You're away until {locale.date(day, :full)}."
        :after_two_misses => "You're away until you say that you're back, since two questions ran out in your inbox."
      }
    </span>
    <button class="small" on.click={await Server.away.come_back()}>"I'm back"</button>
  </div>
}

pub view AwayForm(is_away: Bool, on.close) {
  fn save(day: time.Date) {
    await Server.away.until(locale.zone_name() else "", day)
    await on.close()
  }

  <form class="card away-form" on.submit={await save(form)}>
    <p>
      if not is_away {
        "Your inbox empties now, and its questions won't come back. "
      }
      "You won't be handed any until the start of the day that you choose."
    </p>
    <div><label>"Back on" <input name="day" type="date" required autofocus/></label></div>
    <footer>
      <button type="button" on.click={on.close()}>"Cancel"</button>
      <button class="primary">
        if is_away { "Save" } else { "Mark me as away" }
      </button>
    </footer>
  </form>
}
