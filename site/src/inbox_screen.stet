// The first screen: the questions that a person has been handed, and their limit.
import ../../src/preferences
import ./layout { Shell }
import ./limit_stepper { LimitStepper }

view InboxScreen() at "/" in Shell {
  live choices = await Server.preferences.mine()

  <title>"Inbox"</title>
  <header>
    <h1>"Inbox"</h1>
    <LimitStepper limit={@choices.limit}/>
  </header>
}
