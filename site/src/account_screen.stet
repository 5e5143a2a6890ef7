// A user's own account.
import editing { Draft }
import widgets/toasts
import ../../src/account { UserName }
import ../../src/preferences
import ./layout { Field, Shell }

view AccountScreen() at "/account" in Shell {
  live me = await Server.account.me()
  live choices = await Server.preferences.mine()
  live wants_mail =
    Server.preferences.set_wants_mail.pending.last()?.args.wants_mail else @choices.wants_mail

  <title>"Your account"</title>
  <h1>"Your account"</h1>
  <div class="stack settings">
    <NameForm name={@me.name}/>
    <div class="card">
      <label>
        <input
          type="checkbox"
          role="switch"
          checked={@wants_mail}
          on.change={Server.preferences.set_wants_mail(checked)}
        />
        "Email me about questions, answers and comments"
      </label>
    </div>
    <PasswordForm/>
  </div>
}

view NameForm(name: UserName) {
  var draft = Draft.of(name)

  <form
    class="card"
    edits={edit @draft}
    key={"name"}
    on.submit={
      await Server.account.rename(form)
      toasts.show("Your name has been saved.", kind: :success)
    }
  >
    <div><label>"Your name" <input value={edit @draft} required autocomplete="name"/></label></div>
    <button>"Save name"</button>
  </form>
}

view PasswordForm() {
  var is_changed = false

  <form
    class="card"
    on.submit={
      @is_changed = false
      await Server.account.change_password(form)
      form.reset()
      @is_changed = true
    }
  >
    <Field
      label="Current password"
      name="old_password"
      type="password"
      required
      autocomplete="current-password"
    />
    <Field
      label="New password"
      name="new_password"
      type="password"
      required
      autocomplete="new-password"
    />
    <button>"Change password"</button>
    <p role="status">
      if @is_changed { "Your password has been changed." }
    </p>
  </form>
}
