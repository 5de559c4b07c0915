// A user's own account.
import editing { Draft }
import widgets/toasts
import ../../src/account
import ../../src/announcements
import ./layout { Field, Shell }

view AccountScreen() at "/account" in Shell {
  live me = await Server.account.me()
  live wants_mail = await Server.announcements.is_wanted()

  <title>"Your account"</title>
  <header>
    <h1>"Your account"</h1>
    <button on.click={Server.sign_out("/")}>"Sign out"</button>
  </header>
  <label class="card short-form">
    <input
      type="checkbox"
      role="switch"
      checked={@wants_mail}
      on.change={await Server.announcements.set_wanted(checked)}
    />
    "Email me when my box is posted or changed"
  </label>
  <NameForm name={@me.name}/>
  <PasswordForm/>
}

view NameForm(name: account.UserName) {
  var draft = Draft.of(name)

  <form
    class="card short-form"
    edits={edit @draft}
    key={1}
    on.submit={
      await Server.account.rename(form)
      toasts.show("Your name has been saved.", kind: :success)
    }
  >
    <Field label="Name" value={edit @draft} required autocomplete="name"/>
    <p class="muted">"Packers know your box by this, so use your full name."</p>
    <button>"Save name"</button>
  </form>
}

view PasswordForm() {
  var is_changed = false

  <form
    class="card short-form"
    on.submit={
      @is_changed = false
      await Server.account.change_password(form)
      form.reset()
      @is_changed = true
    }
  >
    <Field
      label="Current password"
      name="old_password"
      type="password"
      required
      autocomplete="current-password"
    />
    <Field
      label="New password"
      name="new_password"
      type="password"
      required
      autocomplete="new-password"
    />
    <button>"Change password"</button>
    <p role="status">
      if @is_changed { "Your password has been changed." }
    </p>
  </form>
}
