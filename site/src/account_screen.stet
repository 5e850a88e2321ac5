// A user's own account.
import editing { Draft }
import widgets/toasts
import ../../src/account
import ../../src/contacts { ContactDetails }
import ./layout { Field, Shell }

view AccountScreen() at "/account" in Shell {
  live me = await Server.account.me()
  live details = await Server.contacts.mine()

  <title>"Your account"</title>
  <header><h1>"Your account"</h1></header>
  <div class="with-aside">
    <ContactForm saved={@details}/>
    <div class="stack">
      <NameForm saved={@me.name} is_confirmed={@me.is_name_confirmed}/>
      <PasswordForm/>
    </div>
  </div>
}

view ContactForm(saved: ContactDetails) {
  var draft = Draft.of(saved)

  <form
    class="card"
    edits={edit @draft}
    key={1}
    on.submit={
      await Server.contacts.save(form)
      toasts.show("Your contact details have been saved.", kind: :success)
    }
  >
    <hgroup>
      <h2>"Contact details"</h2>
      <p class="muted">
        "These stay hidden until a request is accepted. Your mentor or mentee then sees them until the mentoring is finished."
      </p>
    </hgroup>
    <Field
      label="Email"
      type="email"
      autocomplete="email"
      placeholder="The address that you sign in with"
      value={edit @draft.email}
    />
    <Field label="Phone" type="tel" autocomplete="tel" value={edit @draft.phone}/>
    <Field
      label="Best way to reach you"
      placeholder="Such as “Text me, on weekday evenings”"
      value={edit @draft.note}
    />
    <button class="primary">"Save contact details"</button>
  </form>
}

view NameForm(saved: account.UserName, is_confirmed: Bool) {
  var draft = Draft.of(saved)

  <form class="card" edits={edit @draft} key={1} on.submit={await Server.account.rename(form)}>
    <h2>"How others know you"</h2>
    <Field label="Name" autocomplete="name" value={edit @draft} required/>
    if is_confirmed {
      <p class="alert warning">
        "An admin has confirmed your name. Any change ends that, even if you change it back."
      </p>
    } else {
      <p class="muted">
        "Your name isn't confirmed. If an admin confirms it, any change will end that, even if you change it back."
      </p>
    }
    <button>"Save name"</button>
  </form>
}

view PasswordForm() {
  var is_changed = false

  <form
    class="card"
    on.submit={
      @is_changed = false
      await Server.account.change_password(form)
      form.reset()
      @is_changed = true
    }
  >
    <h2>"Signing in"</h2>
    <Field
      label="Current password"
      name="old_password"
      type="password"
      required
      autocomplete="current-password"
    />
    <Field
      label="New password"
      name="new_password"
      type="password"
      required
      autocomplete="new-password"
    />
    <button>"Change password"</button>
    <p role="status">
      if @is_changed { "Your password has been changed." }
    </p>
  </form>
}
