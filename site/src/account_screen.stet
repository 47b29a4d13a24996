// A user's own account.
import ../../src/account
import ./form_parts { Field }
import ./layout { Shell }
import ./words { say }

view AccountScreen() at "/account" in Shell {
  live me = await Server.account.me()
  var is_changed = false

  <title>{say(:your_account)}</title>
  <hgroup><h1>{say(:your_account)}</h1><p><bdi>{@me.name}</bdi></p></hgroup>
  <form
    class="card short-form"
    on.submit={
      @is_changed = false
      await Server.account.change_password(form)
      form.reset()
      @is_changed = true
    }
  >
    <Field
      label={say(:current_password)}
      name="old_password"
      type="password"
      required
      autocomplete="current-password"
    />
    <Field
      label={say(:new_password)}
      name="new_password"
      type="password"
      required
      autocomplete="new-password"
    />
    <button class="primary">{say(:change_password)}</button>
    <p role="status">
      if @is_changed { {say(:password_changed)} }
    </p>
  </form>
}
