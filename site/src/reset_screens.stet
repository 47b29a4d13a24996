// A form that asks for a link by email, and the form that a reset link or an invitation opens.
import router
import ../../src/reset
import ./form_parts { Field }
import ./layout { Doorway, Layout }
import ./words { say }

view ResetLayout(children: view()) in Layout { <Doorway>children()</Doorway> }

view ForgotPassword() at "/forgot-password" in ResetLayout {
  var is_sent = false

  <title>{say(:forgot_password)}</title>
  <h1>{say(:forgot_password)}</h1>
  <form
    class="card"
    on.submit={
      @is_sent = false
      await Server.reset.send_link(form)
      @is_sent = true
    }
  >
    <Field label={say(:email)} name="email" type="email" required autocomplete="email" autofocus/>
    <button class="primary">{say(:send_link)}</button>
    <p role="status">
      if @is_sent { {say(:link_sent)} }
    </p>
    <a href="/">{say(:back)}</a>
  </form>
}

// The mailed link is /reset#CODE. Opening a second one in the same tab changes only the code.
view ChoosePassword() at "/reset" in ResetLayout {
  var is_set = false

  <title>{say(:choose_password)}</title>
  <h1>{say(:choose_password)}</h1>
  if @is_set and router.fragment().is_empty() {
    <p role="status">{say(:password_set)}</p>
    // Someone else may be signed in on this browser.
    <button class="primary" autofocus on.click={Server.sign_out("/")}>
      {say(:sign_in_with_it)}
    </button>
  } else {
    <form
      class="card"
      on.submit={
        await Server.reset.set_password(router.fragment(), form)
        @is_set = true
        router.replace("/reset")
      }
    >
      <Field
        label={say(:password)}
        name="password"
        type="password"
        required
        autocomplete="new-password"
      />
      <button class="primary">{say(:set_password)}</button>
      <a href="/forgot-password">{say(:get_new_link)}</a>
    </form>
  }
}
