// Signing in, which loads the page afresh at the same address.
import ../../src/account
import ./form_parts { Field }
import ./words { say }

pub view SignInForm() {
  <form class="card sign-in" on.submit={await Server.account.sign_in(form)}>
    <hgroup>
      <h1>{say(:welcome)}</h1>
      <p>{say(:tagline)}</p>
    </hgroup>
    <Field label={say(:email)} name="email" type="email" required autocomplete="username"/>
    <Field
      label={say(:password)}
      name="password"
      type="password"
      required
      autocomplete="current-password"
    />
    <button class="primary">{say(:sign_in)}</button>
    // This loads a new page, so that SignInAgain doesn't stay over it.
    <a href="/forgot-password" rel="external">{say(:forgot_password)}</a>
  </form>
}

// For a session that ends while a screen is open. The same member signs in with no reload.
pub view SignInAgain() {
  // Escape does nothing, since there's no screen to go back to.
  <dialog aria-label={say(:sign_in_again)} class="sign-in-again" on.cancel={}>
    <SignInForm/>

    // This follows the form so that it doesn't get the focus, where a typed space would press it.
    <div class="row">
      <p>{say(:session_ended)}</p>
      <button class="end" on.click={Nav.reload()}>{say(:start_again)}</button>
    </div>
  </dialog>
}
