// Where someone chooses a password, with the code on their slip.
import ../../src/account
import ./layout { Entrance, Field, Layout }

view WelcomeScreen() at "/welcome" in Layout {
  <title>"Choose a password"</title>
  <Entrance><PasswordForm/></Entrance>
}

view PasswordForm() {
  var is_set = false

  <div class="card stack sign-in">
    <h2>"Choose a password"</h2>
    if @is_set {
      <p role="status">"Your password has been set."</p>
      // Someone else may be signed in on this browser.
      <button class="primary" autofocus on.click={Server.sign_out("/")}>"Sign in with it"</button>
    } else {
      <form
        on.submit={
          await Server.account.choose_password(form)
          @is_set = true
        }
      >
        <Field
          label="Code"
          name="code"
          required
          autocomplete="one-time-code"
          data-never-store=""
          autofocus
        />
        <Field
          label="New password"
          name="password"
          type="password"
          required
          autocomplete="new-password"
        />
        <button class="primary">"Set password"</button>
        <a href="/">"Back"</a>
      </form>
    }
  </div>
}
