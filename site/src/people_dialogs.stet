// Adding someone, changing their name, and the slip that they sign in with.
import browser
import editing { Draft }
import widgets/dialog
import ../../src/people { Name, Person, Username }
import ../../src/roles { Role }
import ./layout { Field }

pub data Slip { name: Text, username: Text, code: Text }

pub view AddPersonDialog(on.slip: Slip, on.close) {
  action add(name: Name, username: Username, role: Role) {
    skip if running

    code = await Server.people.add(name, username, role)
    await on.slip(Slip { name, username, code })
  }

  <dialog.AlertDialog aria-label="New person" on.close={on.close()}>
    <form on.submit={add(form)}>
      <h2>"New person"</h2>
      <Field label="Full name" name="name" required autocomplete="off" dir="auto"/>
      <Field
        label="Username to sign in with"
        name="username"
        required
        autocomplete="off"
        autocapitalize="none"
      />
      <label>
        "Their role"
        <select name="role">
          <option value="student">"Student"</option>
          <option value="senior">"Senior, who also hears others"</option>
          <option value="teacher">"Teacher, who can do all that you can"</option>
        </select>
      </label>
      <footer>
        <button type="button" on.click={on.close()}>"Cancel"</button>
        <button class="primary">"Add"</button>
      </footer>
    </form>
  </dialog.AlertDialog>
}

pub view RenameDialog(person: Person, on.close) {
  var draft = Draft.of(person.name)

  <dialog.Dialog aria-label="Change name" on.close={on.close()}>
    <form
      edits={edit @draft}
      key={person.id}
      on.submit={
        await Server.people.rename(person.id, form)
        on.close()
      }
    >
      <h2>"Change name"</h2>
      <Field label="Full name" value={edit @draft} required dir="auto"/>
      <footer>
        <button type="button" on.click={on.close()}>"Cancel"</button>
        <button class="primary">"Save"</button>
      </footer>
    </form>
  </dialog.Dialog>
}

pub view SlipDialog(slip: Slip, on.close) {
  var origin = browser.window.origin

  <dialog.AlertDialog aria-label="Sign-in slip" on.close={on.close()}>
    <div class="slip stack">
      <h2>"For {slip.name}"</h2>
      <p>
        "Open "
        <strong>"{@origin}/welcome"</strong>
        " within a week, and choose a password with this code."
      </p>
      <p class="code">{slip.code}</p>
      <p>"Then sign in with the username " <strong>{slip.username}</strong> "."</p>
      <div class="row not-printed">
        <small class="muted">"The code is shown only once."</small>
        <button class="end" on.click={Window.print()}>"Print"</button>
        <button class="primary" on.click={on.close()}>"Done"</button>
      </div>
    </div>
  </dialog.AlertDialog>
}
