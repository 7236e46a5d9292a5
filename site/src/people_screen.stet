// The teachers' list of accounts.
import ../../src/people { Name, Username }
import ../../src/roles { Role }
import ./layout { Field, Layout }

view PeopleScreen() at "/people" in Layout {
  live everyone = await Server.people.list()
  var code: Text? = none

  <title>"People"</title>
  <h1>"People"</h1>
  <ul class="list">
    for person in @everyone { <li>"{person.name} ({person.username})"</li> }
  </ul>
  <form
    class="card"
    on.submit={
      @code = await Server.people.add(form)
      form.reset()
    }
  >
    <Field label="Name" name="name" required autocomplete="off"/>
    <Field label="Username" name="username" required autocomplete="off"/>
    <label>
      "Role"
      <select name="role">
        for role in Role.all { <option value={role}>{role.name}</option> }
      </select>
    </label>
    <button class="primary">"Add"</button>
  </form>
  if @code is some(code) { <p class="slip"><span class="code">{code}</span></p> }
}
