// Every entry in the school, or every entry by one listener.
import ../../src/account
import ../../src/register
import ./entry_list { EntryList }
import ./layout { Shell }

view RegisterScreen(listener: Text? = none, edit cursor: Text = "") at "/register" in Shell {
  live page = await Server.register.of_school(listener, @cursor)
  live me = await Server.account.me()

  <title>"Register"</title>
  <header>
    <hgroup>
      <h1>"Register"</h1>
      if listener is none {
        <p>"Every entry in the school, newest first"</p>
      } else if @page.listings.first() is some(newest) {
        <p>"Only the entries by {newest.listener.name}"</p>
      }
    </hgroup>
    if listener is none {
      <a class="button" href="/register?listener={@me.id}">"Only mine"</a>
    } else {
      <a class="button" href="/register">"Show everyone's"</a>
    }
  </header>
  <EntryList page={@page} cursor={edit @cursor} is_register={true}/>
}
