// The form in which an entry is moved to the student who really recited.
import locale
import widgets/combobox
import widgets/dialog
import widgets/toasts
import ../../share/citations { isolated }
import ../../src/entries
import ../../src/register { Listing, Named }
import ../../src/roster
import ./student_search
import ./wording { Passage }

pub view MoveDialog(entry: Listing, on.close) {
  var search = ""
  live students = Server.roster.names()
  live options = @students.map(all => options_for(entry, all, @search))

  action save(student_id: Text) {
    skip if running

    name = @students?.first_where(it => it.id == student_id)?.name else "that student"
    await Server.entries.move(entry.id, student_id, entry.moves.last()?.id)
    toasts.show("Moved {entry.verses.text()} to {isolated(name)}.", kind: :success)
    await on.close()
  }

  <dialog.Dialog aria-label="Move an entry" on.close={on.close()}>
    <form key={entry.id} on.submit={save(form)}>
      <hgroup>
        <h2>"Who recited " <Passage citation={entry.verses}/> "?"</h2>
        <p>
          "It will count for them, and no longer for " <bdi>{entry.student.name}</bdi>
          ". It will still say that " <bdi>{entry.listener.name}</bdi>
          " heard it on {locale.date_time(entry.heard_at)}."
        </p>
      </hgroup>
      // Enter only picks. Once a whole name had been typed, it would otherwise confirm too.
      <div on.keydown.enter={event.prevent_default()}>
        <label>
          "The right student"
          <combobox.SearchableSelect
            name="student_id"
            options={@options}
            mode={:auto_highlight}
            no_options="It can't be moved to anyone of that name."
            not_an_option="Choose one of the students."
            on.search={@search = value}
            style.width="100%"
            placeholder="Type their name"
            required
            autofocus
          />
        </label>
      </div>
      <footer>
        <button type="button" on.click={on.close()}>"Cancel"</button>
        <button class="primary">"Move it"</button>
      </footer>
    </form>
  </dialog.Dialog>
}

// An entry can't go to the student who has it, or to its listener.
fn options_for(entry: Listing, students: [Named], typed: Str) -> List<combobox.Option> {
  others = students.filter(it => it.id != entry.student.id and it.id != entry.listener.id)
  student_search.matches(others, typed)
    .map(it => combobox.Option { value: it.id, label: student_search.label(it) })
}
