// A page of entries, from which those who may can strike one out or move it.
import locale
import widgets/dialog
import ../../src/entries
import ../../src/register { EntryPage, Listing, Named, ShownMove }
import ./layout { Field }
import ./move_dialog { MoveDialog }
import ./wording { Passage }

// The school's register names each student, and links to each listener's other entries.
pub view EntryList(page: EntryPage, edit cursor: Text, is_register: Bool = false) {
  // Each is the entry as it was when its dialog opened. Its row may change or go meanwhile.
  var striking: Listing? = none
  var moving: Listing? = none

  if page.listings.is_empty() {
    <p class="empty">
      if @cursor == "" { "There are no entries yet." } else { "There are no older entries." }
    </p>
  }
  <ul class="list entries">
    for listed in page.listings {
      <ListingRow
        listed={listed}
        is_register={is_register}
        on.strike={@striking = listed}
        on.move={@moving = listed}
      />
    }
  </ul>
  <div class="row">
    if @cursor != "" { <button on.click={@cursor = ""}>"Newest entries"</button> }
    if page.next is some(next) {
      <button class="end" on.click={@cursor = next}>"Older entries"</button>
    }
  </div>
  if @striking is some(entry) {
    <StrikeDialog entry={entry} on.close={@striking = none}/>
  }
  if @moving is some(entry) {
    <MoveDialog entry={entry} on.close={@moving = none}/>
  }
}

view ListingRow(listed: Listing, is_register: Bool, on.strike, on.move) {
  <li
    tabindex="-1"
    class.struck={listed.kind is :struck_out(_)}
    class.line={listed.kind is :line(_)}
  >
    <div>
      <span class="what">
        if is_register { <StudentLink student={listed.student}/> " · " }
        <a href="/students/{listed.student.id}/{listed.verses.from.chapter_id}">
          <Passage citation={listed.verses}/>
        </a>
      </span>
      <small>
        "Heard by "
        if is_register {
          <a href="/register?listener={listed.listener.id}">{listed.listener.name}</a>
        } else {
          {listed.listener.name}
        }
        " on {locale.date_time(listed.heard_at)}"
      </small>
      if listed.kind is :line(move) {
        <small class="line-move">
          "Moved away by {move.by_name} on {locale.date_time(move.at)}"
        </small>
      }
      for move in listed.moves { <MoveNote move={move}/> }
      if listed.kind is :struck_out(strike) {
        <small class="strike">
          "Struck out by {strike.by_name} on {locale.moment_date(strike.at)}"
          if not strike.reason.is_blank() { ": " <bdi>{strike.reason}</bdi> }
        </small>
      }
    </div>
    if listed.kind is :standing(may_correct) and may_correct {
      <span class="row end corrections">
        <button
          class="ghost small"
          aria-label="Wrong student for {listed.verses.text()}"
          on.click={on.move()}
        >
          "Wrong student"
        </button>
        <button
          class="ghost small"
          aria-label="Strike out {listed.verses.text()}"
          on.click={on.strike()}
        >
          "Strike out"
        </button>
      </span>
    }
  </li>
}

view MoveNote(move: ShownMove) {
  <small>
    if move.route is some(route) {
      "Moved by " <bdi>{move.by_name}</bdi> " on {locale.date_time(move.at)}, "
      if route.from is some(from) { "from " <StudentLink student={from}/> " " }
      "to " <StudentLink student={route.to}/>
    } else {
      "Moved by {move.by_name} on {locale.date_time(move.at)}"
    }
  </small>
}

view StudentLink(student: Named) {
  <a href="/students/{student.id}"><bdi>{student.name}</bdi></a>
}

view StrikeDialog(entry: Listing, on.close) {
  <dialog.Dialog aria-label="Strike out an entry" on.close={on.close()}>
    <form
      key={entry.id}
      on.submit={
        // allow(unchecked-edit): the reason starts blank, and an entry is only struck out once.
        await Server.entries.strike_out(entry.id, form, seen_move_id: entry.moves.last()?.id)
        on.close()
      }
    >
      <hgroup>
        <h2>"Strike out " <Passage citation={entry.verses}/> "?"</h2>
        <p>
          "It will stay in {entry.student.name}'s record with a line through it, and any join that rests on it alone will come apart. This can't be undone."
        </p>
      </hgroup>
      <Field
        label="Reason, which the student will see (optional)"
        name="reason"
        autocomplete="off"
        dir="auto"
      />
      <footer>
        <button type="button" on.click={on.close()}>"Keep it"</button>
        <button class="danger">"Strike it out"</button>
      </footer>
    </form>
  </dialog.Dialog>
}
