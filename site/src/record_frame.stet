// What goes round a student's record, and round one chapter of it. Only a screen can await a query,
// so each passes in the results.
import icons { Icon }
import ../../src/register { EntryPage }
import ../../src/students { Record, Status }
import ./entry_list { EntryList }
import ./recording_dialog { Prefill, RecordingDialog }

// The form for recording is open while `recording` is set. The button opens it at `chapter_id`.
pub view RecordFrame(
  record: Record,
  status: Status,
  page: EntryPage,
  edit cursor: Text,
  edit recording: Prefill?,
  chapter_id: Text? = none,
  heading: view(),
  children: view(),
) {
  <header>
    <hgroup>heading()</hgroup>
    if status.may_record {
      <button class="primary" on.click={@recording = Prefill { chapter_id }}>
        <Icon name={icons.ear}/>"Record a recitation"
      </button>
    }
  </header>

  if status.is_closed {
    <p class="alert">"This student's account is closed, so nothing more can be recorded."</p>
  }
  children()
  <section>
    <h2>"Entries"</h2>
    <EntryList page={page} cursor={edit @cursor}/>
  </section>

  if @recording is some(prefill) {
    <RecordingDialog record={record} prefill={prefill} on.close={@recording = none}/>
  }
}
