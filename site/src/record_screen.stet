// One student's record, as they and their listeners see it.
import icons { Icon }
import ../../share/joins { Progress, suggest }
import ../../src/account
import ../../src/chapters
import ../../src/register
import ../../src/students
import ./chapter_strip { ChapterStrip }
import ./entry_list { EntryList }
import ./join_views { OpenJoins, Suggestion }
import ./layout { ClosedNotice, Shell }
import ./recording_dialog { Prefill, RecordingDialog, prefill_for }
import ./wording

view RecordScreen(student_id: Text, edit cursor: Text = "") at "/students/{student_id}" in Shell {
  live record = await Server.students.record(student_id)
  live may_record = await Server.students.may_record(student_id)
  live is_closed = await Server.students.is_closed(student_id)
  live me = await Server.account.me()
  live page = await Server.register.of_student(student_id, none, @cursor)
  live all_chapters = await Server.chapters.list()
  var recording: Prefill? = none

  <title>{@record.name}</title>
  <header>
    <hgroup>
      <h1>{@record.name}</h1>
      <p>
        if student_id == @me.id {
          "What you've recited from memory, without a slip"
        } else {
          "Heard from memory, without a slip"
        }
      </p>
    </hgroup>
    if @may_record {
      <button class="primary" on.click={@recording = Prefill {}}>
        <Icon name={icons.ear}/>"Record a recitation"
      </button>
    }
  </header>

  if @is_closed { <ClosedNotice/> }
  if suggest(@record.chapters) is some(join) {
    <Suggestion join={join} may_record={@may_record} on.record={@recording = prefill_for(value)}/>
  }
  <Totals chapters={@record.chapters}/>
  <div class="columns">
    <section class="wide"><Chapters student_id={student_id} chapters={@record.chapters}/></section>
    <section>
      <OpenJoins
        joins={@record.chapters.flat_map(it => it.open_joins())}
        may_record={@may_record}
        on.record={@recording = prefill_for(value)}
      />
    </section>
  </div>
  <section>
    <h2>"Entries"</h2>
    <EntryList page={@page} cursor={edit @cursor}/>
  </section>

  if @recording is some(prefill) {
    <RecordingDialog
      record={@record}
      chapters={@all_chapters}
      prefill={prefill}
      on.close={@recording = none}
    />
  }
}

view Totals(chapters: [Progress]) {
  live lengths = chapters.flat_map(it => it.stretches.map(stretch => stretch.length()))

  <dl class="stats">
    <div><dt>"Verses heard"</dt><dd>{chapters.sum(it => it.verses_heard()).with_commas()}</dd></div>
    <div><dt>"Unheard joins"</dt><dd>"{chapters.sum(it => it.open_joins().size)}"</dd></div>
    <div><dt>"Longest stretch"</dt><dd>{wording.verses(@lengths.max() else 0)}</dd></div>
    <div><dt>"Whole chapters"</dt><dd>"{chapters.count(it => it.is_whole())}"</dd></div>
  </dl>
}

// Whole chapters take little room, since a student may have a hundred of them.
view Chapters(student_id: Str, chapters: [Progress]) {
  live whole = chapters.filter(it => it.is_whole())

  <h2>"Unbroken stretches"</h2>
  if chapters.is_empty() {
    <p class="empty">
      "Nothing has been heard yet. The first clean recitation begins the first stretch."
    </p>
  }
  for progress in chapters if not progress.is_whole() {
    <ChapterStrip student_id={student_id} progress={progress}/>
  }
  if not @whole.is_empty() {
    <h3>"Joined from first verse to last"</h3>
    <div class="row whole-chapters">
      for progress in @whole {
        <a class="button small" href="/students/{student_id}/{progress.chapter_id}">
          <Icon name={icons.check} class="success"/>
          {progress.chapter.name}
        </a>
      }
    </div>
  }
}
