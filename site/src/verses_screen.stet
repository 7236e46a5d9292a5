// One chapter of one student's record, verse by verse.
import icons { Icon }
import ../../share/joins { Progress }
import ../../src/chapters
import ../../src/register
import ../../src/students
import ./beads { Beads }
import ./entry_list { EntryList }
import ./join_views { OpenJoins }
import ./layout { ClosedNotice, Shell }
import ./recording_dialog { Prefill, RecordingDialog, prefill_for }
import ./wording

view VersesScreen(
  student_id: Text,
  chapter_id: Text,
  edit cursor: Text = "",
) at "/students/{student_id}/{chapter_id}" in Shell {
  live record = await Server.students.record(student_id)
  live may_record = await Server.students.may_record(student_id)
  live is_closed = await Server.students.is_closed(student_id)
  live page = await Server.register.of_student(student_id, chapter_id, @cursor)
  live all_chapters = await Server.chapters.list()
  live chapter = await Server.chapters.one(chapter_id)
  live progress = @record.chapters.first_where(it => it.chapter_id == chapter_id)
    else Progress { chapter_id, chapter: @chapter, stretches: [] }
  var recording: Prefill? = none

  <title>"{@chapter.name} · {@record.name}"</title>
  <header>
    <hgroup>
      <p><a href="/students/{student_id}">"← {@record.name}"</a></p>
      <h1>{@chapter.name}</h1>
      <p class="summary">{summary(@progress)}</p>
    </hgroup>
    if @may_record {
      <button class="primary" on.click={@recording = Prefill { chapter_id }}>
        <Icon name={icons.ear}/>"Record a recitation"
      </button>
    }
  </header>

  if @is_closed { <ClosedNotice/> }
  <div class="columns">
    <section class="wide">
      <h2>"Verse by verse"</h2>
      <Beads
        progress={@progress}
        may_pick={@may_record}
        on.pick={@recording = Prefill { chapter_id, verses: value }}
      />
    </section>
    <section>
      <OpenJoins
        joins={@progress.open_joins()}
        may_record={@may_record}
        on.record={@recording = prefill_for(value)}
      />
    </section>
  </div>
  <section>
    <h2>"Entries"</h2>
    <EntryList page={@page} cursor={edit @cursor}/>
  </section>

  if @recording is some(prefill) {
    <RecordingDialog
      record={@record}
      chapters={@all_chapters}
      prefill={prefill}
      on.close={@recording = none}
    />
  }
}

fn summary(progress: Progress) -> Text {
  total = wording.verses(progress.chapter.verse_count)
  if progress.is_whole() { return "All {total}, joined from first to last" }
  if progress.stretches.is_empty() { return "None of its {total} heard yet" }
  "{progress.verses_heard()} of {total} heard, in {progress.stretches.size.with_noun("stretch", "stretches")}"
}
