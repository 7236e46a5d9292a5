// One chapter of one student's record, verse by verse.
import icons { Icon }
import ../../share/joins { open_joins, verses_heard }
import ../../share/chain { Placed }
import ../../share/stretches { Span }
import ../../src/chapters
import ../../src/register
import ../../src/students
import ./beads { Beads }
import ./entry_list { EntryList }
import ./join_views { OpenJoins }
import ./layout { ClosedNotice, Shell }
import ./recording_dialog { Prefill, RecordingDialog, prefill_for }
import ./threads { Neighbors }
import ./wording

view VersesScreen(
  student_id: Text,
  chapter_id: Text,
  edit cursor: Text = "",
) at "/students/{student_id}/{chapter_id}" in Shell {
  live record = await Server.students.record(student_id)
  live may_record = await Server.students.may_record(student_id)
  live is_closed = await Server.students.is_closed(student_id)
  live page = await Server.register.of_student(student_id, chapter_id, @cursor)
  live chapter = await Server.chapters.one(chapter_id)
  var recording: Prefill? = none

  // If it has just been removed, the query for it is refused too.
  placed = @record.chain.chapters.get(chapter_id) else return

  <title>"{@chapter.name} · {@record.name}"</title>
  <header>
    <hgroup>
      <p><a href="/students/{student_id}">"← {@record.name}"</a></p>
      <h1>{@chapter.name}</h1>
      <p class="summary">{summary(placed, @record.stretches)}</p>
    </hgroup>
    if @may_record {
      <button class="primary" on.click={@recording = Prefill { chapter_id }}>
        <Icon name={icons.ear}/>"Record a recitation"
      </button>
    }
  </header>

  if @is_closed { <ClosedNotice/> }
  <div class="columns">
    <section class="wide">
      <h2>"Verse by verse"</h2>
      <div class="row neighbors"><Neighbors record={@record} placed={placed}/></div>
      <Beads
        placed={placed}
        stretches={@record.stretches}
        may_pick={@may_record}
        on.pick={@recording = Prefill { chapter_id, verses: value }}
      />
    </section>
    <section>
      <OpenJoins
        chain={@record.chain}
        joins={open_joins(@record.stretches).filter(it => it.bridge().overlaps(placed.span()))}
        may_record={@may_record}
        on.record={@recording = prefill_for(@record.chain, value.bridge())}
      />
    </section>
  </div>
  <section>
    <h2>"Entries"</h2>
    <EntryList page={@page} cursor={edit @cursor}/>
  </section>

  if @recording is some(prefill) {
    <RecordingDialog record={@record} prefill={prefill} on.close={@recording = none}/>
  }
}

fn summary(placed: Placed, stretches: [Span]) -> Text {
  (total, parts) = (wording.verses(placed.chapter.verse_count), placed.parts_of(stretches))
  if placed.is_whole_in(stretches) { return "All {total}, joined from first to last" }
  if parts.is_empty() { return "None of its {total} heard yet" }
  "{verses_heard(parts)} of {total} heard, in {parts.size.with_noun("stretch", "stretches")}"
}
