// One chapter of one student's record, verse by verse.
import ../../share/chain { Placed }
import ../../share/joins { open_joins, verses_heard }
import ../../share/stretches { Span }
import ../../src/chapters
import ../../src/register
import ../../src/students
import ./beads { Beads }
import ./join_views { OpenJoins }
import ./layout { Shell }
import ./record_frame { RecordFrame }
import ./recording_dialog { Prefill, prefill_for }
import ./threads { Neighbors }
import ./wording

view VersesScreen(
  student_id: Text,
  chapter_id: Text,
  edit cursor: Text = "",
) at "/students/{student_id}/{chapter_id}" in Shell {
  live record = await Server.students.record(student_id)
  live status = await Server.students.status(student_id)
  live page = await Server.register.of_student(student_id, chapter_id, @cursor)
  live chapter = await Server.chapters.one(chapter_id)
  var recording: Prefill? = none

  // If it has just been removed, the query for it is refused too.
  placed = @record.chain.chapters.get(chapter_id) else return

  <title>"{@chapter.name} · {@record.name}"</title>
  <RecordFrame
    record={@record}
    status={@status}
    page={@page}
    cursor={edit @cursor}
    recording={edit @recording}
    chapter_id={chapter_id}
  >
    view heading() {
      <p><a href="/students/{student_id}">"← {@record.name}"</a></p>
      <h1>{@chapter.name}</h1>
      <p class="summary">{summary(placed, @record.stretches)}</p>
    }

    <div class="columns">
      <section class="wide">
        <h2>"Verse by verse"</h2>
        <div class="row neighbors"><Neighbors record={@record} placed={placed}/></div>
        <Beads
          placed={placed}
          stretches={@record.stretches}
          may_pick={@status.may_record}
          on.pick={@recording = Prefill { chapter_id, verses: value }}
        />
      </section>
      <section>
        <OpenJoins
          chain={@record.chain}
          joins={open_joins(@record.stretches).filter(it => it.bridge().overlaps(placed.span()))}
          may_record={@status.may_record}
          on.record={@recording = prefill_for(@record.chain, value.bridge())}
        />
      </section>
    </div>
  </RecordFrame>
}

fn summary(placed: Placed, stretches: [Span]) -> Text {
  (total, parts) = (wording.verses(placed.chapter.verse_count), placed.parts_of(stretches))
  if placed.is_whole_in(stretches) { return "All {total}, joined from first to last" }
  if parts.is_empty() { return "None of its {total} heard yet" }
  "{verses_heard(parts)} of {total} heard, in {parts.size.with_noun("stretch", "stretches")}"
}
