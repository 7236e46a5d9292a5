// One student's record, as they and their listeners see it.
import ../../share/chain { Chain }
import ../../share/joins { Join, open_joins, suggest, verses_heard }
import ../../share/stretches { Span }
import ../../src/account
import ../../src/register
import ../../src/students { Record }
import ./chapter_strip { ChapterStrip }
import ./join_views { OpenJoins, Suggestion }
import ./layout { Shell }
import ./record_frame { RecordFrame }
import ./recording_dialog { Prefill, prefill_for }
import ./short_list { ShortList }
import ./threads { WholeChapters }
import ./wording { Passage }

view RecordScreen(student_id: Text, edit cursor: Text = "") at "/students/{student_id}" in Shell {
  live record = await Server.students.record(student_id)
  live status = await Server.students.status(student_id)
  live me = await Server.account.me()
  live page = await Server.register.of_student(student_id, none, @cursor)
  live joins = open_joins(@record.stretches)
  var recording: Prefill? = none

  <title>{@record.name}</title>
  <RecordFrame
    record={@record}
    status={@status}
    page={@page}
    cursor={edit @cursor}
    recording={edit @recording}
  >
    view heading() {
      <h1>{@record.name}</h1>
      <p>
        if student_id == @me.id {
          "What you've recited from memory, without a slip"
        } else {
          "Heard from memory, without a slip"
        }
      </p>
    }

    if suggest(@record.stretches) is some(join) {
      <Suggestion
        chain={@record.chain}
        join={join}
        may_record={@status.may_record}
        on.record={@recording = prefill_for(@record.chain, value.bridge())}
      />
    }
    <Totals record={@record} join_count={@joins.size}/>
    <div class="columns">
      <section class="wide"><Chapters record={@record} joins={@joins}/></section>
      <section>
        <OpenJoins
          chain={@record.chain}
          joins={@joins}
          may_record={@status.may_record}
          on.record={@recording = prefill_for(@record.chain, value.bridge())}
        />
      </section>
    </div>
  </RecordFrame>
}

view Totals(record: Record, join_count: Int) {
  live longest = record.stretches.map(stretch => stretch.length()).max() else 0

  <dl class="stats">
    <div><dt>"Verses heard"</dt><dd>{verses_heard(record.stretches).with_commas()}</dd></div>
    <div><dt>"Unheard joins"</dt><dd>"{join_count}"</dd></div>
    <div><dt>"Longest stretch"</dt><dd>{wording.verses(@longest)}</dd></div>
    <div><dt>"Whole chapters"</dt><dd>"{record.chain.whole_chapters(record.stretches)}"</dd></div>
  </dl>
}

view Chapters(record: Record, joins: [Join]) {
  live begun =
    record.chain.chapters.values().filter(it => not it.parts_of(record.stretches).is_empty())
  live across = record.stretches.filter(it => wording.only_chapter(record.chain, it) is none)
  live whole = @begun.filter(it => it.is_whole_in(record.stretches))

  <h2>"Unbroken stretches"</h2>
  if @begun.is_empty() {
    <p class="empty">
      "Nothing has been heard yet. The first clean recitation begins the first stretch."
    </p>
  }
  if not @across.is_empty() {
    <AcrossChapters chain={record.chain} stretches={@across}/>
    if @whole.size < @begun.size { <h3>"Chapters that aren't whole yet"</h3> }
  }
  for placed in @begun if not placed.is_whole_in(record.stretches) {
    <ChapterStrip record={record} placed={placed} open_joins={joins}/>
  }
  if not @whole.is_empty() {
    <h3>"Joined from first verse to last"</h3>
    <WholeChapters record={record} whole={@whole}/>
  }
}

// The stretches that run from one chapter into another, in the Quran's order.
view AcrossChapters(chain: Chain, stretches: [Span]) {
  <h3>"Across chapters"</h3>
  <ShortList items={stretches} show_all="Show all {stretches.size} stretches">
    view list(shown) {
      <ul class="list across">
        for stretch in shown key stretch.first {
          <li>
            <div><Passage citation={chain.cite(stretch)}/></div>
            <small class="muted">{wording.verses(stretch.length())}</small>
          </li>
        }
      </ul>
    }
  </ShortList>
}
