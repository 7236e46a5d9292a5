// What lies between a verse and the next, and between a chapter and those beside it.
import ../../share/chain { Placed }
import ../../share/stretches { Span }
import ../../src/students { Record }

pub type Thread = joined | open | missing

pub fn is_heard(stretches: [Span], position: Int) -> Bool { stretches.any(it => it.has(position)) }

pub fn thread_after(stretches: [Span], position: Int) -> Thread {
  if stretches.any(it => it.has(position) and it.has(position + 1)) { return :joined }
  if is_heard(stretches, position) and is_heard(stretches, position + 1) { :open } else { :missing }
}

// Says whether it's joined to the chapter before it and the one after, if they've been entered.
pub view Neighbors(record: Record, placed: Placed) {
  Span { first, last } = placed.span()

  if record.chain.chapter_at(first - 1) is some(previous) {
    <Neighbor thread={thread_after(record.stretches, first - 1)} way="from" other={previous}/>
  }
  if record.chain.chapter_at(last + 1) is some(next) {
    <Neighbor thread={thread_after(record.stretches, last)} way="into" other={next}/>
  }
}

view Neighbor(thread: Thread, way: Str, other: Placed) {
  <span class="neighbor">
    <i class="thread {thread.name}"></i>
    <span>
      match thread {
        :joined => "Joined to "
        :open => "Unheard join {way} "
        :missing => "Not joined to "
      }
      <bdi>{other.chapter.name}</bdi>
    </span>
  </span>
}

// Chapters as beads on a string, which takes little room, since a student may have a hundred.
pub view WholeChapters(record: Record, whole: [Placed]) {
  <div class="row muted legend">
    <span><i class="thread joined"></i>"Joined to its neighbor"</span>
    <span><i class="thread open"></i>"Unheard join"</span>
  </div>
  <ul class="whole-chapters">
    for at, placed in whole {
      Span { first, last } = placed.span()
      <li class.apart={whole.get(at + 1)?.offset != last}>
        <i class="thread {thread_after(record.stretches, first - 1).name}"></i>
        <a class="button small" href="/students/{record.student_id}/{placed.id}">
          {placed.chapter.name}
        </a>
        <i class="thread {thread_after(record.stretches, last).name}"></i>
        <span class="sr-only"><Neighbors record={record} placed={placed}/></span>
      </li>
    }
  </ul>
}
