// These tests break each rule in `State.rules` on purpose. The mutations never do, so nothing else
// would notice if a rule were weakened or removed.
import ./chapters { al_mulk }

// Returns the rule that this edit breaks, if any.
fn broken_rule(user_id: Str, role: Role, make_edit: fn(edit State)) -> Text? {
  var before = State {}
  before.chapters.insert("mulk", al_mulk)
  var after = copy before, tx = saved_state.fake_tx(user_id, Moment.epoch(), role.rank())
  make_edit(edit after)
  saved_state.run_rules(before, after, edit tx)
  tx.broken_rule.map(rule => "{rule.text()}")
}

test "only a teacher names people" {
  expect broken_rule("idris", :teacher, db => db.names.put("yusuf", "Yusuf")) is none
  expect broken_rule("yusuf", each(:student, :senior), db => db.names.put("yusuf", "Idris"))
    == "only a teacher names people"
}

test "only a teacher changes the chapters" {
  longer = Chapter { ..al_mulk, verse_count: 31 }
  expect broken_rule("idris", :teacher, db => db.chapters.put("mulk", longer)) is none
  expect broken_rule("bilal", each(:student, :senior), db => db.chapters.put("mulk", longer))
    == "only a teacher changes the chapters"
}
