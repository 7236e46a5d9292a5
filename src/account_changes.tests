// What closing a teacher's account does to the codes that they gave.
import test_tabs { BrowserTab, css }
import server/scenarios { TestClient, anonymous, kill, start }
import ./account
import ./chapters
import ./entries
import ./helpers { account_id, al_mulk, enrolled, play, signed_in, use_code }
import ./people { Standing }

with scenarios

test "a teacher who has left can't get back in with a slip that they kept" {
  play(() => {
    (hamid, hamid_id) = enrolled("Hamid", :teacher)
    code = hamid.send(Server.people.add("Idris", "Idris", :teacher))
    signed_in("teacher").send(Server.people.set_closed(hamid_id, true))
    expect not use_code(code)
    expect anonymous().send(Server.account.choose_password(code, "short")) fails e
      and e.field == "code"
  })
}

// Closes the account from People, and returns who the page first said would need a new code.
fn close_on_page(tab: BrowserTab, name: Str) -> Text? {
  for label in ["Manage {name}", "Close account"] { tab.click(label) }
  question = tab.texts(css("dialog p"))[0]
  tab.click("Close it")
  (try question.cut_text("that they made. ").1).cut_text(" will need a new code").0
}

fn status_of(tab: BrowserTab, name: Str) -> Text {
  tab.texts(css("tr:has([aria-label='Manage {name}']) .status"))[0]
}

test "closing a teacher's account names whose codes end, and any teacher can give them new ones"
    with test_tabs {
  play(() => {
    (teacher, (hamid, _)) = (signed_in("teacher"), enrolled("Hamid", :teacher))
    codes = [("Idris", Role.teacher), ("Bilal", :senior), ("Yusuf", :student)].map(
      ((name, role)) => hamid.send(Server.people.add(name, name, role))
    )
    zayd_code = teacher.send(Server.people.add("Zayd", "Zayd", :student))
    tab = teacher.open_tab("/people")
    expect close_on_page(tab, "Hamid") == "Idris, Bilal, and Yusuf"
    expect not codes.any(code => use_code(code))
    for name in ["Idris", "Bilal", "Yusuf"] { expect status_of(tab, name) == "Needs a new code" }
    expect status_of(tab, "Zayd") == "Waiting to use their code" and use_code(zayd_code)
    mulk = teacher.send(Server.chapters.add(al_mulk))
    _ = teacher.send(Server.entries.record(account_id(teacher, "Yusuf"), mulk, 1, 10))

    for label in ["Manage Hamid", "Reopen account"] { tab.click(label) }
    kill()
    start([])
    expect not codes.any(code => use_code(code))
    for label in ["Manage Idris", "Give a new code", "Make a code"] { tab.click(label) }
    code = tab.texts(css(".slip .code"))[0]
    tab.click("Done")
    expect status_of(tab, "Idris") == "Waiting to use their code" and use_code(code)
    expect signed_in("Idris").send(Server.account.me()).role is :teacher
    expect close_on_page(tab, "Hamid") is none
  })
}

test "what counts is who gave the newest code, and a password that was chosen stays"
    with test_tabs {
  play(() => {
    (teacher, (hamid, _)) = (signed_in("teacher"), enrolled("Hamid", :teacher))
    expect use_code(hamid.send(Server.people.add("Umar", "Umar", :student)))
    _ = hamid.send(Server.people.add("Salim", "Salim", :student))
    salim_code = teacher.send(Server.people.new_code(account_id(teacher, "Salim")))
    anas_first = teacher.send(Server.people.add("Anas", "Anas", :student))
    (umar, tab) = (signed_in("Umar"), teacher.open_tab("/people"))
    anas_second = hamid.send(Server.people.new_code(account_id(teacher, "Anas")))

    expect close_on_page(tab, "Hamid") == "Anas"
    for client in [umar, signed_in("Umar")] {
      expect client.send(Server.account.me()).name == "Umar"
    }

    expect use_code(salim_code) and not use_code(anas_first) and not use_code(anas_second)
  })
}

// The first teacher closes and reopens the accounts. Idris is a teacher too, once he's used a code.
type Giver = teacher | hamid | idris
type Holder = idris | bilal | yusuf
type Account = hamid | idris | yusuf

type Step =
  | give_code(Giver, Holder)
  | use_newest(Holder)
  | close(Account)
  | reopen(Account)
  | restart

type Steps = List<Step> where it.size <= 10

data Slip { code: Text, giver: Text, holder: Text, works: Bool = true }

// A plain model of the rules for codes, which has every slip that was ever made.
data Model {
  slips: List<Slip> = [],
  closed: Set<Text> = Set(),
  with_password: Set<Text> = Set.of(["teacher", "hamid"]),
}

fn Model.end_slips(edit self, is_ended: fn(Slip) -> Bool) {
  for edit slip in @slips {
    if is_ended(slip) { slip.works = false }
  }
}

fn Model.standing(self, username: Str) -> Standing {
  if @closed.has(username) { return :closed }
  if @with_password.has(username) { return :active }
  if @slips.any(it => it.holder == username and it.works) { :waiting } else { :needs_a_new_code }
}

// Takes the step on both the server and the model, if it's one that can be taken.
fn Model.play(edit self, teacher: TestClient, step: Step) {
  match step {
    :give_code(by, to) => {
      (giver, holder) = (by.name, to.name)
      if @closed.has(giver) or @closed.has(holder) or not @with_password.has(giver) { return }
      if to is :idris and @with_password.has(holder) { return }
      code = signed_in(giver).send(Server.people.new_code(account_id(teacher, holder)))
      @end_slips(slip => slip.holder == holder)
      @slips.push(Slip { code, giver, holder })
      _ = @with_password.swap_remove(holder)
    }
    :use_newest(holder) => {
      slip = copy @slips.last_where(it => it.holder == holder.name) else return
      expect use_code(slip.code) == slip.works
      if slip.works { _ = @with_password.add(holder.name) }
      @end_slips(it => it.holder == holder.name)
    }
    :close(account) => {
      losers = @slips.filter(it => it.works and it.giver == account.name).map(it => it.holder)
      named = teacher.send(Server.people.losing_codes(account_id(teacher, account.name)))
      expect named.map(it => "{it}").sorted() == losers.sorted()
      teacher.send(Server.people.set_closed(account_id(teacher, account.name), true))
      _ = @closed.add(account.name)
      @end_slips(slip => slip.giver == account.name or slip.holder == account.name)
    }
    :reopen(account) => {
      teacher.send(Server.people.set_closed(account_id(teacher, account.name), false))
      _ = @closed.swap_remove(account.name)
    }
    :restart => {
      kill()
      start([])
    }
  }
}

test "a code works until it's used or replaced, or its giver's or its holder's account is closed" (
  steps: Steps,
) {
  set_time_limit(3m)
  play(() => {
    (teacher, (hamid, _)) = (signed_in("teacher"), enrolled("hamid", :teacher))
    var model = Model {}
    for (holder, role) in [("idris", Role.teacher), ("bilal", :senior), ("yusuf", :student)] {
      code = hamid.send(Server.people.add(holder, holder, role))
      model.slips.push(Slip { code, giver: "hamid", holder })
    }

    for step in steps { model.play(teacher, step) }

    for person in teacher.send(Server.people.list()) {
      expect person.standing == model.standing(person.username)
    }

    for slip in model.slips { expect use_code(slip.code) == slip.works }
    for username in model.with_password {
      if not model.closed.has(username) { _ = signed_in(username) }
    }
  })
}
