// Generates orders of giving and using codes, closing and reopening accounts and restarting, and
// compares the server with a plain model of NOTES.md.
import server/scenarios { TestClient, kill, start }
import ./helpers { account_id, enrolled, play, signed_in, use_code }
import ./people { Standing }
import ./roles { Role }

with scenarios

// The first teacher closes and reopens the accounts. Idris is a teacher too, once he's used a code.
type Giver = teacher | hamid | idris
type Holder = idris | bilal | yusuf
type Account = hamid | idris | yusuf

type Step =
  | give_code(Giver, Holder)
  | use_newest(Holder)
  | close(Account)
  | reopen(Account)
  | restart

type Steps = List<Step> where it.size <= 10

data Slip { code: Text, giver: Text, holder: Text, works: Bool = true }

// A plain model of the rules for codes, which has every slip that was ever made.
data Model {
  slips: List<Slip> = [],
  closed: Set<Text> = Set(),
  with_password: Set<Text> = Set.of(["teacher", "hamid"]),
}

fn Model.end_slips(edit self, is_ended: fn(Slip) -> Bool) {
  for edit slip in @slips {
    if is_ended(slip) { slip.works = false }
  }
}

fn Model.standing(self, username: Str) -> Standing {
  if @closed.has(username) { return :closed }
  if @with_password.has(username) { return :active }
  if @slips.any(it => it.holder == username and it.works) { :waiting } else { :needs_a_new_code }
}

// Takes the step on both the server and the model, if it's one that can be taken.
fn Model.play(edit self, teacher: TestClient, step: Step) {
  match step {
    :give_code(by, to) => {
      (giver, holder) = (by.name, to.name)
      if @closed.has(giver) or @closed.has(holder) or not @with_password.has(giver) { return }
      if to is :idris and @with_password.has(holder) { return }
      code = signed_in(giver).send(Server.people.new_code(account_id(teacher, holder)))
      @end_slips(slip => slip.holder == holder)
      @slips.push(Slip { code, giver, holder })
      _ = @with_password.swap_remove(holder)
    }
    :use_newest(holder) => {
      slip = copy @slips.last_where(it => it.holder == holder.name) else return
      expect use_code(slip.code) == slip.works
      if slip.works { _ = @with_password.add(holder.name) }
      @end_slips(it => it.holder == holder.name)
    }
    :close(account) => {
      losers = @slips.filter(it => it.works and it.giver == account.name).map(it => it.holder)
      named = teacher.send(Server.people.losing_codes(account_id(teacher, account.name)))
      expect named.map(it => "{it}").sorted() == losers.sorted()
      teacher.send(Server.people.set_closed(account_id(teacher, account.name), true))
      _ = @closed.add(account.name)
      @end_slips(slip => slip.giver == account.name or slip.holder == account.name)
    }
    :reopen(account) => {
      teacher.send(Server.people.set_closed(account_id(teacher, account.name), false))
      _ = @closed.swap_remove(account.name)
    }
    :restart => {
      kill()
      start([])
    }
  }
}

test "a code works until it's used or replaced, or its giver's or its holder's account is closed" (
  steps: Steps,
) {
  set_time_limit(3m)
  play(() => {
    (teacher, (hamid, _)) = (signed_in("teacher"), enrolled("hamid", :teacher))
    var model = Model {}
    for (holder, role) in [("idris", Role.teacher), ("bilal", :senior), ("yusuf", :student)] {
      code = hamid.send(Server.people.add(holder, holder, role))
      model.slips.push(Slip { code, giver: "hamid", holder })
    }

    for step in steps { model.play(teacher, step) }

    for person in teacher.send(Server.people.list()) {
      expect person.standing == model.standing(person.username)
    }

    for slip in model.slips { expect use_code(slip.code) == slip.works }
    for username in model.with_password {
      if not model.closed.has(username) { _ = signed_in(username) }
    }
  })
}
