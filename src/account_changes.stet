// The only ways to change someone else's account, as the claims in main.stet ensure. `State.rules`
// can't see most of these changes, so each caller has to prove that they're allowed.
import server/backend { ShownOnce, Staff, Tx }
import server/members { Member, Members }
import server/password_reset
import server/rules
import ./roles { Role }
import ./state { Code, database, State }

// Returns the new account's id, and its code.
pub fn add(
  staff: Staff,
  edit db: State,
  edit tx: Tx,
  username: Str,
  role: Role,
) -> (Text, ShownOnce) {
  proved require roles.is_teacher(tx.role)
  claim if succeeds { was_given(tx, result.0, role) }
  claim if succeeds { db.codes.row(result.0) == Code.given_by((old tx).user_id) }
  claim if succeeds { db.codes.differs_only_at((old db).codes, result.0) }

  member = members.add_account(edit tx, username, members.no_password(), database)
  (copy member.id, give_code(staff, edit db, edit tx, member.id, username, role))
}

pub fn replace_code(staff: Staff, edit db: State, edit tx: Tx, id: Str) -> ShownOnce {
  proved require roles.is_teacher(tx.role)
  proved require tx.members.get(id) is some(found)
    and (found.invited or not roles.is_teacher(found.role))
  claim if succeeds {
    (old tx).members.get(id) is some(found) and was_given(tx, id, roles.with_rank(found.role))
  }

  claim if succeeds { db.codes.row(id) == Code.given_by((old tx).user_id) }

  member = tx.members.get(id) else never

  // The library only gives a code to someone of a lower rank, and `give_code` puts their role back.
  members.set_role(edit tx, id, Role.student.rank(), members.as_staff(staff), database)
  members.set_password(edit tx, id, members.no_password(), members.as_staff(staff), database)
  give_code(staff, edit db, edit tx, id, member.name, roles.with_rank(member.role))
}

fn give_code(
  staff: Staff,
  edit db: State,
  edit tx: Tx,
  id: Str,
  username: Str,
  role: Role,
) -> ShownOnce {
  (_, code) = password_reset.invite_by_hand(edit tx, username, members.as_staff(staff), database)
  members.set_role(edit tx, id, role.rank(), members.as_staff(staff), database)
  db.codes.put(id, :given_by(tx.user_id))
  backend.show_once(code)
}

pub fn set_senior(staff: Staff, edit tx: Tx, id: Str, is_senior: Bool) {
  proved require roles.is_teacher(tx.role)
  proved require tx.members.get(id) is some(member) and not roles.is_teacher(member.role)
  claim if succeeds {
    was_given(tx, id, if is_senior { :senior } else { :student })
  }

  role = if is_senior { Role.senior } else { Role.student }
  members.set_role(edit tx, id, role.rank(), members.as_staff(staff), database)
}

pub fn close(staff: Staff, edit db: State, edit tx: Tx, leaver: Member) {
  proved require roles.is_teacher(tx.role) and leaver.id != tx.user_id
  claim members.set_role never called

  // Every unused code that they gave ends, and if they're a teacher, any whose giver isn't known.
  claim if succeeds {
    every holder in (old tx).members.list().items {
      if holder.invited and may_have_given(old db, leaver, holder.id) {
        db.has_ended_code(holder.id)
      }
    }
  }

  // Nobody else loses theirs.
  claim every id: Text {
    id == leaver.id
      or may_have_given(old db, leaver, id)
      or db.codes.row(id) == (old db).codes.row(id)
  }

  for holder in losing_codes(db, tx.members, leaver) {
    // Signing someone out everywhere is how the library ends their code.
    members.end_sessions(edit tx, holder.id, members.as_staff(staff), database)
    db.codes.put(holder.id, :ended)
  }

  members.disable(edit tx, leaver.id, members.as_staff(staff), database)
}

// Those whose unused codes end when the leaver's account is closed, which may include the leaver.
pub fn losing_codes(db: State, accounts: Members, leaver: Member) -> List<Member> {
  accounts.list().items.filter(
    holder => holder.invited and match db.codes.get(holder.id) {
      some(:given_by(teacher_id)) => leaver.id == teacher_id or leaver.id == holder.id
      some(:ended) => false
      none => roles.is_teacher(leaver.role) or leaver.id == holder.id
    }
  )
}

// An earlier release closed a teacher's account without ending any codes, and they may have given
// any of those that are left. No teacher is calling, so this can't have the library end them, and
// leaves it to `account.choose_password` to refuse them.
pub fn end_codes_of_earlier_leavers() {
  database.change(rules.no_caller(), (edit db, edit tx) => {
    everyone = tx.members.list().items
    if not everyone.any(it => it.disabled and roles.is_teacher(it.role)) { return }
    for holder in everyone {
      if holder.invited and not db.codes.has(holder.id) { db.codes.put(holder.id, :ended) }
    }
  })
}

pub fn reopen(staff: Staff, db: State, edit tx: Tx, id: Str) {
  proved require roles.is_teacher(tx.role)
  proved require if db.has_no_namesake(tx, id) returns is_free { is_free }
  claim members.set_role never called

  members.enable(edit tx, id, members.as_staff(staff), database)
}

spec fn may_have_given(db: State, giver: Member, holder_id: Text) -> Bool {
  code = db.codes.row(holder_id) else return roles.with_rank(giver.role) is :teacher
  code == Code.given_by(giver.id)
}

// Whether this is the latest role that the change has set.
spec fn was_given(tx: Tx, id: Str, role: Role) -> Bool {
  tx.members.new_roles().last() is some(given) and given.id == id and given.role == role.rank()
}
