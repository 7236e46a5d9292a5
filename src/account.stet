// Signing in, and a person's own account.
import calls
import error
import server/backend { Password, Session, User }
import server/backend_password_reset
import ./roles { Role }
import ./state { database, State }

pub data Me { id: Text, name: Text, role: Role }

export query me(user: User, db: State) -> Me {
  Me { id: user.id, name: db.name_of(user.id), role: roles.with_rank(user.role) }
}

export mutation sign_in(edit session: Session, username: Text, password: Password) by anyone {
  safe to repeat

  backend.sign_in(edit session, username.trim(), password, database)
}

// The code comes from a teacher, and works once. This doesn't sign anyone in.
export mutation choose_password(edit session: Session, code: Text, password: Password) by anyone {
  backend_password_reset.finish(session, code.trim(), password, database, (draft, member) => {
    if draft.state.has_ended_code(member.id) { fail error.forbidden(code: "ended") }
  }) catch failure {
    match failure {
      calls.CallError(refusal) => if refusal.code != "bad-link" { fail refusal }
      error.Error(other) => if other.code != "ended" { fail other }
    }

    fail calls.invalid(
      "That code is wrong, used or over a week old. Ask your teacher for a new one.",
      field: "code",
    )
  }
}

export mutation change_password(
  edit session: Session,
  user: User,
  old_password: Password,
  new_password: Password,
) {
  backend.change_password(edit session, user, old_password, new_password, database, (_, _) => {})
}
