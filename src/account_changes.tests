// What closing a teacher's account does to the codes that they gave.
import server/scenarios { anonymous }
import ./account { signed_in }
import ./main { play }
import ./people { enrolled }

with scenarios

// Chooses a password with the code, and returns whether it worked. Any refusal has to be the one
// that a made-up code gets.
fn use_code(code: Str) -> Bool {
  reply = anonymous().post_call(Server.account.choose_password(code, "a-password"))
  if reply.status() == 200 { return true }
  made_up =
    anonymous().post_call(Server.account.choose_password("k7qm-2x9d-ht4b-c8wn", "a-password"))
  expect (reply.status(), reply.body) == (made_up.status(), made_up.body)
  false
}

test "a teacher who has left can't get back in with a slip that they kept" {
  play(() => {
    (hamid, hamid_id) = enrolled("Hamid", :teacher)
    code = hamid.send(Server.people.add("Idris", "Idris", :teacher))
    signed_in("teacher").send(Server.people.set_closed(hamid_id, true))
    expect not use_code(code)
  })
}
