// How someone on the list gets a sign-in, and loses it.
//
// Nothing here sets a password, since whoever can do that can vote as anyone. People choose their
// own, by a link that's mailed to them.
import calls
import server/backend { After, Staff, Tx, User }
import server/members
import server/password_reset
import ../share/roles { Role }
import ./access
import ./account_mail
import ./people
import ./person { Name, Person, SignIn }
import ./rounds
import ./state { database, State }
import ./terms

// If the role went to whoever came first, a stranger could take over a new server. If no secretary
// can sign in, a new ADMIN_EMAIL adds another.
pub fn add_first_secretary() {
  members.add_admin_from_env_with(
    "ADMIN_EMAIL",
    "ADMIN_PASSWORD",
    database,
    Role.secretary.rank,
    (draft, account) => {
      if draft.tx.role < Role.secretary.rank { panic("this change is the new secretary's own") }
      id = draft.tx.new_id()
      if draft.state.sign_ins.count_by(it => it.person, id) > 0 { panic("a new id has no sign-in") }
      name = free_name(draft.state)
      draft.state.people.insert(id, Person {
        name,
        contact: "",
        has_vote: false,
        wants_help: false,
      })

      draft.state.sign_ins.insert(account.id, SignIn { person_id: id })
    },
  )
}

// A name to go by until the new secretary types their own.
fn free_name(db: State) -> Name {
  var name = "Secretary", number = 1
  while people.namesake(db, name) is not none {
    number += 1
    name = "Secretary {number}"
  }

  Name.of(name) else panic("that's short enough")
}

// Mails them a link. Until they've used it, inviting them again sends a new one. Checking the mail
// settings needs a port, which a transaction can't use, so Invitation's `save` is the transaction.
export mutation invite(
  _: Staff,
  person_id: Text,
  email: Text,
  role: Role,
) -> After<Invitation, ()> {
  account_mail.check_can_send()
  After(Invitation { person_id, email, role })
}

data Invitation { person_id: Text, email: Text, role: Role }

Invitation is backend.Change {
  fn save(self, staff: Staff, edit db: State, edit tx: Tx) {
    claim if succeeds and @role is not :helper { terms.has_no_place(db, @person_id) }

    invitee = access.person_to_manage(db, User.of_staff(staff), @person_id)
    account = password_reset.invite(edit tx, @email, members.as_staff(staff), database)
    if db.sign_ins.get(account.id) is some(taken) and taken.person_id != @person_id {
      fail calls.invalid("Someone else has been invited at that address.", field: "email")
    }

    if db.sign_ins.find(it => it.person, @person_id) is some((id, _)) and id != account.id {
      fail calls.invalid("{invitee.name} already has a sign-in.")
    }

    members.set_role(edit tx, account.id, @role.rank, members.as_staff(staff), database)
    db.sign_ins.put(account.id, SignIn { person_id: @person_id })

    // Someone who hasn't accepted yet can be invited again in another role.
    if @role is not :helper { rounds.free_every_place(edit db, @person_id) }
  }
}

export mutation set_role(staff: Staff, edit db: State, edit tx: Tx, account_id: Text, role: Role) {
  claim if succeeds and role is not :helper and (old db).sign_ins.row(account_id) is some(sign_in) {
    terms.has_no_place(db, sign_in.person_id)
  }

  person_id = access.account_to_change(db, User.of_staff(staff), account_id).person_id
  members.set_role(edit tx, account_id, role.rank, members.as_staff(staff), database)
  if role is not :helper { rounds.free_every_place(edit db, person_id) }
}

// For someone who has left, or has a new address. They stay on the list, and their answers count.
export mutation remove(staff: Staff, edit db: State, edit tx: Tx, account_id: Text) {
  claim if succeeds and (old db).sign_ins.row(account_id) is some(sign_in) {
    terms.has_no_place(db, sign_in.person_id)
  }

  person_id = access.account_to_change(db, User.of_staff(staff), account_id).person_id
  members.remove_account(edit tx, account_id, members.as_staff(staff), database)
  db.sign_ins.remove(account_id)
  rounds.free_every_place(edit db, person_id)
}
