// Where the secretary adds someone, and keeps their details and their sign-in.
import editing { Draft }
import router
import widgets/dialog
import ../../share/roles { Role }
import ../../src/account
import ../../src/follow_up
import ../../src/people { Account, Details, ListedPerson }
import ../../src/sign_ins
import ./layout { Field, Shell }

view NewPersonScreen() at "/people/new" in Shell {
  var draft = Draft<Details>.blank().preset((edit new) => new.has_vote.set(true))

  <title>"Add someone"</title>
  <h1>"Add someone"</h1>
  <form
    edits={edit @draft}
    key={1}
    on.submit={
      id = await Server.people.add(form)
      router.replace("/people/{id}")
    }
  >
    <PersonFields details={edit @draft}/>
    <footer>
      <button class="primary">"Add to the list"</button>
      <button type="button" on.click={router.push("/people")}>"Cancel"</button>
    </footer>
  </form>
}

view PersonScreen(id: Text) at "/people/{id}" in Shell {
  live me = await Server.account.me()
  live person = await Server.people.one(id)
  var draft = Draft.of(@person.details)
  var is_saved = false

  <title>{@person.details.name}</title>
  <header>
    <h1>{@person.details.name}</h1>
    <a class="button" href="/people/new">"Add someone else"</a>
  </header>
  <form
    edits={edit @draft}
    key={id}
    on.input={@is_saved = false}
    on.submit={
      await Server.people.update(id, form)
      @is_saved = true
    }
  >
    <PersonFields details={edit @draft}/>
    <footer>
      <button class="primary">"Save"</button>
      <p role="status">
        if @is_saved { "Saved." }
      </p>
    </footer>
  </form>
  <section>
    <h2>"Sign-in"</h2>
    match @person.account {
      none => <InvitationForm person={@person}/>
      some(own) if id == @me.id => <p>"You sign in as {own.email}."</p>
      some(theirs) => <AccountControls person={@person} account={theirs}/>
    }
  </section>
}

view PersonFields(edit details: Draft<Details>) {
  <Field label="Name" value={edit @details.name} required autocomplete="off"/>
  <Field label="How a helper can reach them" value={edit @details.contact} autocomplete="off"/>
  <label><input type="checkbox" checked={edit @details.has_vote}/> "Has a vote"</label>
  <label>
    <input type="checkbox" checked={edit @details.wants_help}/>
    "Would like helpers to visit"
  </label>
}

view InvitationForm(person: ListedPerson) {
  <p>"{person.details.name} has no sign-in. They don't need one to vote with helpers."</p>
  <form on.submit={await Server.sign_ins.invite(person.id, form)}>
    <Field label="Their email" name="email" type="email" required autocomplete="off"/>
    <label>
      "Their role"
      <select name="role">
        for role in Role.all key role { <option value={role}>{role.title}</option> }
      </select>
    </label>
    <footer><button>"Send an invitation"</button></footer>
  </form>
}

view AccountControls(person: ListedPerson, account: Account) {
  var is_resent = false

  action remove() {
    skip if running

    open_votes = await Server.follow_up.open_votes(person.id, account.id)
    is_sure = await dialog.confirm(
      "Take away {person.details.name}'s sign-in?",
      detail: removal_warning(open_votes),
      accept: "Take it away",
      is_destructive: true,
    )
    if is_sure { await Server.sign_ins.remove(account.id) }
  }

  <p>"{person.details.name} is a " <strong>{account.role.name}</strong> ", at {account.email}."</p>
  if account.is_invited {
    <p role="status">
      if @is_resent {
        "A new invitation is on its way."
      } else {
        "{person.details.name} has been invited, and hasn't chosen a password yet."
      }
    </p>
  }
  <div class="row">
    if account.is_invited {
      <button
        on.click={
          await Server.sign_ins.invite(person.id, account.email, account.role)
          @is_resent = true
        }
      >
        "Invite them again"
      </button>
    }
    for role in Role.all if role != account.role key role {
      <button on.click={await Server.sign_ins.set_role(account.id, role)}>
        "Make them a {role.name}"
      </button>
    }
    <button on.click={remove()}>"Take away their sign-in"</button>
  </div>
}

fn removal_warning(open_votes: Int) -> Text {
  usual = "They stay on the list, and their answers still count. You can invite them again."
  match open_votes {
    0 => usual
    1 =>
      "{usual} This sign-in cast 1 vote on an open question, which counts unless you strike it out."
    else => "{usual} This sign-in cast {open_votes} votes on open questions, which count unless you strike them out."
  }
}
