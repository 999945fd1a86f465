import tasks
import test_tabs { css, open_tab }
import server/scenarios { anonymous, checkpoint }
import ./account
import ./main { play }
import ./people
import ./reset
import ./support/setup { Someone, account_id_of, added, invited, mailed_code, signed_in }

with scenarios

test "the secretary invites a helper, changes their role, and takes their sign-in away"
    with test_tabs {
  play(() => {
    (tab, since) = (signed_in("secretary").open_tab("/people/{added("Hugh")}"), checkpoint())
    tab.type("Their email", "hugh@example.com")
    tab.type("Their role", "helper")
    tab.click("Send an invitation")
    expect tab.has_text(css("main"), "hasn't chosen a password yet")
    anonymous().send(Server.reset.set_password(mailed_code("hugh", since), "a-password"))

    hugh = signed_in("hugh")
    expect hugh.send(Server.account.me()).may_visit
    tab.click("Make them a member")
    expect not hugh.send(Server.account.me()).may_visit
    tab.click("Take away their sign-in")
    tab.click("Take it away")
    expect hugh.send(Server.account.me()) fails e and e.kind is :signed_out
    expect tab.is_visible("Send an invitation")
  })
}

test "inviting someone again sends a new link, and ends the first" with test_tabs {
  play(() => {
    (secretary, frank, at_first) = (signed_in("secretary"), added("Frank"), checkpoint())
    secretary.send(Server.sign_ins.invite(frank, "frank@example.com", :member))
    first_code = mailed_code("frank", at_first)

    (office, since) = (secretary.open_tab("/people/{frank}"), checkpoint())
    office.click("Invite them again")
    expect office.is_visible("A new invitation is on its way.")
    second_code = mailed_code("frank", since)

    tab = open_tab("/reset#{first_code}", browser: "frank")
    tab.type("Password", "a-password")
    tab.click("Set password")
    expect tab.has_text(css("form"), "This link has been used or has expired.")
    tab.visit("/reset#{second_code}")
    tab.type("Password", "a-password")
    tab.click("Set password")
    expect signed_in("frank").send(Server.account.me()).name == "Frank"
  })
}

test "a helper can't invite anyone, give a role or take away a sign-in" {
  play(() => {
    (hugh, edith) = (invited("Hugh", :helper).client, account_id_of(invited("Edith").id))
    inviting = Server.sign_ins.invite(added("Frank"), "frank@example.com", :member)
    expect hugh.send(inviting) fails e and e.kind is :forbidden
    expect hugh.send(Server.sign_ins.set_role(edith, :helper)) fails e and e.kind is :forbidden
    expect hugh.send(Server.sign_ins.remove(edith)) fails e and e.kind is :forbidden
  })
}

test "a secretary can remove another, even the first, but not themselves" {
  play(() => {
    (sue, first) = (invited("Sue", :secretary), signed_in("secretary"))
    own_account = account_id_of(sue.id)
    sue.client.send(Server.sign_ins.remove(account_id_of(first.send(Server.account.me()).id)))
    expect first.send(Server.people.list()) fails e and e.kind is :signed_out
    for call in [
      Server.sign_ins.remove(own_account),
      Server.sign_ins.set_role(own_account, :helper),
    ] {
      expect sue.client.send(call) fails e and e.message.starts_with("Only another secretary")
    }
  })
}

test "a person has one sign-in, and a sign-in is for one person" {
  play(() => {
    (secretary, edith, frank) = (signed_in("secretary"), added("Edith"), added("Frank"))
    secretary.send(Server.sign_ins.invite(edith, "edith@example.com", :member))
    expect secretary.send(Server.sign_ins.invite(edith, "spare@example.com", :member)) fails e
      and e.message == "Edith already has a sign-in."
    expect secretary.send(Server.sign_ins.invite(frank, "edith@example.com", :member)) fails e
      and e.message == "Someone else has been invited at that address."
  })
}

test "two secretaries who remove or demote each other at once leave one of them" {
  play(() => {
    (sue, first) = (invited("Sue", :secretary), signed_in("secretary"))
    clients = [copy first, copy sue.client]
    others = [account_id_of(sue.id), account_id_of(first.send(Server.account.me()).id)]
    is_removal = each(true, false)
    _ = simulate(
      only: [],
      () => tasks.map_index(
        2,
        i => clients[i].post_call(
          if is_removal {
            Server.sign_ins.remove(others[i])
          } else {
            Server.sign_ins.set_role(others[i], :member)
          }
        ),
      ),
    )

    expect clients.count(client => client.post_call(Server.people.list()).status() == 200) == 1
  })
}

test "of invitations that are sent at once for one person, or to one address, one is taken" {
  play(() => {
    (secretary, edith, frank) = (signed_in("secretary"), added("Edith"), added("Frank"))
    invitations = [
      (copy edith, "edith@example.com"),
      each((edith, "edie@example.com"), (frank, "edith@example.com")),
    ]
    statuses = simulate(only: [], () => tasks.map(invitations, ((id, email)) => {
      secretary.post_call(Server.sign_ins.invite(id, email, :member)).status()
    }))

    expect statuses.sorted() == [200, 400]
    expect secretary.send(Server.people.list()).count(it => it.account?.is_invited == true) == 1
  })
}
