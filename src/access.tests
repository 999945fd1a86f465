import server/access_test { Customer }
import server/scenarios { anonymous }
import server/two_worlds
import ./account { signed_in }
import ./main { play }
import ./people { added }
import ./questions { opened }
import ./sign_ins { account_id_of, invited }
import ./voting

// This fails if a member can see or change what's another's, or use what's only for the secretary.
// It finds each export by itself.
test "each route keeps members apart" with scenarios {
  set_time_limit(5m)
  access_test.run(play, set_up_member, [:shared("/_calls/reset/*"), :shared("/_calls/voting/*")])
}

// This is called for each of two members, on one server.
fn set_up_member(name: Str) -> Customer {
  (member, signed_out) = (invited(name).client, invited("old-{name}").client)
  secretary = signed_in("secretary")
  expect signed_out.post("/_calls/sign_out", "").status() == 204
  secretary.send(Server.sign_ins.invite(added("new-{name}"), "new-{name}@example.com", :member))
  member.send(Server.voting.cast(opened(), 1))
  leaver = invited("left-{name}")
  Customer {
    people: [member],
    staff: [copy secretary],
    staff_only: ["/_calls/people/*", "/_calls/questions/*", "/_calls/sign_ins/*"],
    refused: [(signed_out, "/_calls/account/me")],
    leavers: [
      (copy leaver.client, secretary.new_call(Server.sign_ins.remove(account_id_of(leaver.id)))),
    ],
  }
}

// This plays a scene twice, changing only a secret, and fails if any route then sends an outsider
// something different.
test "only the secretary can tell what a member's email address is" with scenarios {
  set_time_limit(5m)
  two_worlds.run(play, worlds => {
    (secretary, edith) = (signed_in("secretary"), added("Edith"))
    _ = worlds.secretly_either(
      owner: secretary,
      outsiders: [invited("Hugh", :helper).client, anonymous()],
      () => secretary.post_call(Server.sign_ins.invite(edith, "edith@example.com", :member)),
      () => secretary.post_call(Server.sign_ins.invite(edith, "edie1@example.com", :member)),
    )
  })
}

test "nobody else can tell how a member voted" with scenarios {
  set_time_limit(5m)
  two_worlds.run(play, worlds => {
    (edith, id) = (invited("Edith").client, opened())
    _ = worlds.secretly_either(
      owner: edith,
      outsiders: [signed_in("secretary"), invited("Hugh", :helper).client],
      () => edith.post_call(Server.voting.cast(id, 0)),
      () => edith.post_call(Server.voting.cast(id, 1)),
    )
  })
}
