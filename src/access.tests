import calls { Edit, Seen }
import server/access_test { Customer }
import server/scenarios { anonymous }
import server/two_worlds
import ../share/ideas { Questionnaire }
import ./invitations { inviting }
import ./lists { facilitator, house_rules }
import ./account { joined, signed_in }
import ./main { play }
import ./people { invited }
import ./forms

// This fails if a user can see or change what's another's, or use what's only for staff. It finds
// each export by itself.
test "each route keeps users apart" with scenarios {
  set_time_limit(5m)
  access_test.run(play, set_up_users, [
    :shared("/_calls/account/join"),
    :shared("/_calls/reset/*"),
  ])
}

// The test above lets a `:shared` route send anything. This one plays a scene twice, changing only
// a secret, and fails if any route then sends an outsider something different.
test "only an admin can tell what a member's email address is" with scenarios {
  set_time_limit(5m)
  two_worlds.run(play, worlds => {
    (admin, (bo, _)) = (signed_in("admin"), invited("bo", :facilitator))
    _ = worlds.secretly_either(
      owner: admin,
      outsiders: [bo, anonymous()],
      () => admin.post_call(Server.people.invite("Ann", "ann@example.com", :member)),
      () => admin.post_call(Server.people.invite("Ann", "amy@example.com", :member)),
    )
  })
}

// This is called for each of two facilitators, on one server. If the test can't make an export
// work, it prints a line to add here, and a release waits for that.
fn set_up_users(name: Str) -> Customer {
  (user, signed_out, admin) = (joined(name), joined("old-{name}"), signed_in("admin"))
  expect signed_out.post("/_calls/sign_out", "").status() == 204
  (host, (leaver, leaver_id)) = (facilitator("host-{name}"), invited("left-{name}", :facilitator))
  questionnaire = Questionnaire { ..house_rules(), title: "The house of {name}" }
  list_id = host.send(Server.lists.create(questionnaire))
  _ = host.send(Server.lists.update(list_id, Edit.of(questionnaire, questionnaire)))
  host.send(
    Server.lists.delete(host.send(Server.lists.create(questionnaire)), Seen.of(questionnaire))
  )
  used_id = host.send(Server.lists.create(questionnaire))
  pair_id = host.send(inviting(used_id, name, "mate-{name}"))
  user.send(Server.forms.mark(pair_id, 0, :yes))
  _ = leaver.send(Server.lists.create(questionnaire))
  Customer {
    people: [host, copy user],
    staff: [copy admin],
    staff_only: ["/_calls/people/*"],
    refused: [
      (signed_out, "/_calls/account/me"),
      (user, "/_calls/invitations/* /_calls/lists/* except /_calls/lists/mine"),
    ],
    leavers: [(leaver, admin.new_call(Server.people.set_disabled(leaver_id, true)))],
  }
}
