import calls { Edit, Seen }
import server/access_test { Customer }
import server/scenarios { TestClient, anonymous }
import server/two_worlds
import ../share/ideas { Questionnaire }
import ./account
import ./forms
import ./helpers {
  create_list, facilitator, finish, flat_list, hand, house_rules, invited, inviting, joined,
  leave_pair, play, signed_in, withdrawing,
}
import ./lists
import ./people
import ./results

// This fails if a user can see or change what's another's, or use what's only for staff. It finds
// each export by itself.
test "each route keeps users apart" with scenarios {
  set_time_limit(5m)
  access_test.run(play, set_up_users, [
    :shared("/_calls/account/join"),
    :shared("/_calls/reset/*"),
  ])
}

// The test above lets a `:shared` route send anything. This one plays a scene twice, changing only
// a secret, and fails if any route then sends an outsider something different.
test "only an admin can tell what a member's email address is" with scenarios {
  set_time_limit(5m)
  two_worlds.run(play, worlds => {
    (admin, (bo, _)) = (signed_in("admin"), invited("bo", :facilitator))
    _ = worlds.secretly_either(
      owner: admin,
      outsiders: [bo, anonymous()],
      () => admin.post_call(Server.people.invite("Ann", "ann@example.com", :member)),
      () => admin.post_call(Server.people.invite("Ann", "amy@example.com", :member)),
    )

    // two_worlds can't make up this call's arguments.
    for outsider in [bo, anonymous()] { expect hand(outsider, "no-such-pair", []) fails _ }
  })
}

// This is called for each of two facilitators, on one server. If the test can't make an export
// work, it prints a line to add here, and a release waits for that.
fn set_up_users(name: Str) -> Customer {
  (user, mate, signed_out) = (joined(name), joined("mate-{name}"), joined("old-{name}"))
  expect signed_out.post("/_calls/sign_out", "").status() == 204
  _ = user.send(Server.account.rename(Edit.of(name, "{name} Smith")))
  (admin, host) = (signed_in("admin"), facilitator("host-{name}"))
  (disabled, disabled_id) = invited("disabled-{name}", :facilitator)
  _ = write_lists(disabled, name)
  list_id = write_lists(host, name)

  finished_id = host.send(inviting(list_id, name, "mate-{name}"))
  for person in [copy user, copy mate] { finish(person, finished_id, "ynnnnnnnn") }
  begun_id = host.send(inviting(list_id, name, "new-{name}"))
  user.send(Server.forms.mark(begun_id, 0, :yes))
  host.send(withdrawing(host, list_id, host.send(inviting(list_id, name, "gone-{name}"))))
  leave_pair(user, host.send(inviting(list_id, name, "gone-{name}")))

  open_id = create_list(host, flat_list(additions: 2))
  hand(user, host.send(inviting(open_id, name, "new-{name}")), ["A sauna for {name}"])
  merged_id = host.send(inviting(open_id, name, "mate-{name}"))
  for person in [copy user, copy mate] { hand(person, merged_id, ["Bees for {name}"]) }

  // The host answers a list too, which has to be another facilitator's.
  cohost = facilitator("cohost-{name}")
  own_id = cohost.send(inviting(write_lists(cohost, name), "host-{name}", "mate-{name}"))
  for person in [copy host, copy mate] { finish(person, own_id, "ynnnnnnnn") }
  _ = host.send(Server.results.set_next_step(own_id, 0, Edit.of("", "Cook for {name}")))

  Customer {
    people: [host, copy user, mate, cohost],
    staff: [copy admin],
    staff_only: ["/_calls/people/*"],
    refused: [(signed_out, "/_calls/account/me"), (user, only_for_facilitators)],
    leavers: [(disabled, admin.new_call(Server.people.set_disabled(disabled_id, true)))],
  }
}

const only_for_facilitators =
  "/_calls/invitations/* /_calls/pairs/* /_calls/lists/* except /_calls/lists/mine"

// Edits one list and deletes another, and returns the id of a third.
fn write_lists(host: TestClient, name: Str) -> Text {
  var questionnaire = Questionnaire { ..house_rules(), title: "The house of {name}" }
  questionnaire.ideas[0].title = "Dinners with {name}"
  creating = Server.lists.create(questionnaire)
  _ = host.send(Server.lists.update(host.send(creating), Edit.of(questionnaire, questionnaire)))
  host.send(Server.lists.delete(host.send(creating), Seen.of(questionnaire)))
  host.send(creating)
}
