// These tests break each rule on purpose. The mutations never do, so nothing else would notice if a
// rule were weakened or removed.
import server/password_reset
import server/private_rows { Private }
import ./helpers {
  house_rules, list_by, marks_in, numbered_list, pair_of, put_form, sample_state, seal,
}

table role_of(user_id: Str) -> Role {
  "admin"        => :admin
  "fay" or "gus" => :facilitator
  else           => :member
}

// Returns the name of the first rule that `user_id` would break by this edit, or "" for none.
fn broken_by(user_id: Str, make_edit: fn(edit State)) -> Text {
  broken_from(sample_state([]), user_id, make_edit)
}

fn broken_from(before: State, user_id: Str, make_edit: fn(edit State)) -> Text {
  var tx = change_by(user_id)
  broken_in(before, edit tx, make_edit)
}

fn change_by(user_id: Str) -> saved_state.Tx {
  saved_state.fake_tx(user_id, Moment.epoch(), role_of(user_id).rank())
}

// A new pair's people need accounts, which this adds.
fn pair_with_accounts(edit tx: saved_state.Tx) -> Pair {
  first = seat_with_account(edit tx, "cy")
  second = seat_with_account(edit tx, "di")
  Pair { list_id: "house", first, second, invited_at: Moment.epoch() }
}

fn seat_with_account(edit tx: saved_state.Tx, name: Str) -> Seat {
  email = "{name}@example.com"
  member = password_reset.invite(edit tx, email, members.allowed_by_app(), database)
  Seat { person_id: member.id, name, email }
}

fn broken_in(before: State, edit tx: saved_state.Tx, make_edit: fn(edit State)) -> Text {
  var after = copy before
  make_edit(edit after)
  saved_state.run_rules(before, after, edit tx)
  if tx.broken_rule is some(rule) { "{rule.text()}" } else { "" }
}

test "only a facilitator can set someone else's name" {
  expect broken_by(each("ann", "fay"), db => db.names.put("ann", "Ann")) == ""
  expect broken_by("bo", db => db.names.put("ann", "Ann")).contains("someone else's name")
}

test "only a facilitator has lists" {
  expect broken_by("gus", db => db.lists.put("new", list_by("gus"))) == ""
  expect broken_by("ann", db => db.lists.put("new", list_by("ann"))).contains("has lists")
}

test "only its own facilitator changes a list" {
  (rule, other) = ("its own facilitator", each("gus", "admin"))
  expect broken_by("fay", db => db.lists.remove("unused")) == ""
  expect broken_by(other, db => db.lists.remove("unused")).contains(rule)
  expect broken_by(other, db => db.lists.put("unused", list_by(other))).contains(rule)
  expect broken_by(other, db => db.lists.put("new", list_by("fay"))).contains(rule)
}

test "a list doesn't change while a pair is invited to it" {
  var changed = list_by("fay")
  changed.questionnaire = Frozen.of(Questionnaire { ..house_rules(), yeses: 1 })
  expect broken_by("fay", db => db.lists.put("house", changed)).contains("doesn't change")
  expect broken_by("fay", db => db.lists.remove("house")).contains("doesn't change")
}

test "a facilitator invites two others to their own list" {
  rule = "invites two others"
  var tx = change_by("fay")
  fair = pair_with_accounts(edit tx)
  expect broken_in(sample_state([]), edit tx, db => db.pairs.put("new", fair)) == ""
  expect broken_by(each("gus", "ann"), db => db.pairs.put("new", pair_of("ann", "cy")))
    .contains(rule)

  unfair = each(
    pair_of("fay", "cy"),
    pair_of("cy", "fay"),
    pair_of("ann", "cy", "unused"),
    pair_of("ann", "cy", "gone"),
  )
  expect broken_by("fay", db => db.pairs.put("new", unfair)).contains(rule)
}

test "a new pair's yeses and willings are few, but an old pair's needn't be" {
  (yeses, willings) = each((4, 0), (1, 4))
  var db = sample_state([])
  _ = db.lists.update("house", list => {
    list.questionnaire = Frozen.of(Questionnaire { ..house_rules(), yeses, willings })
  })

  expect broken_from(db, "fay", it => it.pairs.put("new", pair_of("cy", "di")))
    .contains("can take a pair")
  withdrawn = Pair { ..pair_of("ann", "bo"), standing: :withdrawn }
  expect broken_from(db, "fay", it => it.pairs.put("pair", withdrawn)) == ""
}

test "a new pair's list has no title twice, but an old pair's may" {
  var db = sample_state([]), doubled = house_rules()
  doubled.ideas[8].title = " CAT"
  db.lists.put("house", IdeaList { facilitator_id: "fay", questionnaire: Frozen.of(doubled) })
  expect broken_from(db, "fay", it => it.pairs.put("new", pair_of("cy", "di")))
    .contains("can take a pair")
  expect broken_from(db, "ann", it => put_form(edit it, "ann", "y--------")) == ""
}

test "a new pair's list has room for all that they may add" {
  var db = sample_state([])
  questionnaire = Frozen.of(numbered_list(91, 3, 3, additions: 5))
  db.lists.put("house", IdeaList { facilitator_id: "fay", questionnaire })
  expect broken_from(db, "fay", it => it.pairs.put("new", pair_of("cy", "di")))
    .contains("can take a pair")
}

test "a pair keeps its list and its people" {
  swapped = each(pair_of("ann", "cy"), pair_of("cy", "bo"), pair_of("ann", "bo", "unused"))
  expect broken_by("fay", db => db.pairs.put("pair", swapped)).contains("keeps its list")
}

test "the store refuses a second pair of the same two on one list, even after a withdrawal" {
  var db = sample_state([])
  db.pairs.put("pair", Pair { ..pair_of("ann", "bo"), standing: each(:live, :withdrawn) })
  expect db.pairs.has_conflict("new", each(pair_of("ann", "bo"), pair_of("bo", "ann")))
  expect not db.pairs.has_conflict(
    "new",
    each(pair_of("ann", "cy"), pair_of("ann", "bo", "unused")),
  )
}

test "a seat keeps its name and its address" {
  var pair = pair_of("ann", "bo")
  edit seat = if each(true, false) { pair.first } else { pair.second }
  if each(true, false) { seat.name = "Cy" } else { seat.email = "cy@example.com" }
  expect broken_by(each("fay", "ann", "bo"), db => db.pairs.put("pair", pair))
    .contains("names and addresses")
}

test "a seat's address is its own account's" {
  var tx = change_by("fay")
  var pair = pair_with_accounts(edit tx)
  someone_else = seat_with_account(edit tx, "ed")
  edit seat = if each(true, false) { pair.first } else { pair.second }
  seat.email = each(someone_else.email, "nobody@example.com")
  expect broken_in(sample_state([]), edit tx, db => db.pairs.put("new", pair))
    .contains("own account's")
}

test "only you can mark your form" {
  rule = "only you can mark"
  expect broken_by("ann", db => put_form(edit db, "ann", "y--------")) == ""
  expect broken_by(each("bo", "fay", "admin"), db => put_form(edit db, "ann", "y--------"))
    .contains(rule)
  expect broken_by("cy", db => put_form(edit db, "cy", "y--------")).contains(rule)

  readable_by_bo = Private("bo", Form { marks: marks_in("y--------") })
  expect broken_by("ann", db => db.forms.put(("pair", "ann"), readable_by_bo)).contains(rule)
}

test "nobody spends more yeses or willings than they have" {
  expect broken_by("ann", db => put_form(edit db, "ann", "yyywwnnnn")) == ""
  letters = each("yyyynnnnn", "wwwnnnnnn", "nnnnnnnn", "nnnnnnnnnn")
  expect broken_by("ann", db => put_form(edit db, "ann", letters)).contains("nobody spends")
}

test "only you can seal your form, once every idea has a mark" {
  (rule, person) = ("only you can seal", each("ann", "bo"))
  expect broken_by(person, db => {
    put_form(edit db, person, "ynnnnnnnn")
    seal(edit db, person)
  }) == ""

  expect broken_by(person, db => {
    put_form(edit db, person, "ynnnn----")
    seal(edit db, person)
  }).contains(rule)

  expect broken_by(person, db => seal(edit db, person)).contains(rule)

  var complete = sample_state([])
  put_form(edit complete, person, "ynnnnnnnn")
  expect broken_from(complete, "fay", db => seal(edit db, person)).contains(rule)
}

test "a sealed form is never reopened, changed or erased" {
  (rule, person) = ("never reopened", each("ann", "bo"))
  sealed = sample_state([person])
  expect broken_from(sealed, person, db => put_form(edit db, person, "nynnnnnnn")).contains(rule)
  expect broken_from(sealed, person, db => db.pairs.put("pair", pair_of("ann", "bo")))
    .contains(rule)
  for eraser in ["fay", "ann", "bo"] {
    expect broken_from(sealed, eraser, db => db.pairs.remove("pair")).contains(rule)
  }

  expect broken_from(sealed, each("fay", "ann", "bo"), db => db.forms.remove(("pair", person)))
    != ""
}

test "only its facilitator withdraws or restores a pair" {
  (rule, other) = ("withdraws or restores", each("ann", "gus"))
  withdrawn = Pair { ..pair_of("ann", "bo"), standing: :withdrawn }
  expect broken_by("fay", db => db.pairs.put("pair", withdrawn)) == ""
  expect broken_by(other, db => db.pairs.put("pair", withdrawn)).contains(rule)
}

test "only its facilitator or its two people erase a pair" {
  rule = "only its two people leave it"
  expect broken_by(each("fay", "ann", "bo"), db => db.pairs.remove("pair")) == ""
  expect broken_by(each("cy", "gus", "admin"), db => db.pairs.remove("pair")).contains(rule)
}

test "its two people can leave a withdrawn pair, but can't restore or erase it" {
  var withdrawn = sample_state(["ann"])
  (restored, person) = (withdrawn.pairs.get("pair") else panic("no pair"), each("ann", "bo"))
  withdrawn.pairs.put("pair", Pair { ..restored, standing: :withdrawn })
  expect broken_from(withdrawn, person, db => leave(edit db)) == ""
  expect broken_from(withdrawn, each("cy", "fay"), db => leave(edit db))
    .contains("only its two people leave")
  expect broken_from(withdrawn, person, db => db.pairs.put("pair", restored))
    .contains("withdraws or restores")
  expect broken_from(withdrawn, person, db => db.pairs.remove("pair")).contains("never reopened")
}

// Leaves the pair as `leaving.leave` does once one has sealed.
fn leave(edit db: State, kept_list: IdeaList = list_by("fay")) {
  _ = db.pairs.update("pair", pair => { pair.standing = :left(kept_list) })
}

test "a pair that's left keeps just its sealed form and its list" {
  (rule, (sealer, other)) = ("keeps just its sealed form", each(("ann", "bo"), ("bo", "ann")))
  (sealed, leaver) = (sample_state([sealer]), each("ann", "bo"))
  expect broken_from(sealed, leaver, db => leave(edit db)) == ""
  expect broken_from(sealed, each("cy", "fay"), db => leave(edit db))
    .contains("only its two people leave")
  expect broken_from(sealed, leaver, db => leave(edit db, kept_list: list_by("gus"))).contains(rule)
  expect broken_by(leaver, db => leave(edit db)).contains(rule)
  expect broken_from(sealed, leaver, db => {
    leave(edit db)
    db.forms.remove(("pair", sealer))
  }).contains("never reopened")

  var begun = copy sealed
  put_form(edit begun, other, "y--------")
  expect broken_from(begun, leaver, db => leave(edit db)).contains(rule)
  expect broken_from(begun, leaver, db => {
    leave(edit db)
    db.forms.remove(("pair", other))
  }) == ""
}

test "a pair that has been left frees its list, and never comes back" {
  var left = sample_state(["ann"])
  restored = left.pairs.get("pair") else panic("no pair")
  leave(edit left)
  expect broken_from(left, "fay", db => db.lists.remove("house")) == ""
  expect broken_from(left, "fay", db => db.pairs.put("pair", restored)).contains("for good")
  expect broken_from(left, "fay", db => leave(edit db, kept_list: list_by("gus")))
    .contains("for good")
  expect broken_from(left, "bo", db => put_form(edit db, "bo", "y--------"))
    .contains("only you can mark")
  expect left.pairs.has_conflict("new", pair_of("bo", "ann"))
}

fn remind(edit db: State, at: Moment?) {
  _ = db.pairs.update("pair", pair => { pair.reminded_at = at })
}

test "only its facilitator reminds a pair, at most once a day" {
  (rule, now) = ("reminds a pair", Moment.epoch())
  expect broken_by(each("ann", "gus"), db => remind(edit db, now)).contains(rule)

  var reminded = sample_state([])
  remind(edit reminded, now - 24h)
  expect broken_from(reminded, "fay", db => remind(edit db, now)) == ""
  expect broken_from(reminded, "fay", db => remind(edit db, none)).contains(rule)
  remind(edit reminded, now - 24h + 1ms)
  expect broken_from(reminded, "fay", db => remind(edit db, now)).contains(rule)
}

test "a facilitator who has lost the role can't invite, withdraw or remind" {
  (id, pair, rule) = each(
    ("new", pair_of("ann", "cy"), "invites two others"),
    ("pair", Pair { ..pair_of("ann", "bo"), standing: :withdrawn }, "withdraws or restores"),
    ("pair", Pair { ..pair_of("ann", "bo"), reminded_at: Moment.epoch() }, "reminds a pair"),
  )

  var tx = saved_state.fake_tx("fay", Moment.epoch(), Role.member.rank())
  expect broken_in(sample_state([]), edit tx, db => db.pairs.put(id, pair)).contains(rule)
}

test "a form isn't marked while its pair is withdrawn" {
  var withdrawn = sample_state([])
  withdrawn.pairs.put("pair", Pair { ..pair_of("ann", "bo"), standing: :withdrawn })
  expect broken_from(withdrawn, "ann", db => put_form(edit db, "ann", "y--------"))
    .contains("only you can mark")
}

test "a pair's marks are erased with it" {
  var begun = sample_state([])
  put_form(edit begun, each("ann", "bo"), "y--------")
  expect broken_from(begun, "fay", db => db.pairs.remove("pair")).contains("erased with it")
}

fn put_plan(edit db: State, position: Int, owner: Str = "pair") {
  var plan = Plan {}
  plan.next_steps[position] = "Sunday"
  db.plans.put("pair", Private(owner, plan))
}

test "only a pair writes its plan, once both have sealed" {
  (rule, person) = ("writes its plan", each("ann", "bo"))
  finished = sample_state(["ann", "bo"])
  expect broken_from(finished, person, db => put_plan(edit db, 0)) == ""
  expect broken_from(finished, person, db => put_plan(edit db, 0, owner: "fay")).contains(rule)
  expect broken_from(sample_state([person]), person, db => put_plan(edit db, 0)).contains(rule)
  expect broken_from(finished, each("cy", "fay", "admin"), db => put_plan(edit db, 0))
    .contains(rule)
}

test "a next step is on an idea that the pair shares" {
  // These have each of the nine ways for two people to mark an idea.
  var finished = sample_state(["ann", "bo"])
  put_form(edit finished, "ann", "yyywwwnnn")
  put_form(edit finished, "bo", "ywnywnywn")
  for position in -1..=9 {
    expect broken_from(finished, "ann", db => put_plan(edit db, position))
      == if position is 0 | 1 | 3 { "" } else { "a next step is on an idea that the pair shares" }
  }
}

// The pair's list lets each add two ideas. Only those in `handed_in` have done so.
fn gathering(handed_in: [Str]) -> State {
  var db = sample_state([])
  questionnaire = Frozen.of(Questionnaire { ..house_rules(), additions: 2 })
  db.lists.put("house", IdeaList { facilitator_id: "fay", questionnaire })
  for person_id in handed_in { put_hand_in(edit db, person_id, 1) }
  db
}

fn put_hand_in(edit db: State, person_id: Str, count: Size) {
  ideas = house_rules().ideas[..count]
  db.hand_ins.put(("pair", person_id), Private(person_id, HandIn { ideas }))
}

// There are six merged ideas, so that they can't be taken for the list's.
fn open(edit db: State, yeses: Int = 3, willings: Int = 2, owner: Str = "pair") {
  questionnaire = Questionnaire { title: "Ours", ideas: house_rules().ideas[..6], yeses, willings }
  db.merged_ideas.put("pair", Private(owner, MergedIdeas {
    questionnaire: Frozen.of(questionnaire),
  }))

  for person_id in ["ann", "bo"] { db.hand_ins.remove(("pair", person_id)) }
}

fn opened() -> State {
  var db = gathering([])
  open(edit db)
  db
}

test "only you hand in your ideas, within the limit and before the forms open" {
  (rule, person) = ("only you hand in", each("ann", "bo"))
  expect broken_from(gathering([person]), person, db => put_hand_in(edit db, person, 2)) == ""
  expect broken_from(gathering([]), person, db => put_hand_in(edit db, person, 3)).contains(rule)
  expect broken_from(gathering([]), "cy", db => put_hand_in(edit db, "cy", 1)).contains(rule)

  other = each("fay", "admin", if person == "ann" { "bo" } else { "ann" })
  expect broken_from(gathering([]), other, db => put_hand_in(edit db, person, 1)).contains(rule)
  expect broken_from(gathering([person]), other, db => db.hand_ins.remove(("pair", person)))
    .contains(rule)

  readable = Private(other, HandIn { ideas: [] })
  expect broken_from(gathering([]), person, db => db.hand_ins.put(("pair", person), readable))
    .contains(rule)

  var withdrawn = gathering([])
  withdrawn.pairs.put("pair", Pair { ..pair_of("ann", "bo"), standing: :withdrawn })
  for closed in [opened(), sample_state([]), withdrawn] {
    expect broken_from(closed, person, db => put_hand_in(edit db, person, 0)).contains(rule)
  }
}

test "the second hand-in opens the forms, with the list's limits" {
  (rule, (early, late)) = ("second hand-in", each(("ann", "bo"), ("bo", "ann")))
  half_done = gathering([early])
  expect broken_from(half_done, late, db => open(edit db)) == ""
  expect broken_from(half_done, each(early, "fay"), db => open(edit db)).contains(rule)
  expect broken_from(gathering([]), late, db => open(edit db)).contains(rule)
  expect broken_from(half_done, late, db => open(edit db, yeses: 4)).contains(rule)
  expect broken_from(half_done, late, db => open(edit db, willings: 3)).contains(rule)
  expect broken_from(half_done, late, db => open(edit db, owner: "fay")).contains(rule)
  expect broken_from(half_done, late, db => {
    open(edit db)
    put_hand_in(edit db, early, 1)
  }) != ""
}

test "an open form's ideas never change" {
  (rule, person) = ("never change", each("ann", "bo", "fay"))
  expect broken_from(opened(), person, db => open(edit db, yeses: 1)).contains(rule)
  expect broken_from(opened(), person, db => db.merged_ideas.remove("pair")).contains(rule)
}

test "marks are on the pair's own ideas, and there are none before the forms open" {
  (rule, letters) = ("their open form", each("", "y--------"))
  expect broken_from(opened(), "ann", db => put_form(edit db, "ann", "y-----")) == ""
  expect broken_from(opened(), "ann", db => put_form(edit db, "ann", "y--------")).contains(rule)
  expect broken_from(gathering(["ann"]), "ann", db => put_form(edit db, "ann", letters))
    .contains(rule)
}

test "a pair's added ideas are erased with it" {
  begun = each(gathering(["ann"]), gathering(["bo"]), opened())
  expect broken_from(begun, "fay", db => db.pairs.remove("pair")).contains("erased with it")
}

test "an invitee's role is saved with the admin who set it" {
  var tx = change_by("admin")
  id = seat_with_account(edit tx, "di").person_id
  members.set_role(edit tx, id, Role.admin.rank(), members.allowed_by_app(), database)
  saved_with = each(some("admin"), some("al"), none)
  broken = broken_in(sample_state([]), edit tx, db => {
    if saved_with is some(admin_id) { db.pending_roles.put(id, PendingRole { admin_id }) }
  })

  expect broken
    == if saved_with == "admin" {
      ""
    } else {
      "an invitee's role is saved with the admin who set it"
    }
}
