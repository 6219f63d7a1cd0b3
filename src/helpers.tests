// Every helper that more than one file of tests uses. No other file of tests is imported.
import calls { Edit, ExportCall, Seen }
import email { Email }
import tasks
import test_tabs { BoundingBox, BrowserTab }
import server/private_rows { Private }
import server/scenarios {
  Call, Checkpoint, Reply, TestClient, anonymous, as_user, becomes_true, checkpoint, last_as_reply,
  wait,
}
import ../share/ideas { AdditionLimit, Idea, Ideas, Questionnaire, WillingLimit, YesLimit }
import ../share/marks { Mark }
import ./account
import ./forms
import ./hand_ins
import ./invitations { Invitee }
import ./leaving
import ./lists
import ./main
import ./pairs
import ./people
import ./reset
import ./results { Results }
import ./roles { Role }
import ./samples
import ./state { Form, IdeaList, Pair, Seat, State }

// ## Starting the server

// Runs the real main on a simulated network, disk and clock, and plays a scene against it.
pub fn play(scene: fn()) { play_on([], scene) }

fn play_on(files: [(Str, [u8])], scene: fn()) {
  settings: [Str] = [
    "ADMIN_EMAIL=admin@example.com",
    "ADMIN_PASSWORD=a-password",
    "SMTP={scenarios.mail_relay_address("smtp")}",
    "MAIL_FROM=app@example.com",
    "SITE_URL=https://app.example",
  ]

  scenarios.run(main.main, settings: settings, files: files, scene)
}

// ## Old data, which has a folder in test/old_data for each set

// These were saved by the build of commit c26cbea, whose rules were looser. Fay is a facilitator,
// and Ann, Bo and José have joined. Ann and Bo have finished "Our trip", and have a next step.
// They're also on "Our house", which has 6 ideas, 3 yeses and 2 willings. Ann has sealed "ywyywn"
// there, and Fay has withdrawn the pair.
const loose_limits_0: [u8] = embed "../test/old_data/loose_limits/state.0"
const loose_limits_1: [u8] = embed "../test/old_data/loose_limits/state.1"

pub fn play_on_loose_limits(scene: fn()) {
  play_on_saved(loose_limits_0, loose_limits_1, ["admin", "fay", "ann", "bo", "josé"], scene)
}

// These were saved by the build of commit 5be75b5, before people could add ideas. Fay's list has
// Piano, Cat and Cat, with 1 yes and 1 willing. Ann has sealed "wny", and Bo has marked "y-w".
const two_cats_0: [u8] = embed "../test/old_data/two_cats/state.0"
const two_cats_1: [u8] = embed "../test/old_data/two_cats/state.1"

pub fn play_on_two_cats(scene: fn()) {
  play_on_saved(two_cats_0, two_cats_1, ["fay", "ann", "bo"], scene)
}

// These were saved by the build of commit 547b60d, which told a curly apostrophe from a straight
// one. Ann and Bo are on three of Fay's lists, which have 1 yes and 1 willing:
// - "Listed" has Piano and both spellings of Mum's visits. Ann has marked "--y", and Bo "-y-".
// - "Opened" has opened, with the curly one and Bees added. Bees has U+200B in front of it.
// - "Waiting" has the same ideas as "Listed", and only Ann has handed in, with Bees.
// Bo has left a fourth after Ann sealed. Fay and Al are admins, and Al has invited Di as another.
const look_alikes_0: [u8] = embed "../test/old_data/look_alikes/state.0"
const look_alikes_1: [u8] = embed "../test/old_data/look_alikes/state.1"

pub fn play_on_look_alikes(scene: fn()) {
  play_on_saved(look_alikes_0, look_alikes_1, ["fay", "ann", "bo"], scene)
}

// These were saved by the build of commit 9a75fad, before a pair had a `standing`. Ann and Bo were
// invited to "Live", "Withdrawn" and "Left", and Ann sealed "ynn" on each. Their ideas are named
// like "Live piano", "Live cat" and "Live garden". Fay withdrew the second. With the mail turned
// off, she then reminded the first, Ann left the third, and Fay deleted its list.
const waiting_mail_0: [u8] = embed "../test/old_data/waiting_mail/state.0"
const waiting_mail_1: [u8] = embed "../test/old_data/waiting_mail/state.1"

pub fn play_on_waiting_mail(scene: fn()) {
  play_on_saved(waiting_mail_0, waiting_mail_1, ["fay", "ann", "bo"], scene)
}

fn play_on_saved(state_0: [u8], state_1: [u8], names: [Str], scene: fn()) {
  play_on([("data/state.0", state_0), ("data/state.1", state_1)], () => {
    // A scene can't check a real password's hash, so each of them sets theirs again.
    for name in names {
      since = checkpoint()
      anonymous().send(Server.reset.send_link("{name}@example.com"))
      choose_password(name, since)
    }

    scene()
  })
}

// ## Mail

pub fn mail_to(name: Str, since: Checkpoint) -> List<Text> {
  since.outgoing_calls("MAIL {name.lower_ascii()}@example.com")
    .map(call => copy last_as_reply([call]).body)
}

// Returns the newest code that was mailed to them. Its mail starts with that, or with a link that
// ends in it, and the other mail starts with a greeting.
pub fn mailed_code(name: Str, since: Checkpoint) -> Text {
  expect becomes_true(20s, () => mail_to(name, since).any(text => not text.starts_with("Hello")))
  text = mail_to(name, since).last_where(it => not it.starts_with("Hello")) else never
  line = text.lines()[0]
  Text(line.cut('#').1 else line)
}

// Lets any earlier mail go out first.
pub fn after_mail() -> Checkpoint {
  wait(1m)
  checkpoint()
}

// How many mails Ann, Bo and Fay have had.
pub fn mail_counts(since: Checkpoint) -> List<Int> {
  wait(1m)
  ["ann", "bo", "fay"].map(name => Int(mail_to(name, since).size))
}

pub fn expect_no_mail(since: Checkpoint) {
  wait(1m)
  expect since.outgoing_calls("MAIL").is_empty()
}

// ## Accounts

// `Server.FILE.NAME(…)` makes the call that the page would. A client's `send` sends it and returns
// the result, or fails as it would on the page. `post_call` returns the whole reply.
pub fn joined(name: Str) -> TestClient {
  since = checkpoint()
  _ = post_join(name, none)
  as_user(name).with_login(post_join(name, mailed_code(name, since)))
}

pub fn post_join(name: Str, code: Text?) -> Reply {
  anonymous().post_call(Server.account.join(name, "{name}@example.com", "a-password", code))
}

// The settings in `play` add an admin, who is `signed_in("admin")`.
pub fn signed_in(name: Str) -> TestClient {
  signing_in = Server.account.sign_in("{name}@example.com", "a-password")
  as_user(name).with_login(anonymous().post_call(signing_in))
}

pub fn join_by_form(tab: BrowserTab, name: Str) {
  tab.click("Create an account")
  tab.type("Email", "{name}@example.com")
  tab.type("Name", name)
  tab.type("Password", "a-password")
  since = checkpoint()
  tab.click("Join")
  tab.type("Code", mailed_code(name, since))
  tab.click("Join")
}

pub fn sign_in_by_form(tab: BrowserTab, name: Str, password: Str) {
  tab.type("Email", "{name}@example.com")
  tab.type("Password", password)
  tab.click("Sign in")
}

// Uses the newest link that was mailed to them.
pub fn choose_password(name: Str, since: Checkpoint) {
  anonymous().send(Server.reset.set_password(mailed_code(name, since), "a-password"))
}

// Returns someone whom the admin has invited, and their account's id.
pub fn invited(name: Str, role: Role = :member) -> (TestClient, Text) {
  (admin, since) = (signed_in("admin"), checkpoint())
  admin.send(Server.people.invite(name, "{name.lower_ascii()}@example.com", role))
  choose_password(name, since)
  (signed_in(name), id_of(admin, name))
}

pub fn id_of(staff: TestClient, name: Str) -> Text {
  everyone = staff.send(Server.people.list())
  copy (everyone.first_where(it => it.email.lower_ascii() == "{name.lower_ascii()}@example.com")
    else panic("not listed")).id
}

pub fn facilitator(name: Str = "fay") -> TestClient { invited(name, :facilitator).0 }

// ## Lists

// Each line has an idea's title, and may have its detail after a bar.
pub fn ideas_of(lines: [Str]) -> List<Idea> {
  List.filled_by(lines.size, i => {
    (title, detail) = lines[i].cut('|')
    Idea { id: 100 - i, title, detail: detail else "" }
  })
}

pub fn lines_of(ideas: [Idea]) -> List<Text> {
  ideas.map(it => if it.detail.is_empty() { Text(it.title) } else { "{it.title}|{it.detail}" })
}

// Nine ideas, with three yeses and two willings to spend on them.
pub fn house_rules() -> Questionnaire {
  ideas =
    ideas_of(["Dinners", "Garden", "Cat", "Parties", "Cleaner", "Piano", "Bikes", "Books", "Games"])
  Questionnaire { title: "Our house", ideas, yeses: 3, willings: 2 }
}

pub const flat_ideas: [Str] = [
  "Piano",
  "Garden",
  "Dinners",
  "Cat|Fostered, for a month.",
  "Parties",
  "Cleaner",
]

// Two yeses and two willings to spend.
pub fn flat_list(lines: [Str] = flat_ideas, additions: AdditionLimit = 0) -> Questionnaire {
  Questionnaire {
    title: "Our flat",
    introduction: "Be bold.",
    ideas: ideas_of(lines),
    yeses: 2,
    willings: 2,
    additions,
  }
}

// One yes and one willing to spend.
pub fn short_list(lines: [Str]) -> Questionnaire {
  Questionnaire { title: "Our plans", ideas: ideas_of(lines), yeses: 1, willings: 1 }
}

// Its ideas are "Idea 0", "Idea 1" and so on.
pub fn numbered_list(
  size: Size,
  yeses: YesLimit,
  willings: WillingLimit,
  additions: AdditionLimit = 0,
) -> Questionnaire {
  ideas = List.filled_by(size, id => Idea { id, title: "Idea {id}" })
  Questionnaire { title: "Our plans", ideas, yeses, willings, additions }
}

// The sample "New housemates".
pub fn housemates() -> Questionnaire { samples.all()[1] }

// Returns the new list's id.
pub fn create_list(host: TestClient, list: Questionnaire) -> Text {
  host.send(Server.lists.create(list))
}

// ## Pairs

// `id` is the pair's.
pub data Cast { fay: TestClient, ann: TestClient, bo: TestClient, list_id: Text, id: Text }

// Most scenes start from this, in which Fay has written the list and invited Ann and Bo to it.
pub fn invited_to(list: Questionnaire) -> Cast {
  (fay, ann, bo) = (facilitator("Fay"), joined("Ann"), joined("Bo"))
  list_id = create_list(fay, list)
  Cast { fay, ann, bo, list_id, id: fay.send(inviting(list_id, "Ann", "Bo")) }
}

pub fn inviting(list_id: Str, first: Str, second: Str) -> ExportCall<Text> {
  Server.invitations.invite(list_id, invitee(first), invitee(second))
}

pub fn invitee(name: Str) -> Invitee {
  Invitee { name, email: Email.read("{name}@example.com") else panic("not an address") }
}

// Both have handed in, and the forms have nine ideas.
pub fn opened_flat() -> Cast {
  cast = invited_to(flat_list(additions: 2))
  hand(cast.ann, cast.id, ["Sauna"])
  hand(cast.ann, cast.id, ["Lodger", "Bees"], was: ["Sauna"])
  hand(cast.bo, cast.id, ["allotment", " cat "])
  cast
}

// Makes the call from what the facilitator sees now.
pub fn withdrawing(host: TestClient, list_id: Str, id: Str) -> ExportCall<()> {
  listed = host.send(Server.pairs.on_list(list_id))
  Server.pairs.withdraw(Seen.of(listed.first_where(it => it.id == id) else panic("not listed")))
}

pub fn leaving_call(id: Str, has_seal: Bool = false) -> ExportCall<()> {
  Server.leaving.leave(id, Seen.of(has_seal))
}

pub fn leave_pair(person: TestClient, id: Str, has_seal: Bool = false) {
  person.send(leaving_call(id, has_seal: has_seal))
}

pub const ended = "That pair has ended, or is for someone else."

// ## Answering

pub fn handing_in(id: Str, lines: [Str], was: [Str] = []) -> ExportCall<Ideas> {
  Server.hand_ins.hand_in(id, Edit.of(ideas_of(was), ideas_of(lines)))
}

pub fn hand(person: TestClient, id: Str, lines: [Str], was: [Str] = []) {
  _ = person.send(handing_in(id, lines, was: was))
}

pub fn form_of(person: TestClient, id: Str) -> List<Text> {
  lines_of(person.send(Server.forms.one(id)).questionnaire.ideas)
}

// Reads a form that's written as a letter for each idea: y, w, n, or a hyphen for no mark.
pub fn marks_in(letters: Str) -> List<Mark?> {
  letters.bytes.map(letter => Mark.all.first_where(mark => mark.name[0] == letter))
}

pub fn fill(person: TestClient, id: Str, letters: Str) {
  for position, chosen in marks_in(letters) {
    if chosen is some(choice) { person.send(Server.forms.mark(id, position, choice)) }
  }
}

pub fn sealing(id: Str, letters: Str) -> ExportCall<()> {
  Server.forms.seal(id, Seen.of(marks_in(letters)))
}

pub fn finish(person: TestClient, id: Str, letters: Str) {
  fill(person, id, letters)
  person.send(sealing(id, letters))
}

pub fn marks_of(person: TestClient, id: Str) -> List<Mark?> {
  person.send(Server.forms.one(id)).marks
}

pub fn repeated(person: TestClient, id: Str) -> List<Text> {
  form = person.send(Server.forms.one(id))
  var titles = List<Text>()
  for position, idea in form.questionnaire.ideas {
    if form.repeats[position] { titles.push(idea.title) }
  }

  titles
}

pub fn titles(found: Results?) -> (List<Text>, List<Text>)? {
  shown = try found
  (
    shown.double_yeses.map(it => Text(it.idea.title)),
    shown.yes_and_willing.map(it => Text(it.idea.title)),
  )
}

// ## Races

// Sends the calls at the same time, and returns their replies. Inside `simulate`, which tries them
// in different orders, write `at_once([ann.new_call(…), bo.new_call(…)])`.
pub fn at_once(racing: [Call]) -> List<Reply> { tasks.map(racing, call => call.send()) }

// One call won, and the others were refused without the server failing.
pub fn expect_one_saved(replies: [Reply]) {
  expect replies.count(reply => reply.status() == 200) == 1
  expect replies.all(reply => reply.status() < 500)
}

// ## Pages

pub fn press(tab: BrowserTab, labels: [Str]) {
  for label in labels { tab.click(label) }
}

// Edges can fall between pixels.
pub fn encloses(outer: BoundingBox, inner: BoundingBox) -> Bool {
  outer.x - 1.0 < inner.x
    and outer.y - 1.0 < inner.y
    and inner.x + inner.width < outer.x + outer.width + 1.0
    and inner.y + inner.height < outer.y + outer.height + 1.0
}

// ## Saved rows, for tests that need no server

// Fay has two lists, and has invited Ann and Bo to one of them. The other has no ideas yet.
pub fn sample_state(sealed_by: [Str]) -> State {
  var sample = State {}
  sample.lists.insert("unused", IdeaList {
    ..list_by("fay"),
    questionnaire: Frozen.of(Questionnaire { title: "Empty" }),
  })

  sample.lists.insert("house", list_by("fay"))
  sample.pairs.insert("pair", pair_of("ann", "bo"))
  for person_id in sealed_by {
    put_form(edit sample, person_id, "ynnnnnnnn")
    seal(edit sample, person_id)
  }

  sample
}

pub fn list_by(facilitator_id: Str) -> IdeaList {
  IdeaList { facilitator_id, questionnaire: Frozen.of(house_rules()) }
}

pub fn pair_of(first: Str, second: Str, list_id: Str = "house") -> Pair {
  Pair { list_id, first: seat_of(first), second: seat_of(second), invited_at: Moment.epoch() }
}

fn seat_of(person_id: Str) -> Seat { Seat { person_id, name: person_id, email: "" } }

pub fn put_form(edit db: State, person_id: Str, letters: Str) {
  db.forms.put(("pair", person_id), Private(person_id, Form { marks: marks_in(letters) }))
}

pub fn seal(edit db: State, person_id: Str) {
  _ = db.pairs.update("pair", pair => {
    if person_id == "ann" { pair.first.is_sealed = true } else { pair.second.is_sealed = true }
  })
}
