// The mail that tells people about their pair. It never has an idea, or anyone's marks or results,
// in it. A change queues it, and it's only written and sent if that change is saved.
import error
import json { Json }
import smtp
import unicode
import server/backend
import server/jobs
import server/saved_state { Tx }
import ./access { Place }
import ./account
import ./brief
import ./mail_settings
import ./state { database, Seat, State }

// ## Queuing

pub type Occasion = invited | reminded | revealed | opened

Occasion is Json

// This is about a live pair, which is looked up as the mail is sent.
data Notice { pair_id: Text, person_id: Text, occasion: Occasion }

Notice is Json { is_saved = true }

data Notices {}

Notices is jobs.Queue {
  name = "notices"
  Value = Notice
}

// This is about a pair that's been left. That and even its list may be gone before the mail is
// sent, so it has its own copy of their names. `to` and `name` are the reader's.
pub data Ending { to: Text, name: Text, title: Text, first_name: Text, second_name: Text }

pub Ending is Json { is_saved = true }

data Endings {}

Endings is jobs.Queue {
  name = "endings"
  Value = Ending
}

pub fn add(edit tx: Tx, pair_id: Str, seat: Seat, occasion: Occasion) {
  Notices {}.add(edit tx, pair_id, Notice { pair_id, person_id: seat.person_id, occasion })
}

pub fn add_ending(edit tx: Tx, pair_id: Str, ending: Ending) {
  Endings {}.add(edit tx, pair_id, ending)
}

// Someone who has handed in has nothing to do until the forms open. This returns nothing and edits
// no table, so that reminding can't tell who that is.
pub fn remind(db: State, edit tx: Tx, pair_id: Str, seat: Seat) {
  claim if succeeds {
    add.calls.size == if brief.handed_in(db, pair_id, seat.person_id) is none { 1 } else { 0 }
  }

  if not access.has_hand_in(db, pair_id, seat) { add(edit tx, pair_id, seat, :reminded) }
}

// Tells the partner and the facilitator of whoever is leaving this place.
pub fn announce_leaving(db: State, edit tx: Tx, place: Place) {
  partner = place.partner()
  facilitator = tx.members.get(place.list.facilitator_id)
    else panic("only an account that was never used is deleted")
  ending = Ending {
    to: partner.email,
    name: partner.name,
    title: place.list.questionnaire.title,
    first_name: place.pair.first.name,
    second_name: place.pair.second.name,
  }

  add_ending(edit tx, place.pair_id, ending)
  add_ending(edit tx, place.pair_id, Ending {
    ..ending,
    to: facilitator.name,
    name: account.name_of(db, facilitator.id),
  })
}

// ## Writing

data Letter { to: Text, subject: Text, text: Text }

fn Letter.new(to: Str, name: Str, subject: Str, news: Str) -> Letter {
  Letter { to, subject, text: "Hello {on_one_line(name)},\n\n{news}\n" }
}

// Returns none if the pair has been withdrawn or left while the mail was waiting.
fn Notice.letter(self, db: State, site_url: Href) -> Letter? {
  pair = try db.pairs.get(@pair_id)
  if pair.standing is not :live { return none }

  list = try db.lists.get(pair.list_id)
  seat = pair.seat_of(@person_id)
  title = on_one_line(list.questionnaire.title)
  facilitator = on_one_line(account.name_of(db, list.facilitator_id))
  partner = on_one_line(pair.partner_of(@person_id).name)
  (subject, news): (Str, Text) = match @occasion {
    :invited => (
      "You're invited to answer a list",
      "{facilitator} has invited you and {partner} to answer “{title}”. {how_to_begin}",
    )
    :reminded => (
      "A list is waiting for your answers",
      "{facilitator} reminds you to answer “{title}”, with {partner}. {how_to_begin}",
    )
    :opened => (
      "Your form is open",
      "You and {partner} have both handed in, so your form for “{title}” is open.",
    )
    :revealed => (
      "You've both sealed",
      "You and {partner} have both sealed “{title}”, so your results are ready.",
    )
  }

  link: Href = "{site_url}/pairs/{@pair_id}"
  Letter(seat.email, seat.name, subject, "{news}\n\n{link}")
}

const how_to_begin = """
  You each answer alone, and only the ideas that you both welcome are shown.

  If you have no password yet, first use the link in our other email to choose one.
  """

fn Ending.letter(self) -> Letter {
  (first, second, title) =
    (on_one_line(@first_name), on_one_line(@second_name), on_one_line(@title))
  news = "The pair of {first} and {second} on “{title}” has ended, because one of them left."
  Letter(@to, @name, "A pair has ended", news)
}

// With line breaks, a name or a title could pass for a paragraph of ours.
fn on_one_line(typed: Str) -> Text {
  unicode
    .split_where(typed, c => {
      unicode.category(c) is :control | :line_separator | :paragraph_separator
    })
    .join(" ")
}

// A proof that a letter is the same whatever anyone has added, marked or planned. Nothing calls
// this.
pub fn mail_tells_nothing(
  edit db: State,
  other: State,
  site_url: Href,
  pair_id: Text,
  person_id: Text,
  occasion: Occasion,
) -> Bool fails nothing {
  claim result

  notice = Notice { pair_id, person_id, occasion }
  before = notice.letter(db, site_url)
  (db.forms, db.plans) = (copy other.forms, copy other.plans)
  (db.hand_ins, db.merged_ideas) = (copy other.hand_ins, copy other.merged_ideas)
  notice.letter(db, site_url) == before
}

// ## Sending

// Both queues are sent until the server stops. account_mail.stet logs what's wrong with the
// settings, and mail that needs one which is missing goes on waiting.
pub fn add_senders(edit router: backend.Router) {
  router.background(() => send_from(Endings {}, ending => some(ending.letter())))
  router.background(() => {
    site_url = mail_settings.site_url() catch _ { return }
    send_from(Notices {}, notice => notice.letter(database.state(), site_url))
  })
}

fn send_from<Q: jobs.Queue>(queue: Q, write: concurrent fn(Q.Value) -> Letter?) {
  mailer = mail_settings.mailer() catch _ { return }
  queue.run_calls(database, :one_peer, job => {
    Letter { to, subject, text } = write(job.value) else return
    address =
      smtp.Address.parse_international(to) else fail jobs.give_up(error.other("bad address"))
    mailer.send(address, subject, text, sender_name: "Only the Shared Yeses")
  })
}
