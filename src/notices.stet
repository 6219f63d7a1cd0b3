// The mail that tells people about their pair. It never has an idea, or anyone's marks or results,
// in it.
import error
import json { Json }
import smtp
import unicode
import server/jobs
import server/mail
import server/saved_state { Tx }
import ./access
import ./account
import ./brief
import ./mail_settings { Mailer }
import ./state { database, Pair, Seat, State }

pub type Occasion = invited | reminded | revealed | opened

Occasion is Json

data Notice { pair_id: Text, person_id: Text, occasion: Occasion }

Notice is Json { is_saved = true }

data Notices {}

Notices is jobs.Queue {
  name = "notices"
  Value = Notice
}

// The mail is only sent if the change that calls this is saved.
pub fn add(edit tx: Tx, pair_id: Str, seat: Seat, occasion: Occasion) {
  Notices {}.add(edit tx, pair_id, Notice { pair_id, person_id: seat.person_id, occasion })
}

// Someone who has handed in has nothing to do until the forms open. This returns nothing and edits
// no table, so that reminding can't tell who that is.
pub fn remind(db: State, edit tx: Tx, pair_id: Str, seat: Seat) {
  claim if succeeds {
    add.calls.size == if brief.handed_in(db, pair_id, seat.person_id) is none { 1 } else { 0 }
  }

  if not access.has_hand_in(db, pair_id, seat) { add(edit tx, pair_id, seat, :reminded) }
}

// Runs until the server stops. account_mail.stet logs what's wrong with the settings.
pub fn send_all() {
  (mailer, site_url) = (mail_settings.mailer(), mail_settings.site_url()) catch _ { return }
  Notices {}.run_calls(database, :one_peer, job => send(mailer, site_url, job.value))
}

fn send(mailer: Mailer, site_url: Href, notice: Notice) {
  letter = write(database.state(), site_url, notice) else return
  post(mailer, subject(notice.occasion), letter)
}

fn post(mailer: Mailer, subject: Str, letter: Letter) {
  address =
    smtp.Address.parse_international(letter.to) else fail jobs.give_up(error.other("bad address"))
  message = smtp.Mail {
    sender: smtp.Mailbox { name: "Only the Shared Yeses", address: mailer.sender },
    to: [smtp.Mailbox { name: "", address }],
    subject,
    text: letter.text,
  }

  with mail.Transport = mailer.relay { jobs.require_sent(mail.try_send("", message)) }
}

table subject(occasion: Occasion) -> Str {
  :invited  => "You're invited to answer a list"
  :reminded => "A list is waiting for your answers"
  :opened   => "Your form is open"
  :revealed => "You've both sealed"
}

data Letter { to: Text, text: Text }

// Returns none if the pair has been withdrawn or left while the mail was waiting.
fn write(db: State, site_url: Href, notice: Notice) -> Letter? {
  pair = try db.pairs.get(notice.pair_id)
  if pair.standing is not :live { return none }

  list = try db.lists.get(pair.list_id)
  seat = pair.seat_of(notice.person_id)
  title = on_one_line(list.questionnaire.title)
  facilitator = on_one_line(account.name_of(db, list.facilitator_id))
  partner = on_one_line(pair.partner_of(notice.person_id).name)
  news: Text = match notice.occasion {
    :invited => "{facilitator} has invited you and {partner} to answer “{title}”. {how_to_begin}"
    :reminded => "{facilitator} reminds you to answer “{title}”, with {partner}. {how_to_begin}"
    :opened => "You and {partner} have both handed in, so your form for “{title}” is open."
    :revealed => "You and {partner} have both sealed “{title}”, so your results are ready."
  }

  link: Href = "{site_url}/pairs/{notice.pair_id}"
  Letter { to: seat.email, text: "Hello {on_one_line(seat.name)},\n\n{news}\n\n{link}\n" }
}

// With line breaks, a name or a title could pass for a paragraph of ours.
fn on_one_line(typed: Str) -> Text {
  unicode
    .split_where(typed, c => {
      unicode.category(c) is :control | :line_separator | :paragraph_separator
    })
    .join(" ")
}

const how_to_begin = """
  You each answer alone, and only the ideas that you both welcome are shown.

  If you have no password yet, first use the link in our other email to choose one.
  """

// A proof that a letter is the same whatever anyone has added, marked or planned. Nothing calls
// this.
pub fn mail_tells_nothing(
  edit db: State,
  other: State,
  site_url: Href,
  pair_id: Text,
  person_id: Text,
  occasion: Occasion,
) -> Bool fails nothing {
  claim result

  notice = Notice { pair_id, person_id, occasion }
  before = write(db, site_url, notice)
  (db.forms, db.plans) = (copy other.forms, copy other.plans)
  (db.hand_ins, db.merged_ideas) = (copy other.hand_ins, copy other.merged_ideas)
  write(db, site_url, notice) == before
}

// ## When someone leaves

// The pair and even its list may be gone before this is sent, so it has its own copy of their
// names. `to` and `name` are the reader's.
pub data Ending { to: Text, name: Text, title: Text, first_name: Text, second_name: Text }

pub Ending is Json { is_saved = true }

data Endings {}

Endings is jobs.Queue {
  name = "endings"
  Value = Ending
}

// The mail is only sent if the change that calls this is saved.
pub fn add_ending(edit tx: Tx, pair_id: Str, ending: Ending) {
  Endings {}.add(edit tx, pair_id, ending)
}

// Runs until the server stops.
pub fn send_endings() {
  mailer = mail_settings.mailer() catch _ { return }
  Endings {}.run_calls(database, :one_peer, job => {
    post(mailer, "A pair has ended", Letter { to: job.value.to, text: job.value.text() })
  })
}

fn Ending.text(self) -> Text {
  (first, second) = (on_one_line(@first_name), on_one_line(@second_name))
  news = "The pair of {first} and {second} on “{on_one_line(@title)}” has ended, because one of them left."
  "Hello {on_one_line(@name)},\n\n{news}\n"
}
