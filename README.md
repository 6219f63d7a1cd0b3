# Only the Shared Yeses

A private questionnaire for two people who are planning something together. A facilitator writes a list of ideas and invites pairs to it. If the list allows, each person first hands in a few ideas of their own, which go unsigned among the list's. Each person marks every idea yes, willing or no, with a few yeses and willings to spend, and seals their form. Once both have sealed, they see the ideas that they share, with double yeses first, and can note a next step on each. Until then, either can leave the pair, even if the facilitator has withdrawn it, which ends it for both. The facilitator sees only who has sealed. NOTES.md has the rules in full.

    ADMIN_EMAIL=you@example.com ADMIN_PASSWORD=a-long-password stet run --watch

Sign in at http://127.0.0.1:8081, press "Start with two sample lists", open one and invite a pair. The server prints their mail, with each one's link for choosing a password. On the People screen, an admin can make others facilitators, and can demote or disable any other admin. Anyone whose role that admin last set, and who hasn't yet chosen a password, then becomes a member. Accounts already in use keep their roles, as do invitees whose roles were set before the app recorded who set them, so look over that screen when you remove an admin. `stet run --watch` and the tests need Node 22.15 or later, and the tests need Chromium too.

## What's proved
`stet prove` shows these for every input. They're about the server's calls that reply or refuse, and say nothing of panics, memory or timing. They trust Stet's store and sign-in. A person here is an account.

Several of these rules share these gaps:
- Two titles count as the same if they differ only in case, in how an accent was typed, in curly or straight quotes, in invisible formatting characters, in spaces at either end, or in the white space that makes a gap. That comparison is only tested (src/titles.tests). Other look-alikes stay different, such as a Latin and a Cyrillic e, and so do Turkish İ and i, while ß matches ss.
- What's proved of mail is that it's queued, and that it holds no secret. Its wording and its sending are only tested.
- It's only tested that a screen that's behind can't overwrite a newer hand-in or next step.

The rules:
- **The results** are given only to the pair, and only once both have sealed. They're exactly the ideas that have two yeses on the two saved forms, and those with a yes and a willing, each in the form's order and with its own next step (src/results.stet, in the words of src/brief.stet).
- **No reply or refusal gives away anyone else's marks or hand-in,** whether they've begun either, or another pair's added ideas or next steps. That holds for every role. There are three exceptions:
  - Your partner and your facilitator see whether you've sealed.
  - Once you've both handed in, the forms open. Each of you then knows that the other has handed in, and reads their ideas, unsigned, among the list's.
  - Once you've both sealed, you get your results. Where you said yes, they tell you your partner's answer. Where you were willing, they tell you only whether it was a yes.
- **That secrecy is proved for these,** and other calls are under "What's checked, but not proved":
  - Every query but the admin's list of accounts (src/secrecy.stet).
  - Handing in, marking, sealing, noting a next step, leaving, withdrawing, restoring, changing your name, and creating, editing or deleting a list. Nor do they save someone else's secret where it could be read, apart from opening the forms (src/mutation_secrecy.stet).
  - The text and address of each mail about a pair (src/notices.stet). The one about leaving is below.
- **Marking sends no mail, and nor does the first seal or hand-in.** The second seal queues two mails, whatever was marked. The second hand-in queues one, for whoever waited. Only inviting, reminding and leaving queue any other mail about a pair.
- **Only its two people open an invitation,** and it's in the list for each one's home screen until it's erased or left. Each is given their own marks, and the name and address that their partner was invited under. While it's withdrawn, they're told so, and are given none of its ideas or marks (src/forms.stet). Only its facilitator opens a list or sees its pairs, and only while they have the role (src/lists.stet, src/pairs.stet).
- **Both people are given the same ideas in the same order.** With 0 to add, those are the list's. Otherwise a form has no ideas until both have handed in, and marking, sealing and saying no to the rest are refused (src/forms.stet).
- **Only the pair hand in ideas, and only before the forms open.** A hand-in from an up-to-date screen is accepted just when it's within the limit (src/hand_ins.stet).
- **The form has every title from the list and both hand-ins exactly once,** and nothing else. The first hand-in is kept as it was sent, and the second makes the form. If a title was offered twice, the longer detail is kept, and on a tie the first by code points (src/hand_ins.stet).
- **The form doesn't show who wrote what.** The same titles and details give the very same form, whoever offered each, in whatever order and however often (src/merging.stet). Its order goes by the titles alone. That this order is alphabetical is only tested.
- **Your unsealed form comes with exactly its repeats:** the ideas, added or not, whose title is on a form that you've sealed with the same partner. So they depend on nobody's marks (src/forms.stet).
- **A valid mark, seal or next step isn't refused,** and changes just what was asked for. A seal keeps the marks that you reviewed, and is refused if the page says that it showed you other repeats than the form now has. Saying no to the rest changes only the ideas that had no mark.
- **Either of a pair can leave it until both have sealed, and nobody else can.** That holds while it's withdrawn too. It's only refused if the screen was wrong about whether one has sealed, though someone whose account is disabled can't sign in to ask. It changes no other pair, and no list or name. Neither person nor the facilitator is shown the pair again (src/leaving.stet, src/forms.stet, src/pairs.stet).
- **Leaving erases the pair, its marks and its added ideas, unless one has sealed.** If one has, only the other's marks are erased. The sealed form keeps its marks and all of its ideas, including those that either person added (src/leaving.stet).
- **Leaving queues just two mails,** one to the partner and one to the facilitator, and a refusal queues none. Each is written from just its reader's name, the list's title, and the two names in the order of the invitation. So it doesn't depend on how far anyone had got, and the facilitator's is the same whoever left (src/leaving.stet).
- **An admin can't delete an invitee who is in a pair,** even a withdrawn one, or one that was left with a sealed form (src/people.stet).
- **Disabling or demoting an admin makes a member of each invitee who is recorded as having their role from them** (src/people.stet). That a role is recorded as it's given is checked as each change is saved. It's only tested that the record goes when they choose a password, and that their link still works.
- **Asking for a link renews an invitation only if** the invitee has no role, isn't disabled, and had their last recorded link at least ten minutes ago (src/renewals.stet). That's proved of the job that renews links, and it's only tested that a visitor has no other way.
- **No call breaks the rules below,** which are also checked as each change is saved (`State.rules` in src/state.stet). They say nothing of data that an earlier version saved.
  - Only you hand in your ideas, within the limit, and only before the forms open. They open only at the second hand-in, which erases the first, and their ideas never change after that.
  - Only you mark or seal your form. It stays within the list's limits, isn't marked before it opens or while its pair is withdrawn, and is only sealed when it's complete.
  - A sealed form is never reopened, changed or erased. Unsealed ones, and added ideas, are erased if their pair is.
  - A pair that's left once one has sealed keeps that form and its own copy of the list, loses the other form, and never changes again.
  - The same two people never get a second pair on one list, in either order, unless the first has been erased.
  - Only a facilitator writes lists, or sets someone else's name.
  - Only its facilitator changes a list, and never while it has a pair that hasn't been left. Only they invite, withdraw or restore its pairs, or record a reminder, which is at most once a day. Only a pair's two people leave it.
  - A pair keeps its list, its people, and their names and addresses. Neither is its facilitator.
  - No new pair is invited to a list on which someone can say yes, or willing, to more than a third of its own ideas. Nor to one that has a title twice, or that would exceed 100 with all that both may add.
  - Only a pair writes its next steps, once both have sealed, and only on ideas that they share.

## What's checked, but not proved
- The compiler checks that no other call, and no index, opens a form, a plan, a hand-in or a pair's merged ideas. Nor can another call get one to compare with a guess, see whether it's there, or call an export that reads one (src/main.stet, package.stet). That covers inviting, reminding, adding the samples and managing accounts, and test/guesses.mjs plants a guess in each. Reminding is let off for one function, which queues a mail unless that person is waiting, returns nothing and edits no table. Two things aren't caught, though no code does either:
  - Stet lets any code compare two stored functions, along with the values that they hold. So a call could still test a guess at everyone's forms at once, or at the whole of another of those tables.
  - A new function in src/secret_tables.stet is open to every call until src/main.stet limits it.
- The compiler checks that nothing calls the library to set someone else's password, or to get the code from their link (package.stet).
- The compiler checks that no other code sets a role or disables an account (src/main.stet).
- That a seat's address is its own account's is checked at run time, as the pair is saved. The compiler checks that nothing calls the library to change an address, or to remove an account another way (package.stet, src/main.stet).

## What's only tested
- The page, including that it puts double yeses first, points out repeats, warns people before they hand in or leave, and shows the partner's address ahead of their name.
- That an idea's title and detail can be read whole on the form, in the wait after handing in, on a list's screen and in the results. src/reading.tests measures generated ideas in Chromium, at widths from 320 to 1920 pixels. No other browser is tested.
- That the pointer reaches only the marks that are in sight, that Tab brings each into view, and that half of the height is clear on pages down to 320 by 160. src/scrolling.tests tries generated windows and scroll positions in Chromium.
- That the other allowed calls succeed, and that the screens that list things leave nothing out. src/model.tests compares the server with a plain model of one pair, on generated steps.
- That nothing else which a member is given shows the list's ideas or their number before the forms open, or afterwards whether an idea came from the list. The tests compare the replies for two lists.
- That once a pair has been left, its list can be edited or deleted, and that the same two can be invited afresh if neither had sealed.
- That a facilitator can't tell whom a reminder mailed.
- That calls are saved once, through lost replies, races and crashes. The gate tries about ten orders of each race.
- That a form which had opened keeps two titles that now count as the same, and that a pair which an earlier build withdrew can be left.
- That the first screen opens with 1,200 of the longest lists, or of invitations to one (test/long_lists.mjs).
- That pairs which were invited under looser limits, or to a list with a title twice, carry on, in data that earlier builds saved (test/old_data).
- That asking for a link gets the same reply for every address, even on a slow or a full disk, and that the library's own reset doesn't bring back an expired role.
- Who is mailed and when, and accounts. That includes a late invitee's getting their link, and which addresses are refused.

## What it doesn't hide
- Someone who spends a yes on an idea can tell from the results how the other marked it. The form says so.
- Your partner reads the ideas that you add, and may guess that one is yours from its wording, or from having seen the list. They could have seen it in another pair, on a copy, or before an invitation was withdrawn or left. Comparing two forms from one list can show who added an idea, as when you're both invited again and yours has gone. People are warned before they hand in.
- If a title is offered twice, the form keeps the longer detail, and nobody is told. That can change an idea's meaning: your partner's "A big guard dog" would replace your "A small one", or the list's. So read each detail on the form, even of an idea that you added.
- Once someone has sealed, their facilitator can work out that both have handed in.
- Your partner knows that it was you who left, since it wasn't them. A facilitator may be able to guess, as when only one of you ever chose a password.
- A facilitator could invite a second address of their own, under any name. So each person is shown their partner's address, and has to read it.
- The same two people can answer a copy of a list, and each round tells them more. They're warned of each repeat, but a reworded idea isn't recognized, and nor is a partner under a second address.
- Whoever runs the server can read its files, which aren't encrypted. Those and the backups can still hold marks or a hand-in that have been erased, and can show who left a pair.

## The code
Start at src/state.stet, which has the saved data and lists its rules, and src/access.stet, which says who may see what. The page starts in site/src/app.stet, and share/ has what both sides use.

The page uses Stet's look, data tables, sortable list, dialogs, menus, toasts and icons. site/style.css lets the small print in the look's lists wrap, since the look would cut a detail off. The page leaves out MultiSelect for inviting, since a pair is exactly two people who each need a name, and tabs, since no screen has views to switch between.

## Putting it online
For a hosting service, run `stet release --verify --target x86_64-linux-gnu` and then `stet deploy docker`, which adds a Dockerfile and out/backup. Ship everything in out/, and give it these settings. `stet doc DEPLOY BACKUPS` has the rest.
- HOST=0.0.0.0 serves other machines, and PORT is 8080 by default. HOSTS lists the names that people call it by, separated by commas, such as notes.example.com or a router's nas.lan or nas.fritz.box. The server refuses any other, apart from an address or a local name such as localhost.
- STET_BEHIND_PROXY=https says that a proxy in front of it handles TLS. With no proxy, as on a local network, set it to `none`. Passwords and cookies then travel unencrypted.
- DATA is the folder that it saves in, which has to be on a disk that lasts. After the first start, set DATA_THERE=1, so that it won't start empty if that disk is missing. Back it up with `out/backup --from FOLDER --to NEW_FOLDER`, and never with cp.
- ADMIN_EMAIL and ADMIN_PASSWORD add an admin. Use an address that's yours, since its mail can reset the password. If no admin can sign in, a new address adds another.
- SMTP is the mail relay's HOST:PORT, and SMTP_LOGIN is user:password@HOST if it needs a login. MAIL_FROM is the sender's address, and SITE_URL is where a mail's links lead.
