# Only the Shared Yeses

This web app lets two people who are planning something together, such as new housemates, find out what they'd both welcome without either having to ask.

A facilitator writes a list of ideas and invites a pair to it. If the list allows, each person first hands in a few ideas of their own, which are merged unsigned with the list's. Each then marks every idea yes, willing or no, with only a few yeses and willings to spend, and seals their form. Once both have sealed, they see the ideas to which one said yes and the other said yes or willing, and can note a next step on each. The facilitator sees only who has sealed.

A pair is live unless its facilitator has withdrawn it or one of the two has left it, and neither can happen once both have sealed. NOTES.md has the rules in full.

## Try it
Start the server from this folder:

    ADMIN_EMAIL=you@example.com ADMIN_PASSWORD=a-long-password stet run

1. Open http://127.0.0.1:8080, and sign in with that address and password.
2. Press "Start with two sample lists", open "New housemates" and press "Invite a pair". Enter Ann with ann@example.com and Bo with bo@example.com, and press "Send the invitations".
3. The server prints its mail in the terminal. Find "Choose a password" to ann@example.com, and open the link under it, without the quotes. Set a password, press "Sign in with it" and sign in as Ann.
4. Open "New housemates". Say Yes to "Foster a cat" and "Pay for a cleaner", and Willing to "Grow herbs and tomatoes". Press "Say no to the 11 left", "Review and seal" and "Seal my form".
5. Do steps 3 and 4 as Bo, with his own link, but say Willing to the cleaner. As he seals, he reads "You and Ann share 2 ideas". The cat comes first, as a double yes, and then the cleaner. The herbs stay hidden, since neither said yes.
6. Sign out, sign in as Ann and open "New housemates". She has the same results.

The server saves everything in data/. On the People screen, an admin can make others facilitators, and can demote or disable any other admin.

## What's proved
`stet prove` shows the following for every input. The proofs are about the server's calls that reply or refuse. They say nothing of panics, memory, timing or data that an earlier version saved, and they trust Stet's store and sign-in. A person here is an account.

**The results are right.** They're given only to the pair, and only once both have sealed. They're exactly the ideas with two yeses, and those with a yes and a willing, each with its own next step (src/results.stet).

**Answers stay secret.** No reply or refusal gives away someone else's marks or hand-in, or another pair's added ideas or next steps, whatever the caller's role. The only exceptions are who has sealed, the merged ideas once both have handed in, and the results. Marking queues no mail, and nor does the first seal or hand-in. The secrecy is proved of the mail about a pair, of every query but the admin's list of accounts, and of every change to a form, a pair or a list but inviting, reminding and adding the samples (src/secrecy.stet, src/mutation_secrecy.stet, src/notices.stet).

**Your form is yours.** Only you hand in, mark or seal it, within the list's limits, and a valid mark or seal isn't refused. A form is sealed only when it's complete, and is then never reopened, changed or erased. Until then, it comes with exactly its repeats, which are the ideas that you've already sealed with the same partner (src/forms.stet, src/rules.stet).

**Both people mark the same ideas.** A merged form has each title from the list and both hand-ins exactly once, and is the same whoever offered what. Its ideas never change once it opens (src/hand_ins.stet, src/merging.stet).

**A pair is fairly invited.** Only a list's own facilitator opens it, changes it or invites to it, and it can't change while it has a live or withdrawn pair. A new pair's list has to meet the limits on inviting, which are below. A pair keeps its two people, neither is its facilitator, and the same two get a second pair on one list only if the first was erased (src/rules.stet).

**Either person can leave until both have sealed,** even if the pair is withdrawn, so long as their screen was right about whether one has sealed. Leaving erases the pair, except that a sealed form is kept with its ideas, out of everyone's sight. It changes no other pair, and queues two mails, each made from just its reader's name, the list's title and the two names in the order of the invitation (src/leaving.stet).

**Accounts can't be used to get around this.** An admin can't delete an invitee who is in a pair. Disabling or demoting an admin makes a member of each invitee who is recorded as having a role from them (src/people.stet). The job that renews an invitee's link never does so for one who has a role or is disabled, or twice in ten minutes (src/renewals.stet).

## What's checked, but not proved
The compiler checks that inviting, reminding, adding the samples and managing accounts can't reach anyone's marks, added ideas or next steps, except that reminding skips the mail to whoever has handed in. It also checks that nothing calls the library to set someone else's password or to change an address (src/main.stet, package.stet). It wouldn't catch code that compared a whole secret table with a guess, or a new function in src/secret_tables.stet that src/main.stet doesn't limit. No code does either.

As each change is saved, the server checks that a pair's addresses are those of its accounts, and that an invitee's role is recorded with the admin who gave it.

## What's only tested
The whole page is only tested, including its warnings and that double yeses come first. Tests in Chromium, and in no other browser, measure that every idea can be read whole from 320 pixels wide, that a press only reaches a mark that's in sight, and that half of a short window stays clear.

The proofs rely on a comparison that says when two titles are the same, and that's only tested (src/titles.tests). So is the alphabetical order of a merged form, and that no other reply shows the list's ideas before the forms open, or afterwards which were added.

The wording and sending of mail are only tested, as are joining, passwords, and that asking for a link gets the same reply for every address. So is that the other allowed calls succeed, that a screen that's behind can't overwrite a newer hand-in or next step, and that a call is saved once through lost replies, races and crashes, with about ten orders tried for each race. Other tests compare the server with plain models of a pair and of roles, open data that earlier versions saved, and load the first screen with 1,200 of the longest lists.

`stet test --scripts` runs the tests, which need Node 22.15 or later and Chromium.

## Limits
- A form has up to 100 ideas, and each person may be allowed to add up to 5. A title has up to 120 characters, and a detail or a next step up to 500.
- A pair can't be invited to a list on which the yeses, or the willings, are more than a third of its own ideas. Nor can one be invited if the list has a title twice, or has no room for all that both may add.
- Titles that differ only in case, extra spaces, curly quotes, invisible characters or how an accent was typed count as the same. Other look-alikes don't, such as a Latin and a Cyrillic e, or Turkish İ and i, though ß matches ss.
- Admins are trusted. Someone whose account is disabled can't leave a pair until it's enabled again, and if they had sealed, their partner can get the results meanwhile.
- When you remove an admin, look over the People screen. Accounts that are already in use keep their roles, and so do invitees whose roles were set before the app recorded who set them.
- Facilitators are trusted too, so there's no quota on invitations.

## What it doesn't hide
- Someone who spends a yes on an idea can tell from the results how the other marked it. The form says so.
- Your partner reads the ideas that you add, and may guess that one is yours from its wording, or from having seen the list. They could have seen it in another pair, on a copy, or before an invitation was withdrawn or left. Comparing two forms from one list can show who added an idea, as when you're both invited again and yours has gone. People are warned before they hand in.
- If a title is offered twice, the form keeps the longer detail, and nobody is told. That can change an idea's meaning: your partner's "A big guard dog" would replace your "A small one", or the list's. So read each detail on the form, even of an idea that you added.
- Once someone has sealed, their facilitator can work out that both have handed in.
- Your partner knows that it was you who left, since it wasn't them. A facilitator may be able to guess, as when only one of you ever chose a password.
- A facilitator could invite a second address of their own, under any name. So each person is shown their partner's address, and has to read it.
- The same two people can answer a copy of a list, and each round tells them more. They're warned of each repeat, but a reworded idea isn't recognized, and nor is a partner under a second address.
- Whoever runs the server can read its files, which aren't encrypted. Those and the backups can still hold marks or a hand-in that have been erased, and can show who left a pair.

## The code
Start at src/state.stet, which has the saved data and lists its rules, and src/access.stet, which says who may see what. The page starts in site/src/app.stet, and share/ has what both sides use. AGENTS.md says how to make a change.

The page uses Stet's look, data tables, sortable list, dialogs, menus, toasts and icons. It leaves out MultiSelect for inviting, since a pair is exactly two people who each need a name, and tabs, since no screen has views to switch between.

## Putting it online
For a hosting service, run `stet release --verify --target x86_64-linux-gnu` and then `stet deploy docker`, which adds a Dockerfile and out/backup. Ship everything in out/, and give it these settings. `stet doc DEPLOY BACKUPS` has the rest.
- HOST=0.0.0.0 serves other machines, and PORT is 8080 by default. HOSTS lists the names that people call it by, separated by commas, such as notes.example.com or a router's nas.lan or nas.fritz.box. The server refuses any other, apart from an address or a local name such as localhost.
- STET_BEHIND_PROXY=https says that a proxy in front of it handles TLS. With no proxy, as on a local network, set it to `none`. Passwords and cookies then travel unencrypted.
- DATA is the folder that it saves in, which has to be on a disk that lasts. After the first start, set DATA_THERE=1, so that it won't start empty if that disk is missing. Back it up with `out/backup --from FOLDER --to NEW_FOLDER`, and never with cp.
- ADMIN_EMAIL and ADMIN_PASSWORD add an admin. Use an address that's yours, since its mail can reset the password. If no admin can sign in, a new address adds another.
- SMTP is the mail relay's HOST:PORT, and SMTP_LOGIN is user:password@HOST if it needs a login. MAIL_FROM is the sender's address, and SITE_URL is where a mail's links lead.

Back up before you upgrade from a version that saved pairs without a `standing`. This version opens its data, but going back takes the backup.
