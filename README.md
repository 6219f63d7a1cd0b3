# Only the Shared Yeses

A private questionnaire for two people who are planning something together. A facilitator writes a list of ideas and invites pairs to it. Each person marks every idea yes, willing or no, with a few yeses and willings to spend, and seals their form. Once both have sealed, they see the ideas that they share, with double yeses first, and can note a next step on each. The facilitator sees only who has sealed. NOTES.md has the rules in full.

    ADMIN_EMAIL=you@example.com ADMIN_PASSWORD=a-long-password stet run --watch

Sign in at http://127.0.0.1:8081, press "Start with two sample lists", open one and invite a pair. The server prints their mail, with each one's link for choosing a password. On the People screen, an admin can make others facilitators, and can demote or disable any other admin. `stet run --watch` and the tests need Node 22.15 or later.

## What's proved
`stet prove` shows these for every input. They're about calls that return, and trust Stet's store and sign-in.

- **Comparing two forms** gives exactly the ideas with two yeses, and those with a yes and a willing. It gives the same to both people, and an answer to any other idea leaves no trace in it (src/matching.stet).
- **The queries for forms, results, lists and pairs** don't depend on anyone else's marks, apart from your results once you've both sealed. That holds for every role, and for refusals too (src/secrecy.stet).
- **No mutation breaks these,** which are also checked as each change is saved (`State.rules` in src/state.stet):
  - Only you mark or seal your form. It stays within the limits, and is only sealed when it's complete.
  - A sealed form is never reopened, changed or erased. An unsealed one is erased if its pair is.
  - Only its facilitator changes a list, and never while it has a pair. Only they invite, withdraw or restore its pairs.
  - A pair keeps its people, neither is its facilitator, and its list makes each say no to something.
  - Only a pair writes its next steps, once both have sealed.

## What's only tested
- That the right two forms are compared, and that the right ideas are then shown, with double yeses first. Nothing about the page is proved.
- That allowed calls succeed, and save what was asked for, through lost replies, races and crashes.
- That no mutation's reply gives away a mark, that outsiders can't read next steps, and that facilitators can't see each other's lists.
- That only facilitators have lists, and that two people answer a list once. Both are also checked on every change.
- Mail and accounts.

## What it doesn't hide
- Someone who spends a yes on an idea can tell from the results how the other marked it. The form says so.
- A facilitator could invite a second address of their own. So each person is shown their partner's address.
- Whoever runs the server can read its files, which aren't encrypted.

## The code
Start at src/state.stet, which has the saved data and lists its rules, and src/access.stet, which says who may see what. The page starts in site/src/app.stet, and share/ has what both sides use.

The page uses Stet's look, data tables, sortable list, dialogs, menus, toasts and icons. It leaves out MultiSelect for inviting, since a pair is exactly two people who each need a name, and tabs, since no screen has views to switch between.

## Putting it online
For a hosting service, run `stet release --verify --target x86_64-linux-gnu` and then `stet deploy docker`, which adds a Dockerfile and out/backup. Ship everything in out/, and give it these settings. `stet doc DEPLOY BACKUPS` has the rest.
- HOST=0.0.0.0 serves other machines, and PORT is 8080 by default. HOSTS lists the names that people call it by, separated by commas, such as notes.example.com or a router's nas.lan or nas.fritz.box. The server refuses any other, apart from an address or a local name such as localhost.
- STET_BEHIND_PROXY=https says that a proxy in front of it handles TLS. With no proxy, as on a local network, set it to `none`. Passwords and cookies then travel unencrypted.
- DATA is the folder that it saves in, which has to be on a disk that lasts. After the first start, set DATA_THERE=1, so that it won't start empty if that disk is missing. Back it up with `out/backup --from FOLDER --to NEW_FOLDER`, and never with cp.
- ADMIN_EMAIL and ADMIN_PASSWORD add an admin. Use an address that's yours, since its mail can reset the password. If no admin can sign in, a new address adds another.
- SMTP is the mail relay's HOST:PORT, and SMTP_LOGIN is user:password@HOST if it needs a login. MAIL_FROM is the sender's address, and SITE_URL is where a mail's links lead.
