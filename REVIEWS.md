# Reviews

## 2027-01-08, of commit 0377320
**No bug found.**

### What was tried
The built server, with Chromium and a mail relay on the loopback address, and two scenes for long waits.
- **Leaving:** on a slow line, from both sides, with Back pressed while confirming, and 60 races of two leaves, the last seal and a withdrawal. Exactly one was saved in each.
- **Secrecy:** the headers and live updates that Bo gets while Ann marks, one browser used by both in turn, a session that ends on an open form, and printing with one's own marks unfolded.
- **The page:** sealing while marks are still being saved, double clicks beside each final button, hand-ins and list edits from two devices, reloads with unsaved typing, and the longest names and ideas at 320 pixels.
- **Accounts and mail:** 18 odd addresses, bouncing mailboxes among good ones, ADMIN_EMAIL set to a member's address, and an invitee who comes after 400 days.
- **Size:** 1,500 pairs on one list, with a kill straight afterwards, lost none of their 6,000 mails. A form with repeats to find among 150 sealed forms of 100 ideas opened in 41 ms.

### For the owner to decide
Each was seen, and could hurt someone. All but the last follow from what README.md or NOTES.md says.
1. **Inviting the same two again can show who added an idea.** With 1 to add, Ann hands in "Beekeeping" and Bo none. Bo reads the form and leaves. Fay invites them again, and neither adds anything. Beekeeping has gone from Bo's form, so he knows that it was Ann's. The ticket's case 3 asks for this, but its "Must hold" and rule 24 say that leaving tells nobody what you added. Bo learns the same by being in a second pair on that list.
2. **Titles that only look alike count as different ideas.**
   - The list has "Mum's visits", and Bo adds "Mum’s visits", with the curly apostrophe that a phone types. The form has both. Ann says yes to one and Bo to the other, and their results are empty. "No pets" with two spaces in it is also kept apart, and is drawn just the same.
   - Ann has sealed a form with Bo that has "Hens". On a later list, Bo adds "Hens" followed by a zero-width space (U+200B). It isn't flagged as a repeat for Ann, so a partner can ask again in the same words, unwarned.
3. **Leaving after a seal doesn't wipe the slate.** Ann adds "Sauna", Bo seals, and Ann leaves. Sauna is kept, and is a repeat for Bo on a later list. Fay can't invite the two to that list again, even after replacing all of its ideas. This is the open question in NOTES.md.
4. **What's erased can still be read on the server.** Ann hands in "Beekeeping" and leaves. The word was still in the data folder, in plain text, until the next restart. The server's log also gives the account id of whoever left.
5. **A false partner's address isn't in the invitation.** Fay invites Ann with a second address of her own, named "Bo". Ann's mail says "you and Bo", and only the pair's screen shows the address. You've settled that this is the defense.
6. **Mail is dropped after a long outage.** Ann leaves, and the relay is then down for 80 hours. Bo and Fay aren't mailed once it's back, since Stet's queue gives up after three days. Their pair has just gone.

## 2027-01-08, a second review, of commit 6e7020d
**Two bugs found, both on the screen for marking.** For each, invite Ann and Bo to the sample "New housemates", and open Ann's form in Chromium. Sizes are in CSS pixels.

### Bugs
1. **A tap on blank space changes the mark of an idea that's out of sight.**
   - **Input:** at 390 by 700, Ann says No to "Foster a cat". She scrolls on until its buttons' top edge is 40 pixels from the top of the window, where they can't be seen. She taps the blank strip between the header and the tally, in line with the Yes buttons and 56 pixels down.
   - **Right answer:** nothing happens, and her No stands. She pressed no mark that she could see, and rule 21 says that you can read an idea where you mark it.
   - **What it did:** it saved Yes for "Foster a cat". The only sign was that the tally went from 4 yeses left to 3. The review before sealing lists her yeses, but unless she spots it there, she seals a yes to something that she turned down. The strip is 8 pixels high, from 52 down, and a mouse does the same at 1280 by 720.
2. **In a short window, as when a laptop is zoomed in, no idea can be read.**
   - **Input:** make the page 341 by 162, which is a laptop's window of 1366 by 650 at 400% zoom. Scroll through the form.
   - **Right answer:** every idea and its marks can be scrolled into view. Rule 21 says so, and NOTES.md promises it "on any screen from 320 pixels wide".
   - **What it did:** the header, the tally and the bottom bar stayed put and filled the window. Screenshots taken all the way down the 14 ideas were identical, with no idea or mark in any. At 300% (455 by 216), the ideas passed through a slit about 32 pixels high, which is less than one button.

### What was tried
The built server, with Chromium and a mail relay on the loopback address, in places that the first review doesn't list.
- **Upgrades:** data from the first version and from the last before leaving, with results, a half-marked form, a hand-in, a withdrawn pair, an unused link and unsent mail. Nothing was lost.
- **The page:** marking while offline, through an 80-second outage and just before signing out; a partner signing in over an unsent mark; clashing next steps; jumping between two pairs' screens; odd pastes, numbers and old drafts in the list editor; and rows that change while a withdrawal is being confirmed.
- **Ways of reading:** zoom, a phone on its side, the keyboard, dark and forced colors, right-to-left titles, markup in a title, and printing. Two blemishes: Tab can leave a focused mark behind the bottom bar, and printed results show the "Add a next step" button.
- **Accounts and mail:** disabled and twice-invited invitees, a role changed under an open page, ADMIN_EMAIL set to an invitee's address or a new one, plain HTTP under a local name, and 13 mailboxes that kept failing with a 450 or a 452, which held up no other mail.
- **Not tried:** backups, the Dockerfile and a release's `--verify`, whose tools aren't installed here.

### For the owner to decide
Each was seen, and could hurt someone. The first review's six still stand.
1. **A withdrawal can take away the chance to leave.** Ann seals, and Fay withdraws the pair. Ann can't leave it now. Fay restores it, which mails nobody, and Bo seals. Bo gets the results, and it's too late for Ann to leave, though she had tried to.
2. **A partner can replace an idea's detail, and so its meaning.** Ann adds "Dog" with "Only a small one.", and Bo adds "Dog" with "A big guard dog, kept in the hall." The form has only Bo's, and nothing warns Ann that hers has gone. Bo replaced the list's "Indoors only." on "Cat" in the same way. That's the rule that the longer detail is kept.
3. **A removed admin's invitations still work.** Al, an admin, invites a second address of his own as an admin. Fay disables Al. He then uses that link, and is an admin again. Fay has to notice the invitee on the People screen.
4. **Ignoring case goes wrong in some languages.** Turkish "İki kedi" and "iki kedi" differ only in case, but both were put on one form, and one isn't tagged as a repeat of the other. German "Maße" and "Masse" are different words, but the list's "Maße" was dropped from the form when Ann added "Masse".
