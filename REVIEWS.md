# Reviews

## 2027-01-08, of commit 0377320
**No bug found.**

### What was tried
The built server, with Chromium and a mail relay on the loopback address, and two scenes for long waits.
- **Leaving:** on a slow line, from both sides, with Back pressed while confirming, and 60 races of two leaves, the last seal and a withdrawal. Exactly one was saved in each.
- **Secrecy:** the headers and live updates that Bo gets while Ann marks, one browser used by both in turn, a session that ends on an open form, and printing with one's own marks unfolded.
- **The page:** sealing while marks are still being saved, double clicks beside each final button, hand-ins and list edits from two devices, reloads with unsaved typing, and the longest names and ideas at 320 pixels.
- **Accounts and mail:** 18 odd addresses, bouncing mailboxes among good ones, ADMIN_EMAIL set to a member's address, and an invitee who comes after 400 days.
- **Size:** 1,500 pairs on one list, with a kill straight afterwards, lost none of their 6,000 mails. A form with repeats to find among 150 sealed forms of 100 ideas opened in 41 ms.

### For the owner to decide
Each was seen, and could hurt someone. All but the last follow from what README.md or NOTES.md says.
1. **Inviting the same two again can show who added an idea.** With 1 to add, Ann hands in "Beekeeping" and Bo none. Bo reads the form and leaves. Fay invites them again, and neither adds anything. Beekeeping has gone from Bo's form, so he knows that it was Ann's. The ticket's case 3 asks for this, but its "Must hold" and rule 24 say that leaving tells nobody what you added. Bo learns the same by being in a second pair on that list.
2. **Titles that only look alike count as different ideas.**
   - The list has "Mum's visits", and Bo adds "Mum’s visits", with the curly apostrophe that a phone types. The form has both. Ann says yes to one and Bo to the other, and their results are empty. "No pets" with two spaces in it is also kept apart, and is drawn just the same.
   - Ann has sealed a form with Bo that has "Hens". On a later list, Bo adds "Hens" followed by a zero-width space (U+200B). It isn't flagged as a repeat for Ann, so a partner can ask again in the same words, unwarned.
3. **Leaving after a seal doesn't wipe the slate.** Ann adds "Sauna", Bo seals, and Ann leaves. Sauna is kept, and is a repeat for Bo on a later list. Fay can't invite the two to that list again, even after replacing all of its ideas. This is the open question in NOTES.md.
4. **What's erased can still be read on the server.** Ann hands in "Beekeeping" and leaves. The word was still in the data folder, in plain text, until the next restart. The server's log also gives the account id of whoever left.
5. **A false partner's address isn't in the invitation.** Fay invites Ann with a second address of her own, named "Bo". Ann's mail says "you and Bo", and only the pair's screen shows the address. You've settled that this is the defense.
6. **Mail is dropped after a long outage.** Ann leaves, and the relay is then down for 80 hours. Bo and Fay aren't mailed once it's back, since Stet's queue gives up after three days. Their pair has just gone.
