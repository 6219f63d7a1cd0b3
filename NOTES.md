# Notes

The owner has settled these:
- **Double yeses keep their label,** so someone who spends a yes on an idea can work out the other's answer to it. The form keeps its warning of that.
- **There's no code to confirm a partner.** The address on the form is the defense.
- **Facilitators are trusted,** so inviting has no quota. Leaving a pair takes the place of a Decline button.
- **Admins are trusted,** so someone whose account is disabled can't leave until it's enabled again.
- **An old pair that's still handing in gets a look-alike title once.**
- **A sealed form is kept for good,** and leaving never erases one.
- **Of two ideas with one title, the longer detail wins,** even though that can change what the idea means.
- **In a form's alphabetical order, an accented letter goes with its plain one,** so Éclairs comes before Eggs. Anything else, such as ø, a digit or another script, goes by its code point.

## Rules that always hold
Who may see and do what:
- A **visitor** can join and sign in, and sees nothing else.
- A **member** sees the forms that they've been invited to, their own marks and the ideas that they've handed in, their partner's name and address, and whether their partner has sealed. They can leave a pair, withdrawn or not, until both have sealed. After that, they see the ideas that they share, and either can note a next step on each, which only the two of them see.
- A **facilitator** also writes lists, and invites pairs to them. They see only their own lists, and of each pair only who has sealed.
- An **admin** is a facilitator who also gives out roles and disables accounts. They can't see anyone else's lists, marks or results.

Revealing:
1. An idea is revealed only when one person said yes, and the other said yes or willing. Every such idea is revealed, once, with double yeses first.
2. Neither person sees any result until both have sealed.
3. Nobody is shown anyone else's marks, or how far they've got.

Forms:

4. Only you can mark or seal your form.
5. Nobody spends more yeses or willings than the list gives them.
6. A form is only sealed once every idea has a mark.
7. A sealed form is never reopened, changed or erased.

Lists and pairs:

8. Only a facilitator has lists, and only its own facilitator changes a list or invites to it.
9. A list doesn't change while a pair is invited to it.
10. No new pair is invited to a list on which a person can say yes, or willing, to more than a third of the ideas. Only the list's own ideas count. A pair that was invited under looser limits carries on under them.
11. A pair is two different people, and neither is the list's facilitator. Nobody is swapped into a pair.
12. The same two people answer a list only once. They can only start afresh if neither had sealed.
13. The address that a person is shown for their partner is that of their partner's account. A pair's names and addresses never change, and nobody's account is deleted while they're in one, even if it's withdrawn.

Next steps:

14. Only a pair reads or writes its next steps, and each is on an idea that they share.

Repeats:

15. Every repeat is pointed out to you before you seal, and to nobody else. The warning depends on nobody's marks.

Links:

16. Asking for a link tells a visitor nothing about who has an account, and never brings back a role.

Added ideas:

17. Nothing that you're given in one pair tells you who wrote an idea that you didn't. It's all the same whether that came from your partner or from the list. But comparing two forms from one list can show who added an idea.
18. Nobody outside a pair, its facilitator and admins included, learns its added ideas, how many there are, or who has handed in.
19. Both people mark the same ideas in the same order, which never change once the forms open. Where they handed in, every title from the list or either's last hand-in is there exactly once.
20. Until both have handed in, neither marks or seals, or is given any of the list's ideas or their number. All that you're told of your partner's handing in is that the forms have opened.

Reading:

21. You can read every word of an idea where you mark it, on a phone as on a laptop.
22. Wherever an idea's detail is shown for reading, all of it is shown.

Leaving:

23. Only the two people in a pair can leave it. Either can at any time until both have sealed, whatever its facilitator does, and never after that. Leaving changes no other pair.
24. Leaving tells nobody your marks, the ideas that you added, or how far you had got with either. But someone who saw the form can compare it with another from the same list, which can show who added an idea.

Roles:

25. A role that nobody has taken up ends with the authority of the admin who gave it.

Marking:

26. A tap or a click only changes a mark that you can see.

## Other rules
- The form, the wait after handing in, a list's screen and the results show each idea's whole title and detail, on as many lines as they need. On any screen from 320 pixels wide, that takes no press, hover or sideways scroll, and the three marks stay with their idea and clear of its words. The review before sealing lists only titles.
- On pages down to 320 by 160, every word and button of every screen scrolls into view, with at least half of the height clear. So under 544 pixels high, the header and the bottom bar scroll away together at the top. Under 320 high, so does the tally, which otherwise stays in sight. A passing message covers more while it shows, but under 544 high it keeps to the lower half.
- Tab and Shift+Tab bring each mark wholly into view, clear of the header, the tally and the bottom bar.
- A field for typing an idea is one line. If its text was changed elsewhere meanwhile, the note under it quotes only the start of a long change.
- Only its facilitator withdraws a pair, and only until both have sealed. If nobody has sealed, the pair, its marks and its added ideas are erased. If one has, the facilitator can restore it with the same form, which mails nobody, and its list stays fixed.
- Meanwhile it stays on both home screens, tagged "Withdrawn". Its screen says that the facilitator may restore it, and gives no ideas or marks. All that can be done there is to leave, which works as it does after any first seal.
- "Leave this pair" is a quiet button at the foot of a pair's screen, well away from the marks, until there are results. You confirm first, after being told what will be lost and who will be mailed, and are then taken home. If the first seal comes while you're confirming, you're told and press again.
- A pair that's been erased or left, or that isn't yours, gets the same words for everyone: "That pair has ended, or is for someone else."
- A pair that's left goes from both home screens and from the facilitator's list, which can be edited or deleted again if it has no other pair. If nobody has sealed, its marks and added ideas are erased, and the same two can be invited afresh. No account is removed.
- If one had sealed, only the other's marks are erased. The sealed form is kept with its ideas, added or not, whatever becomes of the list, and still counts for repeats. Nobody can open or restore it, those two can't be invited to that list again, and neither's account can be deleted.
- When someone leaves, their partner and the facilitator each get one mail, even if that account has been disabled or has lost its role. It names the list and both people, and says that one of them left, but not which. No reason is asked for. Whoever left gets none, and the pair's other mail isn't sent if it's still waiting.
- People are mailed when they're invited, and when both have sealed. Whoever handed in first is mailed when the forms open. A facilitator can remind a pair once a day, which mails whoever hasn't sealed, or before the forms open, whoever hasn't handed in. No mail has ideas, marks or results in it, and a line break in a name or a title is mailed as a space.
- An invitee who has no account gets one, with a mailed link to choose a password. That lasts a week, and each new invitation or reminder replaces it. If they've been given a role, only an admin can replace it.
- "Forgot your password?" mails an invitee who has no role a fresh link for a week, whether or not their last has expired, but not within ten minutes of that one. A disabled account gets none. An invitee who has a role gets a link that ends when their invitation does, and none after that. The reply is the same for every address, and joining points an invitee there.
- Joining, an admin's invitation and a pair's all refuse the same addresses, such as josé@example.com, and mail nothing. An account that already has one can still sign in and reset its password.
- Nobody has to spend all of their yeses or willings. Two willings reveal nothing.
- A list has up to 100 ideas, and its facilitator sets the limits. One is how many ideas each person may add, from 0 to 5, which starts at 0. Results keep the form's order within each group.
- A list that's too short for its limits can still be saved. Its screen, and the refusal to invite, say how many ideas it needs, and if it can't have that many, how far to lower the limit.
- Nor is a new pair invited if the list's ideas, plus all that both may add, exceed 100, or if it has the same title twice. Such a list saves, and its pairs carry on. Its screen and the refusal say how many it may have, and name the first title that comes again.
- Wherever titles are compared, case, spaces at either end, how an accent was typed and invisible formatting characters (Unicode's category Cf) are ignored. ‘ and ’ count as ', “ and ” count as ", and any run of white space counts as one space. Titles are shown as they were typed, and a form that has opened keeps its ideas and order, even if two of them now count as the same.
- With 0 to add, nobody hands in, and the form is the list in its own order. Otherwise each person first hands in their ideas, or says that they have none, after a warning that their partner will read them and may guess the author. They see the list's title, introduction and limits. No idea is refused for matching another.
- Whoever hands in first can read and change their ideas until the second hand-in opens both forms. A change is refused after that, or from a screen that's behind. Ideas that are typed but not handed in aren't kept on the device.
- Those forms have the list's ideas and both people's in alphabetical order, ignoring whatever is ignored in comparing titles, even if nobody added any. Nothing marks one as added. Of ideas with the same title, the one whose detail has most characters is kept, and on a tie the first by code points of title and then of detail.
- An added idea brings no extra yeses or willings, and never joins the list. It's marked, revealed, planned and counted for repeats like any other, though no repeat is pointed out before the forms open.
- An idea on your unsealed form is a repeat if you've sealed a form with the same partner that has an idea of the same title. Any facilitator's list counts, as does a pair that was withdrawn or left, and one that your partner hasn't sealed.
- Each repeat is tagged "Asked before". Above the ideas, and where you confirm your seal, you're told how many there are, and that answering again can show your partner more of your marks. The earlier list isn't named, and a repeat blocks nothing. If new ones appear while you're confirming, as when you seal another form on another device, you're shown them and press again.
- A person can be in several pairs, even on one list, with a separate form in each. In a pair they go by the name that the facilitator gave. A form shows the partner's address before that name, which could imitate one.
- When an admin is disabled or stops being an admin, everyone whose role they were the last to set, and who hasn't yet chosen a password, becomes a member. Their link still works, and reinstating the admin doesn't undo it.
- A facilitator who loses the role can't open their lists, but their pairs carry on.
- Someone whose account an admin has disabled can't be invited or reminded. Until they've sealed, that refuses their pair's reminder whether or not they've handed in.
