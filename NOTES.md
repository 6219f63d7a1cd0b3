# Notes
There are no open questions.

## Rules that always hold
Who may see and do what:
- A **visitor** can join and sign in, and sees nothing else.
- A **member** sees their own pairs: their form, their marks and the ideas that they've handed in, their partner's name and address, and whether their partner has sealed.
- A **facilitator** also writes lists, and invites pairs to them. They see only their own lists, and of each pair only who has sealed.
- An **admin** is a facilitator who also gives out roles and disables accounts. They can't see anyone else's lists, marks or results.

Revealing:

1. An idea is revealed only when one person said yes, and the other said yes or willing. Every such idea is revealed, once, with double yeses first.
2. Neither person sees any result until both have sealed.
3. Nobody is shown anyone else's marks, or how far they've got, even when a pair is left.
4. Only a pair reads or writes its next steps, and each is on an idea that they share.

Forms:

5. Only you can mark or seal your form, and you can only seal it once every idea has a mark.
6. Nobody spends more yeses or willings than the list gives them.
7. A sealed form is never reopened, changed or erased.
8. Every repeat is pointed out to you before you seal, and to nobody else. The warning depends on nobody's marks.
9. Wherever an idea is shown for marking or reading, every word of its title and detail can be read, on a phone as on a laptop.
10. A tap or a click only changes a mark that you can see.

Lists and pairs:

11. Only a facilitator has lists, and only its own facilitator changes a list, invites to it, or withdraws, restores or reminds its pairs.
12. A list doesn't change while it has a live or withdrawn pair.
13. No new pair is invited to a list on which a person can say yes, or willing, to more than a third of the list's own ideas.
14. A pair is two different people, and neither is the list's facilitator. Nobody is swapped into a pair.
15. The same two people answer a list only once. They can only start afresh if neither had sealed.
16. The address that a person is shown for their partner is that of their partner's account. A pair's names and addresses never change, and nobody's account is deleted while they're in one, even one that's withdrawn, or was left with a sealed form.
17. Only the two people in a pair can leave it. Either can until both have sealed, whatever its facilitator does, and never after that. Leaving changes no other pair, and tells nobody what you added or how far you had got with that.

Added ideas:

18. Nothing that you're given in one pair tells you who wrote an idea that you didn't. It's all the same whether that came from your partner or from the list.
19. Nobody outside a pair, its facilitator and admins included, learns its added ideas, how many there are, or who has handed in.
20. Both people mark the same ideas in the same order, which never change once the forms open. Where they handed in, every title from the list or either's last hand-in is there exactly once.
21. Until both have handed in, neither marks or seals, or is given any of the list's ideas or their number. All that you're told of your partner's handing in is that the forms have opened.

Accounts:

22. Asking for a link tells a visitor nothing about who has an account, and never brings back a role.
23. When an admin is disabled or stops being an admin, everyone whose role they were the last to set, and who hasn't yet chosen a password, becomes a member. Their link still works, and reinstating the admin doesn't undo it.

README.md says what these rules don't hide, and where they stop.

## Other rules
Lists:
- A list's facilitator sets its yeses, its willings and how many ideas each person may add, which starts at 0.
- A list that can't take a new pair still saves, and any pairs that it has carry on as they were invited. Its screen, and the refusal to invite, say how many ideas it needs or may have, how far to lower the limit if it can't have that many, and the first title that comes again.
- A copy's title has " (copy)" added, if that fits.
- In comparing titles, the invisible characters are Unicode's category Cf, ‘ and ’ count as ', and “ and ” count as ". Spaces at either end are ignored, and any run of white space counts as one space. Titles are shown as they were typed.
- A field for typing an idea is one line. If its text was changed elsewhere meanwhile, the note under it quotes only the start of a long change.

Handing in:
- With 0 to add, nobody hands in, and the form is the list in its own order. Otherwise each person first hands in their ideas, or says that they have none. They see the list's title, introduction and limits. No idea is refused for matching another.
- Whoever hands in first can read and change their ideas until the second hand-in opens both forms. A change is refused after that, or from a screen that's behind. Ideas that are typed but not handed in aren't kept on the device.
- The merged ideas are in alphabetical order, even if nobody added any. That ignores whatever is ignored in comparing titles, and an accented letter goes with its plain one. Anything else, such as ø or a digit, goes by its code point.
- Of ideas with the same title, the one whose detail has most characters is kept, and on a tie the first by code points of title and then of detail. That goes for a title that an old list has twice too.
- An added idea brings no extra yeses or willings, and never joins the list. It's marked, revealed, planned and counted for repeats like any other.

Answering:
- A person can be in several pairs, even on one list, with a separate form in each. In a pair they go by the name that the facilitator gave. A form shows the partner's address before that name, which could imitate one.
- Nobody has to spend all of their yeses or willings. The tally shows what's left as coins, or as a bar if the limit is over 12.
- An idea on your open, unsealed form is a repeat if you've sealed a form with the same partner that has an idea of the same title. Any facilitator's list counts, as does a pair that was withdrawn or left, and one that your partner hasn't sealed.
- Each repeat is tagged "Asked before". Above the ideas, and where you confirm your seal, you're told how many there are, and that answering again can show your partner more of your marks. The earlier list isn't named, and a repeat blocks nothing. If your marks or repeats change while you're confirming, you're shown them and press again.
- Results keep the form's order within each group. Beside them, your own marks are folded away until you open them. Either person can change or empty a next step.

Withdrawing and leaving:
- If nobody has sealed, withdrawing or leaving a pair erases it, with its marks and added ideas. The same two can then be invited afresh, and no account is removed.
- If one has sealed, a withdrawn pair is kept, and its facilitator can restore it with the same forms. Neither step mails anyone. Meanwhile it stays on both home screens, tagged "Withdrawn". Its screen says that it may be restored, gives no ideas or marks, and offers only leaving.
- If one has sealed, leaving erases only the other's marks. The sealed form is kept with its ideas, added or not, whatever becomes of the list, and nobody can open or restore it. The pair goes from both home screens and from the facilitator's list.
- "Leave this pair" is a quiet button at the foot of a pair's screen, well away from the marks. You confirm first, after being told what will be lost and who will be mailed, and are then taken home. If the first seal comes while you're confirming, you're told and press again.
- A pair that's been erased or left, or that isn't yours, gets the same words for everyone: "That pair has ended, or is for someone else."

Mail:
- People are mailed when they're invited, and when both have sealed. Whoever handed in first is mailed when the forms open. A facilitator can remind a pair once a day, which mails whoever hasn't sealed, or before the forms open, whoever hasn't handed in. Such mail isn't sent if it's still waiting when its pair is withdrawn or left.
- When someone leaves, their partner and the facilitator each get one mail, even if that account has been disabled or has lost its role. It names the list and both people, and says that one of them left, but not which. No reason is asked for, and whoever left gets no mail.
- No mail has ideas, marks or results in it, and a line break in a name or a title is mailed as a space.

Accounts:
- An invitee who has no account gets one, with a mailed link to choose a password. That lasts a week, and each new invitation or reminder replaces it. If they've been given a role, only an admin can replace it.
- "Forgot your password?" mails an invitee who has no role a fresh link for a week, whether or not their last has expired, but not within ten minutes of that one. A disabled account gets none. An invitee who has a role gets a link that ends when their invitation does, and none after that. Joining points an invitee there.
- Joining, an admin's invitation and a pair's all refuse the same addresses, such as josé@example.com, and mail nothing. An account that already has one can still sign in and reset its password.
- A facilitator who loses the role can't open their lists or act on their pairs, but the pairs carry on.
- Someone whose account is disabled can't be invited or reminded. Until they've sealed, that refuses their pair's reminder whether or not they've handed in.

Small screens:
- From 320 pixels wide, reading an idea takes no press, hover or sideways scroll, and the three marks stay with their idea and clear of its words. Only the review of your own marks lists titles alone.
- On pages down to 320 by 160, every word and button of every screen scrolls into view, with at least half of the height clear. So under 544 pixels high, the header and the bottom bar scroll away together at the top. Under 320 high, so does the tally, which otherwise stays in sight. A passing message covers more while it shows, but under 544 high it keeps to the lower half.
- Tab and Shift+Tab bring each mark wholly into view, clear of the header, the tally and the bottom bar.
