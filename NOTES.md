# Notes

## Open questions
None. The owner has settled these:
- **Double yeses keep their label,** so someone who spends a yes on an idea can work out the other's answer to it. The form keeps its warning of that.
- **There's no code to confirm a partner.** The address on the form is the defense.
- **Facilitators are trusted,** so inviting has no quota. There's no Decline button for now.
- **A sealed form is kept for good.**

## Rules that always hold
Who may see and do what:
- A **visitor** can join and sign in, and sees nothing else.
- A **member** sees the lists that they've been invited to, their own marks, their partner's name and address, and whether their partner has sealed. Once both have sealed, they see the ideas that they share, and either can note a next step on each, which only the two of them see.
- A **facilitator** also writes lists, and invites pairs to them. They see only their own lists, and of each pair only who has sealed.
- An **admin** is a facilitator who also gives out roles and disables accounts. They can't see anyone else's lists, marks or results.

Revealing:
1. An idea is revealed only when one person said yes, and the other said yes or willing. Every such idea is revealed, once, with double yeses first.
2. Neither person sees any result until both have sealed.
3. Nobody is shown anyone else's marks, or how far they've got.

Forms:

4. Only you can mark or seal your form.
5. Nobody spends more yeses or willings than the list gives them.
6. A form is only sealed once every idea has a mark.
7. A sealed form is never reopened, changed or erased.

Lists and pairs:

8. Only a facilitator has lists, and only its own facilitator changes a list or invites to it.
9. A list doesn't change while a pair is invited to it.
10. No new pair is invited to a list on which a person can say yes, or willing, to more than a third of the ideas. A pair that was invited under looser limits carries on under them.
11. A pair is two different people, and neither is the list's facilitator. Nobody is swapped into a pair.
12. The same two people answer a list only once.
13. The address that a person is shown for their partner is that of their partner's account. A pair's names and addresses never change, and nobody's account is deleted while they're in one, even if it's withdrawn.

Next steps:

14. Only a pair reads or writes its next steps, and each is on an idea that they share.

Repeats:

15. Every repeat is pointed out to you before you seal, and to nobody else. The warning depends on nobody's marks.

Links:

16. Asking for a link tells a visitor nothing about who has an account, and never brings back a role.

## Other rules
- Only its facilitator withdraws a pair, and only until both have sealed. If nobody has sealed, the pair and its marks are erased. If one has, it's hidden from both until the facilitator restores it, and its list stays fixed.
- People are mailed when they're invited, and when both have sealed. A facilitator can remind a pair once a day, which mails whoever hasn't sealed. No mail has marks or results in it, and a line break in a name or a title is mailed as a space.
- An invitee who has no account gets one, with a mailed link to choose a password. That lasts a week, and each new invitation or reminder replaces it. If they've been given a role, only an admin can replace it.
- "Forgot your password?" mails an invitee who has no role a fresh link for a week, whether or not their last has expired, but not within ten minutes of that one. A disabled account gets none. An invitee who has a role gets a link that ends when their invitation does, and none after that. The reply is the same for every address, and joining points an invitee there.
- Joining, an admin's invitation and a pair's all refuse the same addresses, such as josé@example.com, and mail nothing. An account that already has one can still sign in and reset its password.
- Nobody has to spend all of their yeses or willings. Two willings reveal nothing.
- A list has up to 100 ideas, and its facilitator sets the limits. Results keep the list's order within each group.
- A list that's too short for its limits can still be saved. Its screen, and the refusal to invite, say how many ideas it needs, and if that's over 100, to lower the limit to 33 or fewer.
- An idea on your unsealed form is a repeat if you've sealed a form with the same partner that has an idea of the same title. Case, spaces at either end and how an accent was typed are ignored. Any facilitator's list counts, as does a withdrawn pair, and one that your partner hasn't sealed.
- Each repeat is tagged "Asked before". Above the ideas, and where you confirm your seal, you're told how many there are, and that answering again can show your partner more of your marks. The earlier list isn't named, and a repeat blocks nothing. If new ones appear while you're confirming, as when you seal another form on another device, you're shown them and press again.
- A person can be in several pairs, even on one list, with a separate form in each. In a pair they go by the name that the facilitator gave. A form shows the partner's address before that name, which could imitate one.
- A facilitator who loses the role can't open their lists, but their pairs carry on.
- Someone whose account an admin has disabled can't be invited or reminded.
