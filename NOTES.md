# Notes

## Open questions
- **Should a double yes be labeled?** The brief puts double yeses first, and the app gives them a heading. So someone who spends a yes on an idea can work out the other's answer to it: yes, willing or no. The form says so before anyone answers, and the limit on yeses bounds it. The limits tell a little too: once all of their yeses are accounted for, the rest weren't yeses.
- **Should a list's limits be capped?** The facilitator sets them, and only has to leave room for one no. With 98 yeses on 100 ideas, someone can read 98 of their partner's answers, though the form says that yeses are few. The alternative is a cap, such as a third of the ideas.
- **May the same two people answer a similar list?** They answer each list once, but a facilitator can copy a list and invite them to the copy. Each round tells them more, and two rounds of a sample list can show all of a consistent partner's yeses. Both have to choose to answer again, so the app allows it. It also knows people only by their accounts, so someone with a second address counts as someone else.
- **Should a person confirm their partner?** A facilitator can pair someone with a second address of their own, even fay+bo@ for fay@, and so see results. The only defense is the address on the form. The alternative is a code that the two exchange before they answer.
- **Should inviting be limited, or be something to decline?** Facilitators are trusted. One can mail any address without limit, by inviting and withdrawing, and can put a link in a name or a title. Only they can withdraw their pairs, which stay even once they're disabled. The alternatives are a daily quota and a Decline button.
- **May an invitee renew their own link?** Once it has expired, they can neither join nor reset a password until they're invited or reminded again, even if their pair was withdrawn. The alternative is to let "Forgot your password?" renew an invitation that has no role.
- **Should answers ever be erased?** The brief is silent. A sealed form is kept for good, since erasing one and inviting the pair again would reopen it.

## Rules that always hold
Who may see and do what:
- A **visitor** can join and sign in, and sees nothing else.
- A **member** sees the lists that they've been invited to, their own marks, their partner's name and address, and whether their partner has sealed. Once both have sealed, they see the ideas that they share, and either can note a next step on each, which only the two of them see.
- A **facilitator** also writes lists, and invites pairs to them. They see only their own lists, and of each pair only who has sealed.
- An **admin** is a facilitator who also gives out roles and disables accounts. They can't see anyone else's lists, marks or results.

Revealing:
1. An idea is revealed only when one person said yes, and the other said yes or willing. Every such idea is revealed, once, with double yeses first.
2. Neither person sees any result until both have sealed.
3. Nobody is shown anyone else's marks, or how far they've got.

Forms:

4. Only you can mark or seal your form.
5. Nobody spends more yeses or willings than the list gives them.
6. A form is only sealed once every idea has a mark.
7. A sealed form is never reopened, changed or erased.

Lists and pairs:

8. Only a facilitator has lists, and only its own facilitator changes a list or invites to it.
9. A list doesn't change while a pair is invited to it.
10. No pair is invited to a list on which someone could welcome every idea.
11. A pair is two different people, and neither is the list's facilitator. Nobody is swapped into a pair.
12. The same two people answer a list only once.
13. The address that a person is shown for their partner is that of their partner's account. A pair's names and addresses never change, and nobody's account is deleted while they're in one, even if it's withdrawn.

Next steps:

14. Only a pair reads or writes its next steps, and each is on an idea that they share.

## Other rules
- Only its facilitator withdraws a pair, and only until both have sealed. If nobody has sealed, the pair and its marks are erased. If one has, it's hidden from both until the facilitator restores it, and its list stays fixed.
- People are mailed when they're invited, and when both have sealed. A facilitator can remind a pair once a day, which mails whoever hasn't sealed. No mail has marks or results in it, and a line break in a name or a title is mailed as a space.
- An invitee who has no account gets one, with a mailed link to choose a password. That lasts a week, and each new invitation or reminder replaces it. If they've been given a role, only an admin can replace it.
- A few rare addresses, such as josé@example.com, can join but can't be invited to a pair.
- Nobody has to spend all of their yeses or willings. Two willings reveal nothing.
- A list has up to 100 ideas, and its facilitator sets the limits. Results keep the list's order within each group.
- A person can be in several pairs, even on one list, with a separate form in each. In a pair they go by the name that the facilitator gave. A form shows the partner's address before that name, which could imitate one.
- A facilitator who loses the role can't open their lists, but their pairs carry on.
- Someone whose account an admin has disabled can't be invited or reminded.
