# Notes

## Open questions about the spec
- **May an author get round a department that objects?** Here they can. After legal returns a proposal, they revise it with the same text and without legal, and it can end as plain `approved`. The approver sees the return as `void`, and legal never sees the outcome. The same sheds a condition. Instead, a department that has objected could stay on the route.
- **May someone who read an earlier revision decide a later one?** Here they may, even if the text is the same, so rule 1 holds only for each revision. A deputy can read 1.1 for a manager before anyone is consulted, and then approve 1.2 for the approver. Barring them would leave more proposals waiting for an absent approver.
- **Should a new chart reach proposals that are circulating?** Here it only stops an approval over the new limit. A former head still seals for the department, one that has become compulsory isn't added, and an approver who has lost their limit can still reject. Instead, any seal could be refused until the author reroutes it.
- **May an author mark one of their own readers away?** Here a superior may, so that a deputy seals instead. The circular shows the deputy, but after `BACK` nothing shows who declared the absence. Instead, the seal could record that.
- **Do people need an id apart from their name?** There's none here. An author who is renamed in the chart loses their proposals, and can approve them as a deputy. A newcomer with a leaver's name gets the leaver's proposals and stops.
- **Does every change void the seals, or only a higher cost?** A seal stands for exact wording, so here every revision is routed afresh and starts with no seals, even one that lowers the cost or mends a typo.
- **Can the cost be raised after approval?** Not here. An approved proposal is final, and an overrun needs a new one.
- **What if the final approver also heads an affected department?** They can't be consulted without seeing it early, so their decision speaks for that department. Likewise an author who heads one isn't consulted, so nobody in finance reads a proposal by its head, whatever the cost.
- **May one person give two seals, their own and a deputy's?** Not here. If all of an absent person's deputies are on the route already, the proposal waits for that person.
- **Must a condition be met before approval?** Not here. It counts as consent, the approver reads it, and the approval is recorded as conditional.

## Rules that must always hold
1. The final approver, or whoever acts for them, sees a proposal only after everyone who has to be consulted has consented.
2. Nobody seals their own proposal, even as a deputy.
3. A proposal is approved only in the name of someone whose limit covers its cost. Raising the cost reroutes it.
4. A seal identifies the exact wording that its giver opened, and never counts for another.
5. Only the person whose turn it is can seal, or their deputy while they're away, and the circular shows who acted for whom.
6. A confirmed seal is never lost or altered, and a decision is final.

## Other rules
- A proposal that none of the author's superiors may approve is refused, so the person at the top of the chart can't submit one.
- One return stops the whole circular, including those who are reading in parallel. Only the approver can reject.
- An author may drop a department in a revision, unless the cost makes it compulsory. Its earlier seal stays in view as `void`.
- A revision is seen by its author, by those whose turn has come, and by a deputy who has opened it. They also see the earlier revisions. To anyone else it doesn't exist.
- Proposals are numbered in one sequence, so an author can tell how many others have been submitted.
- The current approver sees no revision, not even one that they once read, while the current one lacks a consent. If it's then withdrawn, that is for good.
- A deputy's inbox shows a proposal's number and author, but not its cost or title until they open it. One that they can neither see nor open doesn't exist for them, even if the absent person sees it.
- Having one stop is a rule for each revision. Someone who read an earlier revision for one person may act for another on the next, even for the approver.
- A deputy acts with the absent person's limit, and can't pass the job on to a deputy of their own. Someone who is away may still seal in person, and the first seal counts.
- Any superior may mark a person away or back, except one who is that person's deputy. Marking someone who is away already changes nothing.
- A new chart doesn't change a route that has been derived. If the approver's limit no longer covers the cost, they can't approve it. The author reroutes it by revising it, as they do if a reader has left.
- Someone who isn't in the chart can't sign in, even with a token, and isn't listed as away. If they return to the chart, so does their absence.
- A text has at most 32,768 bytes, a request line 4,096, a title, condition or reason 1,024, and a name 64. None may hold a mark that changes the direction of text, or a control character other than a tab.
- A proposal has at most 100 revisions. Nothing is deleted, and each author has 64 MiB in all. A revision counts as its text, plus 2,048 bytes, plus 256 for each stop.
- A signed-in connection is closed after 30 minutes of silence, and a request has 10 minutes to arrive.
