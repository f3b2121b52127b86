# Notes

## Rules that must always hold
1. The final approver, or whoever acts for them, sees a proposal only after everyone who has to be consulted has consented. This holds for each revision, and gives way once the proposal is withdrawn.
2. Nobody seals their own proposal, even as a deputy.
3. A proposal is approved or rejected only in the name of someone whose limit covers its cost. Raising the cost reroutes it.
4. A seal identifies the exact wording that its giver opened, and never counts for another.
5. Only the person whose turn it is can seal, or their deputy while they're away, and the circular shows who acted for whom.
6. A confirmed seal is never lost or altered, and a decision is final.
7. No revision escapes a department in the chart that has returned that proposal or set a condition on it.
8. A deputy's seal shows for good who declared the absence that allowed it, unless it was saved before that was recorded.
9. Only its keeper, or their deputy while they're away, settles a condition, and never the author. A proposal is settled exactly when all its conditions are.
10. A report is cleared or refused only by someone who opened the circular with that report on it.
11. No confirmed follow-up is lost or altered, and a settled condition stays settled.
12. Each line of SEALED stands for one saved seal, given by the person who asks or in their name, and no seal is listed twice.
13. SEALED changes nothing, and doesn't count as opening anything.
14. A circulating proposal that needs a seal from someone who has left is always in its author's inbox.
15. Every unsettled condition has one keeper who can settle it, so long as its author has a superior whose limit covers the cost.
16. Being a successor shows nobody a proposal's wording, cost or conditions until their opening is on record.

## Other rules
- A proposal that none of the author's superiors may approve is refused, so the person at the top of the chart can't submit one.
- One return stops the whole circular, including those who are reading in parallel. Only the approver can reject.
- A condition counts as consent, and needn't be met before approval. The approver reads it, and the approval is recorded as conditional. From then on it's followed up until it's settled. An approval with no condition stays `approved`.
- A condition's keeper is worked out from today's chart, so a holder who comes back takes it over again. A report that's waiting goes to the new keeper, and someone who has opened it for them since that report needn't open it again.
- Opening for a report binds a deputy to that keeper, even a successor, for the whole revision. A deputy who has another stop on it can't open it, so their CLEAR or REFUSE of a report is `unopened`, and not `not_keeper`.
- While someone is a successor, their plain OPEN is in their own name, and binds them to nothing. If they're also a keeper's deputy, that keeper's report needs `OPEN … FOR`. Neither opening counts for the other.
- A successor's OPEN of a replaced revision is `stale`, as a deputy's is, so they can tell how many there are without opening it.
- A former successor still sees what they opened. If they have no other part in it, their OPEN is `ended`.
- A condition has at most 10 reports. Once the tenth is refused, or while the author isn't in the chart, an outstanding one can only be waived. It stays in the author's inbox until then.
- Every revision is routed afresh and voids all seals, even one that lowers the cost or mends a typo.
- An approved cost is final, so an overrun needs a new proposal.
- A department has objected once a stop that lists it is sealed with a return or a condition, in person or by a deputy, whatever the stop's role. It's affected in every later revision, as if the cost made it compulsory, and a later plain consent doesn't release it.
- The head of a department that has objected is whoever the chart names when the revision is made. While the department isn't in the chart, it's skipped.
- An author may drop a department in a revision, unless it has objected or the cost makes it compulsory. Its earlier seal stays in view as `void`.
- An approver who heads an affected department isn't consulted, and their decision speaks for it. Nor is an author who heads one, even if it objected under another head. So nobody in finance reads a proposal by its head, whatever the cost.
- A revision is seen by its author, by those whose turn has come, and by a deputy or a successor who has opened it. They also see the earlier revisions. To anyone else it doesn't exist.
- Proposals are numbered in one sequence, so an author can tell how many others have been submitted.
- The current approver sees no revision, not even one that they once read, while the current one lacks a consent. Once it's withdrawn, they see a revision if it or a later one had reached them, as any other reader does.
- SEALED hides just what SHOW does. So a deputy still lists the seal that they gave on an earlier revision for an approver who is now waiting, though that approver doesn't.
- A deputy's inbox shows a proposal's number and author, but not its cost or title until they open it. One that they can neither see nor open doesn't exist for them, even if the absent person sees it.
- Nobody has two stops, such as their own and a deputy's. Opening for one binds a deputy, even without a seal. If all of an absent person's deputies are on the route already, the proposal waits for that person.
- Having one stop is a rule for each revision. Someone who read an earlier revision may decide a later one, in person or as a deputy, even if the text is the same.
- A deputy acts with the absent person's limit, and can't pass the job on to a deputy of their own. Someone who is away may still seal in person, and the first seal counts.
- Any superior may mark a person away or back, except one who is that person's deputy. An author may so mark one of their own readers. Marking someone who is away already changes nothing.
- A deputy's seal names whoever declared the absence that was in force when it was given, even if that's the absent person. A seal given in person names nobody.
- A new chart doesn't change a route that has been derived. A former head still seals for the department, and one that has become compulsory isn't added.
- If the approver's limit no longer covers the cost, they and their deputies can return it, but can't approve or reject it. The author reroutes it by revising it, as they do if a reader has left.
- A name is all that identifies a person. An author who is renamed in the chart loses their proposals, and can approve them as a deputy. A newcomer with a leaver's name gets the leaver's proposals and stops.
- Someone who isn't in the chart can't sign in, even with a token, and isn't listed as away. If they return to the chart, so does their absence.
- A text has at most 32,768 bytes, a request line 4,096, a title, condition, reason or evidence 1,024, and a name 64. None may hold a mark that changes the direction of text, or a control character other than a tab.
- A proposal has at most 100 revisions. Nothing is deleted, and each author has 64 MiB in all. A revision counts as its text, plus 2,048 bytes, plus 256 for each stop. Follow-ups don't count.
- A signed-in connection is closed after 30 minutes of silence, and a request has 10 minutes to arrive.
