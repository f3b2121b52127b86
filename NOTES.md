# Notes
README.md explains the terms that are used here.

## Rules that must always hold
1. The final approver, or whoever acts for them, sees a proposal only after everyone who has to be consulted has consented. This holds for each revision, and gives way once the proposal is withdrawn.
2. Nobody seals their own proposal, even as a deputy.
3. A proposal is approved or rejected only in the name of someone whose limit covers its cost. Raising the cost reroutes it.
4. A seal identifies the exact wording that its giver opened, and never counts for another.
5. Only the person whose turn it is can seal, or their deputy while they're away. The circular shows for good who acted for whom, and who declared the absence, unless the seal was saved before that was recorded.
6. No confirmed seal or follow-up is lost or altered. A decision is final, and a settled condition stays settled.
7. No revision escapes a department in the chart that has returned that proposal or set a condition on it.
8. Every unsettled condition has one keeper who can settle it, so long as its author has a superior whose limit covers the cost. Only that keeper settles it, or their deputy while they're away, and never the author. A proposal is settled exactly when all its conditions are.
9. A report is cleared or refused only by someone who opened the circular with that report on it.
10. Each line of SEALED stands for one saved seal, given by the person who asks or in their name, and no seal is listed twice. SEALED changes nothing, and doesn't count as opening anything.
11. A circulating proposal that needs a seal from someone who has left is always in its author's inbox.
12. Being a successor shows nobody a proposal's wording, cost or conditions until their opening is on record.

## Other rules
**Routes and revisions**
- A proposal that none of the author's superiors may approve is refused, so the person at the top of the chart can't submit one.
- An approver who heads an affected department isn't consulted, and their decision speaks for it. Nor is an author who heads one, even if it objected under another head. So nobody in finance reads a proposal by its head, whatever the cost.
- One return stops the whole circular, including those who are reading in parallel.
- An author may drop a department in a revision, unless it has objected or the cost makes it compulsory. An objection counts whatever the stop's role, also from a deputy, and a later plain consent doesn't release it.
- The head of a department that has objected is whoever the chart names when the revision is made. While the department isn't in the chart, it's skipped.
- An approved cost is final, so an overrun needs a new proposal.

**Who sees what**
- A revision is seen by its author, by those whose turn has come, and by a deputy or a successor who has opened it, even once they're no longer one. They also see the earlier revisions. To anyone else it doesn't exist.
- The current approver sees no revision, not even one that they once read, while the current one lacks a consent. Once it's withdrawn, they see a revision if it or a later one had reached them, as any other reader does. A deputy who sealed an earlier revision for them still sees it, and has it in SEALED.
- A deputy's inbox shows a proposal's number and author, but not its cost or title until they open it. One that they can neither see nor open doesn't exist for them, even if the absent person sees it.
- A deputy's or a successor's OPEN of a replaced revision is `stale`, so they can tell how many there are without opening it.

**Deputies and successors**
- Nobody has two stops on one revision, such as their own and a deputy's. Opening it for someone, whether for a seal or for a report, binds a deputy to that person for the whole revision, even if that's a successor. Someone who is bound elsewhere can't open it, so their CLEAR or REFUSE of a report is `unopened`, and not `not_keeper`.
- If all of an absent person's deputies have a stop already, the proposal waits for that person. Someone who read an earlier revision may decide a later one, in person or as a deputy, even if the text is the same.
- A deputy acts with the absent person's limit, and can't pass the job on to a deputy of their own. Someone who is away may still seal in person, and the first seal counts.
- Any superior may mark a person away or back, except one who is that person's deputy. An author may so mark one of their own readers. Marking someone who is away already changes nothing.
- A successor's plain OPEN is in their own name, and binds them to nothing. If they're also a keeper's deputy, that keeper's report needs `OPEN … FOR`, and neither opening counts for the other. Once they're no longer the successor, their OPEN is `ended`, unless they have another part in it.

**Conditions**
- A condition's keeper is worked out from today's chart, so a holder who comes back takes it over again. A report that's waiting goes to the new keeper, and someone who has opened it for them since that report needn't open it again.
- Once its tenth report is refused, or while the author isn't in the chart, an outstanding condition can only be waived. It stays in the author's inbox until then.

**When the chart changes**
- A former head still seals for the department on a route that has been derived, and a department that has become compulsory isn't added to it.
- If the approver's limit no longer covers the cost, they and their deputies can return it, but can't approve or reject it. The author reroutes it by revising it.
- An author who is renamed in the chart loses their proposals, and can approve them as a deputy. A newcomer with a leaver's name gets the leaver's proposals and stops.
- Someone who isn't in the chart can't sign in, even with a token, and isn't listed as away. If they return to the chart, so does their absence.

**Limits**
- A text has at most 32,768 bytes, a request line 4,096, a title, condition, reason or evidence 1,024, and a name 64. None may hold a mark that changes the direction of text, or a control character other than a tab.
- A proposal has at most 100 revisions. Nothing is deleted, and each author has 64 MiB in all. A revision counts as its text, plus 2,048 bytes, plus 256 for each stop. Follow-ups don't count.
- A signed-in connection is closed after 30 minutes of silence, and a request has 10 minutes to arrive.
