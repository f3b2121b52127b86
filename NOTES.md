# Notes

## Open questions about the spec
- **Does every change void the seals, or only a higher cost?** A seal stands for exact wording, so here every revision is routed afresh and starts with no seals, even one that lowers the cost or mends a typo.
- **Can the cost be raised after approval?** Not here. An approved proposal is final, and an overrun needs a new one.
- **What if the final approver also heads an affected department?** They can't be consulted without seeing it early, so their decision speaks for that department. Likewise an author who heads one isn't consulted.
- **May one person give two seals, their own and a deputy's?** Not here. If all of an absent person's deputies are on the route already, the proposal waits for that person.
- **Must a condition be met before approval?** Not here. It counts as consent, the approver reads it, and the approval is recorded as conditional.

## Rules that must always hold
1. The final approver, or whoever acts for them, sees a proposal only after everyone who has to be consulted has consented.
2. Nobody seals their own proposal, even as a deputy.
3. A proposal is approved only in the name of someone whose limit covers its cost. Raising the cost reroutes it.
4. A seal identifies the exact wording that its giver opened, and never counts for another.
5. Only the person whose turn it is can seal, or their deputy while they're away, and the circular shows who acted for whom.
6. A confirmed seal is never lost or altered, and a decision is final.
