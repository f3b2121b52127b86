# Reviews

## 2027-01-08, after SEALED (2806f4f)
**No bug was found.**

### What was tried
All of it went through the built server.
- **Input:** 30 control, invisible and unusual characters in titles and texts, CRLF, leading dots, commands inside a text, full-width spaces and digits, and the edges of costs, page numbers, titles, texts and lines. A request that's cut off before its newline saves nothing. A text may take 9 minutes to arrive, but not 11.
- **Random play:** 60,000 moves by ten people, with restarts that changed the deputies and heads. Each person's SEALED, read page by page, matched the seals in the authors' SHOW, apart from question 1 below. INBOX and CONDITIONS left out no due stop or unsettled condition. Both older data folders list their seals.
- **Strangers, repeats and races:** wrong tokens, repeated seals and follow-ups, and 300 races among an approval, a deputy's rejection, a withdrawal and a revision. Each race had one winner.
- **Saved data:** 15 kills or stops under load lost none of 14,420 confirmed approvals. A file that can't grow gives `ERR down`. A linked folder works, and a second server on one folder is refused. So is a journal that's missing, altered, or cut short after a clean stop. Paging through SEALED changed no byte.
- **Charts:** a misspelled or repeated key, a bad number, a cut file and a shared token are each refused.
- **Sizes:** 100 proposals with 30 readers each, one of them with 3,000 seals on 100 revisions. SEALED, SHOW, OPEN and INBOX each took under 0.02 s, and a client that stopped reading held nobody up.

### For the owner to decide
README.md or NOTES.md names each of these, so none counts as a bug. Each was seen with the example chart, and could hurt a user.

1. **Should SEALED hide a waiting approver's seals, for as long as the author likes?** This is the open question in NOTES.md. tanaka submits `80000 - Chairs`, suzuki is away, and ito returns it for suzuki. suzuki's SEALED lists that seal. tanaka revises it with `80000 legal Chairs`, and hara returns 1.2. Now suzuki's SEALED is `OK 0`, with no sign that a line is missing, while ito's still has it. It stays so until tanaka acts. The ticket asks for every seal, so that someone back from leave can look over what was sealed in their name.
2. **Who settles a condition once its keeper and the approver have both left?** When the approver set it, one departure is enough. tanaka submits `80000 - Chairs`, suzuki says `APPROVE 1.1 IF Quotes`, and the server restarts without suzuki. tanaka's `REPORT 1.1 suzuki Done` is accepted, and takes it out of tanaka's inbox. But nobody can answer or waive it: sato, who is now tanaka's boss, gets `not_found`, as does kato. It stays `reported` unless suzuki's name is put back in the chart.
3. **Should opening without sealing use a deputy up?** tanaka submits `1000000 it`, and suzuki agrees. ueda and abe are away, and ono opens it for ueda. ueda comes back and agrees in person. ono has sealed nothing, but `OPEN 1 FOR abe` is `second_stop`. ono is abe's only deputy, so it waits until abe seals or tanaka revises it, and tanaka's inbox says nothing.
4. **Is the warning against replacing a live data folder enough?** The folder was moved aside and a copy put in its place, just after a SUBMIT. An OPEN and an APPROVE sent straight afterwards were both confirmed, and the seal was gone after a restart. The window is brief: in later tries, at most one change was confirmed before the server noticed and refused the rest.

These were also seen, and an earlier ticket has accepted them:
- A renamed author approves their own proposal as a deputy.
- An author sheds a department's condition by withdrawing and submitting afresh, or an approver's return by lowering the cost.
- An author marks an objecting subordinate away, and a deputy agrees instead. That seal now shows in the subordinate's SEALED.
- A deputy reads 1.1 for a manager, and approves the same text as 1.2 for the approver.
- Finance never reads its own head's proposal, and a former head still seals for a department.
