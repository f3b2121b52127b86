# Reviews
The owner has since settled questions 1 to 9. README.md and NOTES.md have the rules that hold today.

## 2027-01-08, after SEALED (2806f4f)
**No bug was found.**

### What was tried
All of it went through the built server.
- **Input:** 30 control, invisible and unusual characters in titles and texts, CRLF, leading dots, commands inside a text, full-width spaces and digits, and the edges of costs, page numbers, titles, texts and lines. A request that's cut off before its newline saves nothing. A text may take 9 minutes to arrive, but not 11.
- **Random play:** 60,000 moves by ten people, with restarts that changed the deputies and heads. Each person's SEALED, read page by page, matched the seals in the authors' SHOW, apart from question 1 below. INBOX and CONDITIONS left out no due stop or unsettled condition. Both older data folders list their seals.
- **Strangers, repeats and races:** wrong tokens, repeated seals and follow-ups, and 300 races among an approval, a deputy's rejection, a withdrawal and a revision. Each race had one winner.
- **Saved data:** 15 kills or stops under load lost none of 14,420 confirmed approvals. A file that can't grow gives `ERR down`. A linked folder works, and a second server on one folder is refused. So is a journal that's missing, altered, or cut short after a clean stop. Paging through SEALED changed no byte.
- **Charts:** a misspelled or repeated key, a bad number, a cut file and a shared token are each refused.
- **Sizes:** 100 proposals with 30 readers each, one of them with 3,000 seals on 100 revisions. SEALED, SHOW, OPEN and INBOX each took under 0.02 s, and a client that stopped reading held nobody up.

### For the owner to decide
README.md or NOTES.md names each of these, so none counts as a bug. Each was seen with the example chart, and could hurt a user.

1. **Should SEALED hide a waiting approver's seals, for as long as the author likes?** This is the open question in NOTES.md. tanaka submits `80000 - Chairs`, suzuki is away, and ito returns it for suzuki. suzuki's SEALED lists that seal. tanaka revises it with `80000 legal Chairs`, and hara returns 1.2. Now suzuki's SEALED is `OK 0`, with no sign that a line is missing, while ito's still has it. It stays so until tanaka acts. The ticket asks for every seal, so that someone back from leave can look over what was sealed in their name.
2. **Who settles a condition once its keeper and the approver have both left?** When the approver set it, one departure is enough. tanaka submits `80000 - Chairs`, suzuki says `APPROVE 1.1 IF Quotes`, and the server restarts without suzuki. tanaka's `REPORT 1.1 suzuki Done` is accepted, and takes it out of tanaka's inbox. But nobody can answer or waive it: sato, who is now tanaka's boss, gets `not_found`, as does kato. It stays `reported` unless suzuki's name is put back in the chart.
3. **Should opening without sealing use a deputy up?** tanaka submits `1000000 it`, and suzuki agrees. ueda and abe are away, and ono opens it for ueda. ueda comes back and agrees in person. ono has sealed nothing, but `OPEN 1 FOR abe` is `second_stop`. ono is abe's only deputy, so it waits until abe seals or tanaka revises it, and tanaka's inbox says nothing.
4. **Is the warning against replacing a live data folder enough?** The folder was moved aside and a copy put in its place, just after a SUBMIT. An OPEN and an APPROVE sent straight afterwards were both confirmed, and the seal was gone after a restart. The window is brief: in later tries, at most one change was confirmed before the server noticed and refused the rest.

These were also seen, and an earlier ticket has accepted them:
- A renamed author approves their own proposal as a deputy.
- An author sheds a department's condition by withdrawing and submitting afresh, or an approver's return by lowering the cost.
- An author marks an objecting subordinate away, and a deputy agrees instead. That seal now shows in the subordinate's SEALED.
- A deputy reads 1.1 for a manager, and approves the same text as 1.2 for the approver.
- Finance never reads its own head's proposal, and a former head still seals for a department.

## 2027-01-08, a second look (9d20d4c)
**No bug was found.** The four questions above are still open.

### What was tried
It's what the review above didn't try, and all of it went through the built server.
- **Upgrades:** one folder went through four older builds and then this one, with 2,500 random moves on each, once with clean stops and once with kills. No circular changed, except to gain its `condition` lines. SEALED matched SHOW on 2,830 lines, apart from question 1. The three builds from before conditions refuse today's folder and leave its circulars intact, and the one from before SEALED shares it safely.
- **A failing disk:** syncs and writes that fail once, repeatedly or for good, and a sync that takes 35 s. Every `OK` survived a kill, and no `ERR down` was saved. When three callers retried the same approvals through failing syncs, neither `ERR sealed` nor MINE ever told of one that was then lost.
- **Stopping under load:** 12 kills aimed at the journal's rewrite, five handovers by `STET_TAKE_OVER`, and six other signals. None lost a confirmed change.
- **Connections:** 300 requests sent at once were all answered, whether a half-close, QUIT, junk or an overlong line came next. So was a request sent a byte at a time. A silent connection is closed after 60 s, or 30 minutes once it's signed in, and a SUBMIT begun in the 29th minute still finishes. With 5,000 silent strangers connected, a new sign-in took 5 s.
- **Settings:** empty, repeated and badly separated tokens are refused at startup, and near misses at LOGIN. A chart is refused if it's in Shift JIS, is there twice, or has a limit such as `1e5` or `"100000"`. A byte order mark, names such as 𠮷田, and a limit above 2^53 work.
- **Sizes:** one proposal with 100 seals on each of 100 revisions, all with the longest remark. Its SHOW is 11.6 MB and took 0.06 s. With 99 readers opening it at once, memory peaked at 1.3 GB, against 23 MB after a restart. A page of SEALED over 100 proposals, with 10 revisions of 100 seals each, took 0.12 s. A chart of 50,000 people and a route through 800 departments caused no delay.

Not tried: that page with 100 revisions each, a clock that goes back, and a machine that's short of memory.

### For the owner to decide
Each was seen and could hurt a user. None counts as a bug: 5 to 7 follow rules in NOTES.md, 8 needs damage from outside, and 9 is the system's limit.

5. **Should renaming a department release its objections?** tanaka submits `80000 legal Chairs`, and hara returns it. The server restarts with `legal` renamed `compliance`, still under hara. tanaka revises it with `80000 - Chairs`, and suzuki alone makes it `approved`. hara's `SHOW 1` is `not_found`, though suzuki does see the void return. README.md warns against renaming a person, but not a department.
6. **Should a keeper be told when a deputy clears their condition?** mori submits `80000 sales Chairs`, sato says `AGREE 1.1 IF Get quotes`, and kato approves. mori, the author, says `AWAY sato` and `REPORT 1.1 sato Done`. ito opens it for sato and clears it, and mori says `BACK sato`. sato's INBOX, CONDITIONS and ABSENT are now empty, and in SEALED only the status has changed. Only SHOW has `by=ito for=sato away_by=mori`. A ticket accepted this for seals, but those now show in SEALED, and follow-ups don't.
7. **Should an author be told that a reader has left?** tanaka submits `500000 it`, and suzuki agrees. The server restarts without ueda, and with ono as the head of `it`. Only a revision can move it on, but it's in neither tanaka's inbox nor ono's. MINE says `circulating`, and SHOW has ueda's stop as `due`.
8. **Should README.md warn about a journal that's cut short after a crash?** After 50 approvals and a kill, `state.1` was cut in half, as an interrupted copy would leave it. The server started with 23 approvals, and gave the number 24 to a new proposal. Its log said only that a few bytes "weren't complete lines". The same cut after a clean stop is refused.
9. **Is about 3,000 people enough?** Every token has to be in the one variable TOKENS, which Linux limits to 128 KiB. With 8-letter names and README.md's 32-digit tokens, the server starts with 3,000 people. With 3,200 it can't be launched ("Argument list too long"). README.md doesn't give this limit.
