# Approval Circular Desk
A TCP server that routes a company's written proposals (稟議書, *ringisho*) through consultation and approval. An author submits a text, a cost and the affected departments, and the server derives a route from the organization chart. Each reader opens the proposal and agrees, adds a condition or sends it back. The finished circular shows every seal, who acted for whom, and the exact wording that each one read. Once it's approved, each condition is followed up until it's settled.

## Running it
Build it with `stet build`, and start it with a token for each person:

```sh
tanaka=$(openssl rand -hex 16) suzuki=$(openssl rand -hex 16)
TOKENS="tanaka:$tanaka,suzuki:$suzuki" tmp/main --listen 127.0.0.1:7000 --chart example/chart.json &
```

Once it's listening, talk to it with any line client. In bash, this submits a proposal and approves it:

```sh
say() { exec 3<> /dev/tcp/127.0.0.1/7000; printf '%s\n' "$@" QUIT >&3; cat <&3; }
say "LOGIN $tanaka" "SUBMIT 80000 - 会議室の椅子" "Four chairs for the meeting room." .
say "LOGIN $suzuki" INBOX "OPEN 1" "APPROVE 1.1 IF Get two quotes"
say "LOGIN $tanaka" "SHOW 1"
```

Linux limits TOKENS to 128 KiB, which is about 3,100 people with 8-letter names and such tokens. Beyond that, launching fails with "Argument list too long". So a large company passes `--tokens FILE`, which is read at startup in place of TOKENS. Let only the server's user read it. It has one person to a line, as their name, a `0` and their token, with spaces between:

    tanaka 0 3f9c1e0b7a5d48c2960e1b4f7d2a8c65
    𠮷田 0 b81d64e2c07f4a93852c9e1a6f30d7b4

The `0` is a role, which this server doesn't use. Blank lines are skipped, and so are those that begin with `#`, so no name or token in the file can begin with that. A missing or malformed file, or a repeated token, stops the server with exit code 2, and no token is printed.

It saves to the folder `data`, or to the one that `--data` names, and holds all of that in memory too. Stop the server before you move or replace that folder. Copy it before an upgrade, since an older build may refuse what a newer one has saved. Connections aren't encrypted, so reach it from other machines through a TLS or SSH tunnel.

### Copying the data
**The server can't always tell that its data was cut short,** as by an interrupted copy. A run that saves a change and stops cleanly records how much there is, in `state.end`, and a shorter journal is then refused. A crash or a kill leaves no such file, and just starting and stopping again doesn't write one. Without it, the server starts with whatever is left. Confirmed proposals and seals are then missing, and their numbers are used again. To copy the folder safely:
1. Stop the server with SIGTERM, and wait for it to exit. Keep it stopped until the copy is done.
2. Copy the whole folder under a temporary name, compare the two, and only then give the copy its name:

   ```sh
   cp -a data copy.part && diff -r data copy.part && sync && mv -T copy.part copy
   ```
3. If that fails or is interrupted, delete `copy.part` and begin again. Never start a server on it.

## The chart
[example/chart.json](example/chart.json) is a small company. A person has a `name` (one word, in any script), and may have a `boss`, an approval `limit` in yen, and `deputies`. A department has a `name` and a `head`. With `consulted_from`, it reads every proposal that costs that much or more. The chart and the tokens are read at startup. A name is all that identifies a person, so keep it when theirs changes, and never give it to someone else.

**Keep a department's name too, even if the company renames it.** The server can't tell renaming from closing one department and opening another, so a new name releases its objections. If `legal` returns a proposal and then becomes `compliance`, the next revision can be approved without it.

The approver is the author's nearest superior whose limit covers the cost. Before them come:
1. the managers up to the head of the author's department, one at a time
2. the heads of the affected departments, in parallel
3. the remaining managers below the approver, one at a time

A department that objects stays on the route. Once a stop that lists it is sealed with a return or a condition, it's affected in every later revision of that proposal, whether or not the author names it. The `departments` line and the fingerprint hold only what the author sent. A new proposal starts with no objections, even if it repeats an old one's text, so `ROUTE` and `SUBMIT` take no account of them.

## The protocol
A request is a line of UTF-8. `7` is a proposal, and `7.2` is its second revision. DEPARTMENTS is a list such as `it,legal`, or `-` for none.

| Request | What it does |
|-|-|
| `LOGIN token`, `QUIT` | Begin and end a connection |
| `ROUTE cost DEPARTMENTS` | Lists the route that your proposal would take |
| `SUBMIT cost DEPARTMENTS title` | Starts a proposal. Its text follows, and ends with a line that's just `.`. Double a dot that begins a line |
| `REVISE 7.1 cost DEPARTMENTS title` | Replaces your undecided proposal, in the same way. It's routed afresh, with no seals, and keeps the departments that have objected |
| `WITHDRAW 7.1` | Ends your undecided proposal |
| `INBOX`, `MINE` | List what's waiting for you, and your own proposals, 100 at a time. `MINE 250` goes on after proposal 250 |
| `OPEN 7`, `OPEN 7 FOR name` | Shows it and records that you read it, for yourself or as a deputy. A seal needs this first, and so does the answer to a report |
| `AGREE 7.1`, `AGREE 7.1 IF condition` | A reader's consent |
| `APPROVE 7.1`, `APPROVE 7.1 IF condition`, `REJECT 7.1 reason` | The approver's decision, which their limit has to cover |
| `RETURN 7.1 reason` | A reader or the approver sends it back to the author |
| `REPORT 7.1 name evidence` | The author says that an `outstanding` condition is met, which makes it `reported` |
| `CLEAR 7.1 name`, `REFUSE 7.1 name reason` | Its keeper or their deputy answers the report, which makes it `cleared`, or `outstanding` again |
| `WAIVE 7.1 name reason` | Its keeper, in person, makes an unsettled condition `waived` |
| `CONDITIONS` | Lists the unsettled conditions on your proposals, and those that you keep. It pages as INBOX does, by 100 whole proposals |
| `SEALED` | Lists the seals that you gave, and those that a deputy gave for you. It pages as CONDITIONS does |
| `SHOW 7`, `SHOW 7.1` | Shows the circular, or an earlier revision's |
| `AWAY`, `BACK`, `AWAY name`, `BACK name` | Begin and end your absence, or a subordinate's |
| `ABSENT` | Lists who is away |

A change to a proposal is answered with its status, as in `OK 7.1 circulating`, once it's on disk. OPEN and the listings are answered with `OK n` and then n lines. A circular looks like this, with its hashes cut short:

    proposal 7.2
    author tanaka
    cost 500000
    departments it
    title Laptops
    | Two of them.
    fingerprint 5f1c…
    status approved_with_conditions
    stop 1 manager suzuki departments=- sealed
    stop 2 consultant ueda departments=it sealed
    stop 3 approver sato departments=- sealed
    void 7.1 returned by=suzuki at=2027-03-01T09:00:00Z fingerprint=90be… reason=Three is too many
    seal 7.2 agreed by=suzuki at=2027-03-01T10:00:00Z fingerprint=5f1c…
    seal 7.2 agreed by=ono for=ueda away_by=kato at=2027-03-02T02:00:00Z fingerprint=5f1c… condition=Encrypt them
    seal 7.2 approved by=sato at=2027-03-02T05:00:00Z fingerprint=5f1c…

The fingerprint is the SHA-256 of the lines above it, each with its newline, so anyone can check a seal against their copy. A `void` line is a seal on a revision that has been replaced. On a deputy's seal, `away_by` is whoever declared the absence that was in force when it was given. Seals saved before that was recorded don't have it. A stop is `waiting`, `due`, `opened`, `sealed`, or `unsealed` if the circular ended without it.

A refusal is `ERR word explanation` ([src/refusal.stet](src/refusal.stet) lists them), and changes nothing. `ERR down` also saved nothing, and `ERR busy` means try again later. After `ERR unsure` or a lost reply, the change may have been saved. Anything but SUBMIT is safe to send again, and MINE shows whether that arrived. A REPORT that has been refused in the meantime would count as a new one. The server closes the connection after `unknown`, `too_long`, `unauthorized` and `busy`.

## Conditions
Once a revision is approved, each condition on its seals is `outstanding`, even if an older build approved it. A condition is named by its stop's holder, who is its *keeper*. While they aren't in the chart, the holder of the approver's stop is, and with both gone it's the [successor](#when-someone-leaves). Cleared and waived conditions are settled. When all are, the status is `approved_conditions_settled`.

While a report awaits a keeper, they or their deputy can OPEN it as if their stop were due. CLEAR and REFUSE need such an opening, made since that report. After its seals, the circular lists each condition and then every follow-up:

    condition ueda cleared
    followup 7.2 ueda reported by=tanaka at=2027-03-08T01:00:00Z evidence=Disks encrypted
    followup 7.2 ueda cleared by=ono for=ueda away_by=kato at=2027-03-08T04:00:00Z

An INBOX line for anything but a seal says what to do. It's `todo=report` for an author with an outstanding condition, `todo=answer` for whoever could open a report, and `todo=revise` for the author of a proposal that's returned or needs a leaver's seal. Here is one, and a line of CONDITIONS:

    7.2 from=tanaka todo=report cost=500000 title=Laptops
    7.2 ueda outstanding from=tanaka condition=Encrypt them

## When someone leaves
A route doesn't change with the chart, so a proposal that needs a leaver's seal has to be revised. It's in its author's INBOX while it circulates and any unsealed stop's holder isn't in the chart, even if that stop isn't due yet. Other readers can still seal it. `left` names those holders, in the circular's order:

    7.2 from=tanaka todo=revise left=ueda,sato cost=500000 title=Laptops

While a condition's holder and the approver are both out of the chart, its keeper is the *successor*: the author's nearest superior in today's chart whose limit covers the cost. With no such person, as when the author has left too, the condition waits until the chart gives it a keeper.

A successor may OPEN the proposal whenever they keep an unsettled condition on it, reported or not. No earlier part in the circular bars them, and they gain no stop. If they couldn't see it before, they see it only once they've opened it. Until then, INBOX shows a waiting report without its cost or title, CONDITIONS leaves it out, and SHOW and follow-ups are `not_found`. Otherwise they're a keeper like any other. They act in their own name, and their deputy can answer a report while they're away.

## What you've sealed
SEALED has a line for each seal that you gave, in person or as a deputy, and for each that a deputy gave for you. Every verdict counts, and so do void seals. Lines go by proposal and then by revision, and give that revision's status today, its author, its cost and its title:

    7.1 superseded from=tanaka seal=returned by=ueda at=2027-03-01T09:00:00Z cost=750000 title=Three laptops
    7.2 approved from=tanaka seal=agreed by=ono for=ueda away_by=kato at=2027-03-02T02:00:00Z cost=500000 title=Laptops

While you're a proposal's approver and its current revision lacks a consent, the whole proposal is hidden from you, here as in SHOW. Your seals on its earlier revisions come back once everyone has consented, it's withdrawn, or a revision gives it another approver.

## What's proved
**Requests** ([src/talk.stet](src/talk.stet), [src/commands.stet](src/commands.stet))
- Each request runs as the person whose token was accepted on its connection, and who is in the chart.
- A seal comes only from a request to seal that revision, and bears that person's name, whom they acted for, their verdict and remark, and the circular's fingerprint.
- A deputy's seal also records who sent the `AWAY` that began the absence then in force. One given in person records nobody.
- A seal is accepted exactly when the proposal is circulating, every earlier step has agreed, the stop has no seal yet, the giver has opened it for that stop, and the verdict suits the stop. The giver is the stop's holder, or their deputy while they're away. An approval or a rejection also has to be within the holder's limit in today's chart. Finding the stop that a deputy opened it for is only tested.
- An opening is recorded only for the person who asked, and the reply then shows that circular's saved wording. An OPEN that's accepted leaves their opening on the circular that it shows.
- Only its author begins, replaces or withdraws a circular. A new or revised one has the wording that they sent, no seals, and a route as described below.
- A department in the chart is affected exactly if the author names it, the cost makes it compulsory, or a stop that lists it has a return or a condition on any earlier revision of that proposal.
- Nobody gains the right to act for another by a request of their own.
- A request is refused as `stale` only if the revision that it names has been replaced.
- SHOW, SEALED and the other listings save nothing, so they don't count as opening anything.

**Circulars** ([src/circular.stet](src/circular.stet))
- The author has no stop and no seal on their own proposal, even as a deputy.
- Nobody opens a revision as the approver, or for them, until every other stop has agreed. Nobody opens one revision for two stops. Either way, they may have read an earlier revision for another stop.
- It's approved or rejected exactly if the approver's stop has a seal that says so. An approval is plain exactly if no seal on that revision has a condition.

**Conditions** ([src/conditions.stet](src/conditions.stet), [src/commands.stet](src/commands.stet))
- A revision has a condition of some name exactly if it's approved and that holder's seal on it set one. It's settled exactly if it has conditions and each is cleared or waived.
- Only its keeper, or their deputy while they're away, settles a condition, and never the author. A settled condition never changes again.
- A condition has at most one keeper, who is its holder, the approver or the successor, as described above. It has one whenever the author has a superior whose limit covers the cost.
- An unsettled condition's keeper can waive it, unless they're a successor who has yet to open it. A successor's plain `OPEN 7` is always accepted.
- A follow-up (REPORT, CLEAR, REFUSE or WAIVE) is accepted exactly when the table of requests above allows it, with three more demands. A condition has at most 10 reports. A successor has to see the circular. CLEAR and REFUSE need the sender's own opening for that keeper, recorded since the report.
- The reply to that opening had a line for every follow-up so far.
- A condition begins outstanding, and changes only by a follow-up that names it. That's saved with its sender, whom they acted for, who declared the absence, and its evidence or reason.

**INBOX** ([src/queries.stet](src/queries.stet))
- A circulating proposal that needs a leaver's seal is among those that are found for its author's inbox. Turning those into the reply's lines, with their `left`, is only tested.

**SEALED** ([src/queries.stet](src/queries.stet))
- Each line stands for one saved seal, given by the person who asks or in their name. Lines go by proposal and then by revision, and no seal is listed twice. That a line has that seal's own details, such as its verdict, time and title, is only tested.
- A page has every such seal that's on a revision they may see, for the next 100 proposals that have one.
- A seal is hidden from its giver exactly while they're the proposal's *waiting approver*: they're to decide its current revision, which lacks a consent and isn't withdrawn. That the same goes for the person whom a deputy acted for is only tested.

**Routes and the chart** ([src/route.stet](src/route.stet), [src/chart.stet](src/chart.stet))
- Limits, deputies and bosses are those that the chart's file lists.
- A route goes from the author by way of each one's boss, skipping nobody, to the first whose limit covers the cost. Each affected department's head is on it or is the author. Nobody else is on it, nobody is on it twice, and it's in the order given above.
- A stop lists exactly the affected departments that its holder heads.
- There is a route whenever the named departments exist and a superior's limit covers the cost.

**Saved data** ([src/state.stet](src/state.stet))
- No request alters or removes a wording, an opening, a seal, a follow-up or a route, and a decision is final.
- Each circular has its saved wording's cost and fingerprint, and only a proposal's last revision is current.
- These are also checked on every change, which isn't saved otherwise.

**Privacy** ([src/privacy.stet](src/privacy.stet))
- No reply or refusal depends on a revision that its reader may not see ([NOTES.md](NOTES.md) says who may), whether on its wording, cost, route, seals or follow-ups, or on its being there. There are four exceptions:
  - A deputy learns the number and author of what they could open now, and whether it's for a seal or a report, and may open it. That the reply to this request gives away nothing else is only tested.
  - A successor learns the number and author of a proposal whose report awaits them, and may open any on which they keep an unsettled condition. One who had no part in it learns nothing more until their opening is on record. That the reply to their OPEN gives away nothing else is only tested.
  - Whoever saw an earlier revision can tell that it has been replaced. It's hidden from them while they're the waiting approver, so they can also tell when that wait begins and ends.
  - Proposals are numbered in one sequence.
- Apart from those, a proposal makes no difference to any reply that its waiting approver gets.
- Nor does it to an outsider, even once it's withdrawn. That's anyone but the author whom no revision has reached, who has opened none, who neither is its successor nor can stand in for one, and who can stand in for nobody on its route except an approver whom it hasn't reached.

**Where the proofs stop**
- They begin at a parsed request and a decoded chart, and end at the reply's text or lines. They say nothing of timing, or of a request that panics.
- They know a person only by name, so someone whose name changes in the chart is another person.
- They take the word of Stet's libraries for the store and for whose token is whose. They hold of data that this server wrote, and not of a folder that was edited by hand.
- They go by the openings, withdrawals and absences that are on record. That an accepted WITHDRAW, AWAY or BACK changes that record is only tested, and so is that an OPEN counts for the right stop or report. So it isn't proved, for example, that BACK ends a deputy's right to seal.
- Privacy is proved of one request at a time.

**Also only tested**
- Parsing, refusing a bad chart, and the limits on sizes and time.
- How replies are printed, including seals and follow-ups, and which refusal a follow-up gets.
- The fingerprint's hash, and that the lines which are shown and hashed hold the whole wording.
- That INBOX and CONDITIONS leave nothing out.
- That any request but a seal or a follow-up is accepted when it should be, and that a repeat changes nothing.
- Who is listed as away, and who may mark them.
- Surviving races, crashes and a full disk.

[src/games.tests](src/games.tests) plays random games, with several proposals and changing charts, and compares each reply with a plain model's. [test/run.py](test/run.py) runs the largest sizes through the built server.

## The code
`talk` handles a connection, `protocol` parses its requests, and `commands`, `queries` and `replies` answer them. `chart`, `route`, `wording`, `circular` (with its part `conditions`) and `attendance` have the rules, and `state` has the saved tables. `pages` defines and builds a page of a listing, `privacy` states what a reply may depend on, and src/proofs has lemmas. [NOTES.md](NOTES.md) lists the rules that must always hold, and the smaller ones.
