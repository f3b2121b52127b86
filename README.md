# Approval Circular Desk
In many Japanese companies, a written proposal (稟議書, *ringisho*) goes round for colleagues' seals before anyone decides it. This TCP server does that job. An author submits a text, a cost and the affected departments, and the server works out from the organization chart who has to read it and who decides. Each reader agrees, adds a condition or returns it to the author. Once it's approved, each condition is followed up until it's settled.

These terms are used throughout:
- A *revision* is one wording of a proposal. `7` is a proposal, and `7.2` is its second revision. Any change, even to lower the cost or mend a typo, makes a new revision, which starts again with no seals.
- A *stop* is one person's place in the line of readers, and that person is its *holder*. A revision's stops make up its *route*. The last is the *approver's*, who alone can approve or reject it.
- A *seal* is the answer that's given at a stop, like the stamp on a paper form. It records the verdict, who gave it and when, and the exact wording that they had opened.
- A *condition* is a demand that's added to an agreement or an approval. It counts as consent, and needn't be met before the proposal is approved.
- A *deputy* is someone whom the chart allows to act for a person while that person is marked as away.
- A *circular* is the record of one revision: its wording, its route and its seals.

## Trying it
Paste this into bash, in the project's folder. It builds the server and starts it on port 7000, with a temporary folder for its data. Then tanaka proposes some chairs, tanaka's boss suzuki approves them on a condition, and the server is stopped.

```sh
stet build
demo=$(mktemp -d)
tanaka=$(openssl rand -hex 16) suzuki=$(openssl rand -hex 16)
mkfifo "$demo/ready"
TOKENS="tanaka:$tanaka,suzuki:$suzuki" tmp/main --listen 127.0.0.1:7000 \
  --chart example/chart.json --data "$demo/data" > "$demo/ready" &
server=$!
head -n 1 "$demo/ready"  # This waits until the server is listening.

say() { { printf '%s\n' "$@" QUIT >&3; cat <&3; } 3<> /dev/tcp/127.0.0.1/7000; }
say "LOGIN $tanaka" "SUBMIT 80000 - Chairs" "Four chairs for the meeting room." .
say "LOGIN $suzuki" INBOX "OPEN 1" "APPROVE 1.1 IF Get two quotes"

kill "$server"; wait "$server"; rm -r "$demo"
```

Apart from the build's messages and the server's log, it prints this. Each connection begins by naming who has signed in, and ends with the `OK` for QUIT.

```text
listening on 127.0.0.1:7000
OK tanaka
OK 1.1 circulating
OK
OK suzuki
OK 1
1.1 from=tanaka cost=80000 title=Chairs
OK 9
proposal 1.1
author tanaka
cost 80000
departments -
title Chairs
| Four chairs for the meeting room.
fingerprint f35309fa047f165d35bf0833a40af119bc36aed49704ff3f89aa3c591150e247
status circulating
stop 1 approver suzuki departments=- opened
OK 1.1 approved_with_conditions
OK
```

## The chart and the route
[example/chart.json](example/chart.json) is a small company. A person has a `name` (one word, in any script), and may have a `boss`, an approval `limit` in yen, and `deputies`. A department has a `name` and a `head`. With `consulted_from`, it reads every proposal that costs that much or more. Before you edit a chart that's in use, read [Changing the chart](#changing-the-chart).

The approver is the author's nearest superior whose limit covers the cost. Before them come:
1. the managers up to the head of the author's department, one at a time
2. the heads of the affected departments, in parallel
3. the remaining managers below the approver, one at a time

A department that objects stays on the route. Once a stop that lists it is sealed with a return or a condition, it's affected in every later revision of that proposal, whether or not the author names it. The `departments` line and the fingerprint hold only what the author sent. A new proposal starts with no objections, even if it repeats an old one's text, so `ROUTE` and `SUBMIT` take no account of them.

## The protocol
A request is a line of UTF-8, so any line client can send one. DEPARTMENTS is a list such as `it,legal`, or `-` for none.

| Request | What it does |
|-|-|
| `LOGIN token`, `QUIT` | Begin and end a connection |
| `ROUTE cost DEPARTMENTS` | Lists the route that your proposal would take |
| `SUBMIT cost DEPARTMENTS title` | Starts a proposal. Its text follows, and ends with a line that's just `.`. Double a dot that begins a line |
| `REVISE 7.1 cost DEPARTMENTS title` | Replaces your undecided proposal, in the same way. It's routed afresh, with no seals, and keeps the departments that have objected |
| `WITHDRAW 7.1` | Ends your undecided proposal |
| `INBOX`, `MINE` | List what's waiting for you, and your own proposals, 100 at a time. `MINE 250` goes on after proposal 250 |
| `OPEN 7`, `OPEN 7 FOR name` | Shows it and records that you read it, for yourself or as a deputy. A seal needs this first, and so does the answer to a report |
| `AGREE 7.1`, `AGREE 7.1 IF condition` | A reader's consent |
| `APPROVE 7.1`, `APPROVE 7.1 IF condition`, `REJECT 7.1 reason` | The approver's decision, which their limit has to cover |
| `RETURN 7.1 reason` | A reader or the approver sends it back to the author |
| `REPORT 7.1 name evidence` | The author says that an `outstanding` condition is met, which makes it `reported` |
| `CLEAR 7.1 name`, `REFUSE 7.1 name reason` | The condition's [keeper](#conditions) or their deputy answers the report, which makes it `cleared`, or `outstanding` again |
| `WAIVE 7.1 name reason` | Its keeper, in person, makes an unsettled condition `waived` |
| `CONDITIONS` | Lists the unsettled conditions on your proposals, and those that you keep. It pages as INBOX does, by 100 whole proposals |
| `SEALED` | Lists the seals that you gave, and those that a deputy gave for you. It pages as CONDITIONS does |
| `SHOW 7`, `SHOW 7.1` | Shows the circular, or an earlier revision's |
| `AWAY`, `BACK`, `AWAY name`, `BACK name` | Begin and end your absence, or a subordinate's |
| `ABSENT` | Lists who is away |

A change to a proposal is answered with its status, as in `OK 7.1 circulating`, once it's on disk. OPEN and the listings are answered with `OK n` and then n lines. A circular looks like this, with its hashes cut short:

    proposal 7.2
    author tanaka
    cost 500000
    departments it
    title Laptops
    | Two of them.
    fingerprint 5f1c…
    status approved_with_conditions
    stop 1 manager suzuki departments=- sealed
    stop 2 consultant ueda departments=it sealed
    stop 3 approver sato departments=- sealed
    void 7.1 returned by=suzuki at=2027-03-01T09:00:00Z fingerprint=90be… reason=Three is too many
    seal 7.2 agreed by=suzuki at=2027-03-01T10:00:00Z fingerprint=5f1c…
    seal 7.2 agreed by=ono for=ueda away_by=kato at=2027-03-02T02:00:00Z fingerprint=5f1c… condition=Encrypt them
    seal 7.2 approved by=sato at=2027-03-02T05:00:00Z fingerprint=5f1c…

The fingerprint is the SHA-256 of the lines above it, each with its newline, so anyone can check a seal against their copy. A `void` line is a seal on a revision that has been replaced. On a deputy's seal, `away_by` is whoever declared the absence that was in force when it was given, even if that's the absent person. Seals saved before that was recorded don't have it. A stop is `waiting`, `due`, `opened`, `sealed`, or `unsealed` if the circular ended without it.

A refusal is `ERR word explanation` ([src/refusal.stet](src/refusal.stet) lists them), and changes nothing. `ERR down` also saved nothing, and `ERR busy` means try again later. After `ERR unsure` or a lost reply, the change may have been saved. Anything but SUBMIT is safe to send again, and MINE shows whether that arrived. A REPORT that has been refused in the meantime would count as a new one. The server closes the connection after `unknown`, `too_long`, `unauthorized` and `busy`.

## Conditions
Once a revision is approved, each condition on its seals is `outstanding`, even if an older build approved it. A condition is named by its stop's holder, who is its *keeper*. While they aren't in the chart, the holder of the approver's stop is, and with both gone it's the [successor](#when-someone-leaves). The author reports that it's met, at most 10 times, and the keeper clears it, refuses the report or waives it. Each of those requests is a *follow-up*. Cleared and waived conditions are settled. The status is `approved_with_conditions` until all are, and then `approved_conditions_settled`.

While a report awaits a keeper, they or their deputy can OPEN it as if their stop were due. CLEAR and REFUSE need such an opening, made since that report. After its seals, the circular lists each condition and then every follow-up:

    condition ueda cleared
    followup 7.2 ueda reported by=tanaka at=2027-03-08T01:00:00Z evidence=Disks encrypted
    followup 7.2 ueda cleared by=ono for=ueda away_by=kato at=2027-03-08T04:00:00Z

An INBOX line for anything but a seal says what to do. It's `todo=report` for an author with an outstanding condition, `todo=answer` for whoever could open a report, and `todo=revise` for the author of a proposal that's returned or needs a leaver's seal. Here is one, and a line of CONDITIONS:

    7.2 from=tanaka todo=report cost=500000 title=Laptops
    7.2 ueda outstanding from=tanaka condition=Encrypt them

## When someone leaves
A route doesn't change with the chart, so a proposal that needs a leaver's seal has to be revised. It's in its author's INBOX while it circulates and any unsealed stop's holder isn't in the chart, even if that stop isn't due yet. Other readers can still seal it. `left` names those holders, in the circular's order:

    7.2 from=tanaka todo=revise left=ueda,sato cost=500000 title=Laptops

While a condition's holder and the approver are both out of the chart, its keeper is the *successor*: the author's nearest superior in today's chart whose limit covers the cost. With no such person, as when the author has left too, the condition waits until the chart gives it a keeper.

A successor may OPEN the proposal whenever they keep an unsettled condition on it, reported or not. No earlier part in the circular bars them, and they gain no stop. If they couldn't see it before, they see it only once they've opened it. Until then, INBOX shows a waiting report without its cost or title, CONDITIONS leaves it out, and SHOW and follow-ups are `not_found`. Otherwise they're a keeper like any other. They act in their own name, and their deputy can answer a report while they're away.

## What you've sealed
SEALED has a line for each seal that you gave, in person or as a deputy, and for each that a deputy gave for you. Every verdict counts, and so do void seals. Lines go by proposal and then by revision, and give that revision's status today, its author, its cost and its title:

    7.1 superseded from=tanaka seal=returned by=ueda at=2027-03-01T09:00:00Z cost=750000 title=Three laptops
    7.2 approved from=tanaka seal=agreed by=ono for=ueda away_by=kato at=2027-03-02T02:00:00Z cost=500000 title=Laptops

While you're a proposal's approver and its current revision lacks a consent, the whole proposal is hidden from you, here as in SHOW. Your seals on its earlier revisions come back once everyone has consented, it's withdrawn, or a revision gives it another approver. SEALED hides nothing else.

## Operating it
    tmp/main --listen HOST:PORT --chart FILE [--tokens FILE] [--data DIR]

The server reads the chart and the tokens at startup, so restart it to change them. Connections aren't encrypted, so reach it from other machines through a TLS or SSH tunnel.

### Tokens
Each person signs in with a secret token. The variable TOKENS lists them as `name:token`, with commas between, as in the example above.

Linux limits TOKENS to 128 KiB, which is about 3,100 people with 8-letter names and such tokens. Beyond that, launching fails with "Argument list too long". So a large company passes `--tokens FILE`, which is read at startup in place of TOKENS. Let only the server's user read it. It has one person to a line, as their name, a `0` and their token, with spaces between:

    tanaka 0 3f9c1e0b7a5d48c2960e1b4f7d2a8c65
    𠮷田 0 b81d64e2c07f4a93852c9e1a6f30d7b4

The `0` is a role, which this server doesn't use. Blank lines are skipped, and so are those that begin with `#`, so no name or token in the file can begin with that. A missing or malformed file, or a repeated token, stops the server with exit code 2, and no token is printed.

### Changing the chart
**Keep a person's name when theirs changes, and never give it to someone else.** A name is all that identifies a person.

**Keep a department's name too, even if the company renames it.** The server can't tell renaming from closing one department and opening another, so a new name releases its objections. If `legal` returns a proposal and then becomes `compliance`, the next revision can be approved without it.

### The data folder
The server saves to the folder `data`, or to the one that `--data` names, and holds all of that in memory too. **Stop the server before you move or replace that folder.** Copy it before an upgrade, since an older build may refuse what a newer one has saved.

### Copying the data
**The server can't always tell that its data was cut short,** as by an interrupted copy. A run that saves a change and stops cleanly records how much there is, in `state.end`, and a shorter journal is then refused. A crash or a kill leaves no such file, and just starting and stopping again doesn't write one. Without it, the server starts with whatever is left. Confirmed proposals and seals are then missing, and their numbers are used again. To copy the folder safely:
1. Stop the server with SIGTERM, and wait for it to exit. Keep it stopped until the copy is done.
2. Copy the whole folder under a temporary name, compare the two, and only then give the copy its name:

   ```sh
   cp -a data copy.part && diff -r data copy.part && sync && mv -T copy.part copy
   ```
3. If that fails or is interrupted, delete `copy.part` and begin again. Never start a server on it.

## What's proved
Stet's prover checks these for every request, chart and history. They're the promises in the [brief](SPEC.md):
- **The approver comes last.** Nobody opens a revision as the approver, or for them, until every other stop has agreed. Until then the proposal is hidden from the approver, unless it's withdrawn.
- **Nobody approves their own proposal.** Its author has no stop and no seal on it, even as a deputy.
- **Raising the cost reroutes it.** Every revision starts with no seals, on a route that ends at the first superior whose limit covers its cost. A decision is accepted only within the approver's limit.
- **A seal identifies the wording that was read.** It bears the fingerprint of a revision that its giver opened, and opening a revision shows its saved wording.
- **Every seal is kept, with who acted for whom.** No request alters or removes one.

The rest of this section has the details, and the [next one](#whats-only-tested) has what isn't proved.

**Requests** ([src/talk.stet](src/talk.stet), [src/commands.stet](src/commands.stet))
- Each request runs as the person whose token was accepted on its connection, and who is in the chart. Nobody gains the right to act for another by a request of their own.
- Only its author begins, replaces or withdraws a circular, and a new one has the wording that they sent. A request is refused as `stale` only if the revision that it names has been replaced.
- An opening is recorded only for the person who asked, on the circular that's in the reply, and every OPEN that's accepted leaves one. Nobody opens one revision for two stops.
- SHOW and the listings save nothing, so they don't count as opening anything.

**Routes** ([src/route.stet](src/route.stet), [src/chart.stet](src/chart.stet))
- Limits, deputies and bosses are those that the chart's file lists. There is a route whenever the named departments exist and a superior's limit covers the cost.
- A route climbs from the author by way of each one's boss, and skips nobody. Each affected department's head is on it or is the author. Nobody else is on it, nobody is on it twice, and it's in the order given above.
- A department in the chart is affected exactly if the author names it, the cost makes it compulsory, or it has objected to an earlier revision. A stop lists exactly the affected departments that its holder heads.

**Seals** ([src/circular.stet](src/circular.stet), [src/commands.stet](src/commands.stet))
- A seal comes only from a request to seal that revision, and has the sender's name, verdict and remark. A deputy's also records who sent the `AWAY` that began the absence then in force.
- Given the stop that it's for, a seal is accepted exactly when the proposal is circulating, every earlier step has agreed, the stop has no seal yet, the giver has opened it for that stop, and the verdict suits the stop. The giver has to be the holder, or their deputy while they're away. An approval or a rejection also has to be within the holder's limit in today's chart.
- A revision is approved or rejected exactly if the approver's seal says so. An approval is plain exactly if no seal on that revision has a condition.

**Conditions** ([src/conditions.stet](src/conditions.stet), [src/commands.stet](src/commands.stet))
- An approved revision has just the conditions that its seals set. It's settled exactly if it has some, and each is cleared or waived.
- A condition has at most one keeper, as described above, and has one whenever the author has a superior whose limit covers the cost. Only its keeper, or their deputy while they're away, settles it, and never the author.
- An unsettled condition's keeper can waive it, unless they're a successor who has yet to open it. A successor's plain `OPEN 7` is always accepted.
- A follow-up is accepted exactly when the table of requests allows it, with three more demands. A condition has at most 10 reports. A successor has to see the circular. CLEAR and REFUSE need the sender's own opening for that keeper, recorded since the report, and the reply to that opening had a line for every follow-up so far.
- A condition begins outstanding, changes only by a follow-up that names it, and never changes once it's settled. A follow-up is saved with its sender, whom they acted for, who declared the absence, and its evidence or reason.

**Listings** ([src/listings](src/listings))
- A circulating proposal that needs a leaver's seal is among those that are found for its author's inbox.
- Each line of SEALED stands for one saved seal, given by the person who asks or in their name. The lines are in order, and no seal is listed twice. A page has every such seal that they may see, for the next 100 proposals that have one.
- A seal is hidden from its giver exactly while they're the proposal's *waiting approver*: they're to decide its current revision, which lacks a consent and isn't withdrawn.

**Saved data** ([src/state.stet](src/state.stet))
- No request alters or removes a wording, an opening, a seal, a follow-up or a route, and a decision is final. Each circular has its saved wording's cost and fingerprint, and only a proposal's last revision is current. These are also checked on every change, which isn't saved otherwise.

**Privacy** ([src/privacy.stet](src/privacy.stet))
- No reply or refusal depends on a revision that its reader may not see ([NOTES.md](NOTES.md) says who may), or on its being there. There are four exceptions:
  - A deputy learns the number and author of what they could open now, and whether it's for a seal or a report, and may open it.
  - A successor learns the number and author of a proposal whose report awaits them, and may open any on which they keep an unsettled condition. One who had no part in it learns nothing more until they ask to open it.
  - Whoever saw an earlier revision can tell that it has been replaced. It's hidden from them while they're the waiting approver, so they can also tell when that wait begins and ends.
  - Proposals are numbered in one sequence, so an author can tell how many others have been submitted.
- Apart from those, a proposal makes no difference to any reply that its waiting approver gets. Nor does it to an outsider, even once it's withdrawn. That's anyone but the author whom no revision has reached, who has opened none, who neither is its successor nor can stand in for one, and who can stand in for nobody on its route except an approver whom it hasn't reached.

**Where the proofs stop**
- They begin at a parsed request and a decoded chart, and end at the reply's text or lines. They say nothing of timing, or of a request that panics, and privacy is proved of one request at a time.
- They know a person only by name, so someone whose name changes in the chart is another person.
- They take the word of Stet's libraries for the store and for whose token is whose. They hold of data that this server wrote, and not of a folder that was edited by hand.

## What's only tested
- Parsing requests, refusing a bad chart, and the limits on sizes and time are only tested. So is surviving races, crashes and a full disk.
- So is how replies are printed. That includes the seals and follow-ups on a circular, the lines of INBOX with their `left`, and the verdict, time and title on a line of SEALED.
- So are the fingerprint's hash, and that the lines which are shown and hashed hold the whole wording.
- The proofs go by the openings, withdrawals and absences that are on record. It's only tested that an accepted WITHDRAW, AWAY or BACK changes that record, that an OPEN counts for the right stop or report, and that a deputy's seal goes to the stop that they opened it for. So it isn't proved, for example, that BACK ends a deputy's right to seal. Nor is it proved who is listed as away, or who may mark them.
- It's only tested that any request but a seal, a follow-up or a successor's plain OPEN is accepted when it should be, and that a repeat changes nothing. So is which refusal a request gets, apart from what's said above.
- It's only tested that INBOX and CONDITIONS leave nothing out, and that SEALED hides a deputy's seal from the absent person only while that person is the waiting approver.
- It's only tested that the reply to a deputy's or a successor's OPEN gives away nothing beyond that proposal.

[src/main.tests](src/main.tests) and [src/scenes](src/scenes) run the real server on a simulated network and disk. [src/games.tests](src/games.tests) plays random games, with several proposals and changing charts, and compares each reply with a plain model's. [test/run.py](test/run.py) runs the largest sizes through the built server. To run it all, use `stet prove --thorough` and then `stet test --thorough --scripts`.

## The code
Everything is in src/, and [NOTES.md](NOTES.md) lists the rules that it has to keep.

| Files | What they do |
|-|-|
| `main`, `talk`, `protocol` | Start the server, handle a connection and parse its requests |
| `commands`, with `promises` | Carry out the requests that write, and state what's promised of them |
| `queries`, with listings/ | Answer the requests that only read, with a file for each paged listing |
| `circular`, with `opening` and `conditions` | Hold the rules for seeing, opening and sealing a revision, and for following it up |
| `chart`, `route`, `attendance`, `wording` | Hold the rules for the chart, routes, absences and fingerprints |
| `state`, `indexes` | Define the saved tables and their rules, and what each index holds |
| `terms`, `refusal`, `replies`, `pages` | Define the shared values, the refusals, the lines of a reply and a page of a listing |
| `privacy`, proofs/ | State what a reply may depend on, and hold the lemmas |
