# Last Copy Journal Withdrawals
Libraries in a consortium free shelf space by discarding journals that their partners still hold. This server keeps the shared record of who holds what. It tells a library which volumes can go, which must stay and which would fill a partner's gap, and it stops two libraries from each discarding the copy that the other counted on.

## Try it
Start the server from the project's folder. TOKENS gives each member a name and a secret token. `consortium` is the consortium's office, and each other name is a library.

    export TOKENS=consortium:office-secret-0001,ash:ash-secret-000002,birch:birch-secret-0003,cedar:cedar-secret-0004
    stet run -- --listen 127.0.0.1:7000 --data data

Connect from another terminal, as with `nc 127.0.0.1 7000`, and send the lines that are marked `>`, without the mark. **Open a new connection for each LOGIN.** First the office adds a quarterly called mind, agrees to keep one copy of each issue, and loads what two libraries hold.

    > LOGIN office-secret-0001
    OK consortium
    > PATTERN mind v1-5x4
    OK 20
    > KEEP mind 1
    OK
    > HOLD birch mind v1-v4:3
    OK v1:1-v4:3
    > HOLD cedar mind v1,v3
    OK v1,v3

Ash then loads its own holdings, and asks to withdraw its four bound volumes.

    > LOGIN ash-secret-000002
    OK ash
    > HOLD ash mind [v1]-[v4],v5:1/2
    OK [v1]-[v4],v5:1/2
    > PROPOSE ash mind v1-4
    OK 16
    > REVIEW
    OK go 2 stay 1 fill 1
    > PAGE go 1
    LIST 2
    ash mind [v1]
    ash mind [v3]
    > PAGE stay 1
    LIST 1
    ash mind [v4] needed v4:4
    > PAGE fill 1
    LIST 1
    ash mind [v2] cedar v2
    > COMMIT
    LIST 1
    ash mind [v4],v5:1/2

Ash can now discard v1 and v3. It keeps v4, which has the last copy of v4:4, and its v2 is offered to cedar. Ash ships that once cedar accepts it, and cedar sends RECEIVE when it arrives.

    > LOGIN cedar-secret-0004
    OK cedar
    > OFFERS cedar open 1
    LIST 1
    1 ash mind [v2] cedar v2
    > ACCEPT 1
    OK
    > RECEIVE 1
    OK v1,[v2],v3

## For a librarian
A request is one line of words, and the first on each connection is `LOGIN token`. Names have 1 to 64 of a-z, 0-9 and `-`. You can read any library's records, but you can change only your own. The reply is one of these:
- `OK` may be followed by an answer.
- `LIST n` is followed by n lines. A page has 100, pages count from 1, and it says `LIST n more` if another follows.
- `ERR reason detail` means that the request was refused, or for `ERR unsaved` that it couldn't be stored, and no record has changed. src/refusal.stet explains the reasons.
- **After `ERR unsure` or no reply,** the change may have been saved, so ask STATEMENT before you discard anything.

### Patterns and statements
A *pattern* gives each volume's number of issues. `v1-10x4,v12x6` is ten quarterly volumes, no volume 11, and a volume of six. Issues are numbered from 1 in each volume.

A *statement* says what a library holds. It's `none`, or entries with commas between them and no spaces. A *piece* is one thing on the shelf: a loose issue, a combined issue or a binding.

| Entry | Means |
|-|-|
| `v3`, `v3-7` | Whole volumes, as loose issues |
| `v3:2`, `v3:2-4`, `v3:2-v5:1` | Loose issues. A gap is just left out, as in `v3:1,v3:4` |
| `v3:1/2`, `v3:4/v4:1` | One combined issue, from the first number to the last. Both ends need an issue number, so `v3/4` is refused |
| `[v3]`, `[v3-4]`, `[v3:1/2+v3:4]` | One binding, with `+` between its parts |
| `[v3]-[v7]` | Whole volumes, each bound by itself |

### Loading and reading holdings
Besides your statement, the server keeps a record of what you have *withdrawn*, and one of what you have *lost*, so that an old statement can't bring those issues back as copies. To report a loss or a mistake, ask the office.

| Request | What it does |
|-|-|
| `PATTERN journal pattern` | Adds a journal, repeats its pattern or adds volumes after the last, and returns its number of issues |
| `HOLD library journal statement` | Loads your whole statement, and returns it rewritten. It can add issues and bind them, but it can't drop an issue, split a piece or bring back a withdrawn or lost issue |
| `JOURNAL journal` | Returns the pattern, the agreed copies or `none`, and the libraries that hold any of it |
| `STATEMENT library journal` | Returns the library's statement |
| `STATEMENT library journal withdrawn` | Returns what it withdrew, as a statement of loose issues. That includes pieces on offer, so **it's no list to discard from** |
| `STATEMENT library journal lost` | Returns what it lost, in the same way |
| `EXPAND library journal page` | Lists each piece, followed by its issues |

### Withdrawing
Your proposals and their review make up a *session*, which belongs to your connection and reserves nothing. **Discard a `go` piece only after COMMIT has answered,** and keep a `fill` piece until its offer is accepted or declined.

| Request | What it does |
|-|-|
| `PROPOSE library journal statement` | Proposes those issues, or `all`, in place of any earlier proposal for that library and journal. It returns how many of them are held |
| `REVIEW` | Sorts the proposed pieces into three lists, and returns their sizes |
| `PAGE go page` | Lists the pieces that can go |
| `PAGE stay page` | Lists those that must stay, each with the issues that are `needed` or `unproposed` |
| `PAGE fill page` | Lists those that go as offers, each with a partner and the issues that it lacks |
| `COMMIT` | Rechecks and withdraws the `go` and `fill` pieces, and lists the new statement for each proposal. After `ERR stale`, nothing has gone, so send REVIEW again |
| `ABORT` | Forgets the proposals |

### Offers
COMMIT saves each fill as a numbered *offer* from you, the *giver*, to the *partner*. An offer is *pending* while it's open or accepted, and it's no copy until it's received.

| Request | Who sends it | What it does |
|-|-|-|
| `OFFERS library state page` | Anyone | Lists the offers from or to that library that are `open`, `accepted`, `received` or `declined`. Each line has the number, and then the fill as it was reviewed |
| `ACCEPT number` | The partner | Accepts an open offer, which tells the giver to ship the piece |
| `RECEIVE number` | The partner | Adds an accepted offer's whole piece to the partner's statement, in place of any pieces inside it, and returns that rewritten. Its issues are no longer on record as lost |
| `DECLINE number` | Either | Declines a pending offer, which tells the giver to discard the piece |
| `REOPEN number` | The giver | Makes a declined offer open again, with the same number and line. Send it only if you still have the piece |

A piece is offered, accepted and received only if it *fits* the partner. That means that it has no issue that the partner withdrew, and that each of the partner's pieces that shares an issue with it lies wholly inside it.

You can't decline a piece while any of its issues has fewer copies than agreed. **If the office has put the piece back in your statement, keep it even when it's declined,** since it then counts as a copy, and may be the only one.

## For the consortium's office
The office can send any of those requests for any library. It can also change a pattern in other ways, as described below, and it alone can send these:

| Request | What it does |
|-|-|
| `KEEP journal copies` | Sets the agreed number of copies of each issue. Raising it brings nothing back |
| `CORRECT library journal statement` | Replaces a statement, to record a loss or a mistake. It can drop issues and split pieces, and so leave fewer copies than agreed. What it strikes off goes on record as lost. It can't bring back a withdrawn or lost issue |
| `CORRECT library journal statement restoring issues` | Does the same, but lets back the withdrawn or lost issues that `issues` names, which then leave those records |
| `FORGET library journal` | Erases the record of what the library withdrew, to mend a pattern or make room for another library. An old statement can then bring those issues back as copies |
| `FORGET library journal lost` | Erases the record of what it lost, in the same way |

### Members
Make real tokens from 16 random bytes. They travel in the clear, so put a TLS tunnel in front of any address that others can reach.

Only the libraries now in TOKENS count as copies, propose withdrawals or get offers. If the server restarts without a library's token, its record is kept, and counts again when the token returns. Meanwhile that record can still be read and still fixes the pattern, and its statement can only be corrected to `none`. An offer to that library can only be declined, but one from it can still be received.

### Offers that are stuck
The office can decline even a piece that's needed, as it must when one is lost in the post or can't be received. It should tell the giver if the piece is to be kept.

An offer can't be reopened, accepted or received while its giver's statement has any issue of the piece, since one piece would then count as two copies. If the piece is to go after all, CORRECT it out of that statement.

**A giver's second copy blocks its offer too,** since the server can't tell it from the piece. CORRECT the giver's statement to leave that copy out, and once the offer is received, CORRECT it back with `restoring`. Meanwhile the copy is on record as lost, and doesn't count. A giver that has left gets its copies back in the same way, when its token returns.

### Mending a pattern
A pattern is fixed through the last volume that any library holds, withdrew or lost, or that a pending offer's piece has, so a held volume can't gain an issue. If v3 turns out to have five issues and not four, take these steps.

1. Note the agreed copies that JOURNAL returns. Send `KEEP journal 200`, so that nothing can be withdrawn meanwhile. Ask the libraries to hold back their own changes, since step 8 would strike off what they add.
2. For every library that is or was in TOKENS, send STATEMENT in all three forms, and OFFERS for `open` and `accepted`. Take the names from TOKENS, since JOURNAL leaves out a library that holds nothing now. If one that has left holds, withdrew or lost anything from v3 on, restart with a new token for it, so that it can be given its records back.
3. Have each pending offer with anything from v3 on received, or else tell its giver to keep the piece, and DECLINE it yourself. A library can't, because of step 1. Then note each library's three statements as they now stand.
4. CORRECT each statement that has anything from v3 on, to leave out those pieces.
5. Send `FORGET library journal lost` for each library that has lost anything from v3 on, which includes those of step 4. Send `FORGET library journal` for each that has withdrawn anything from v3 on. Each erases a whole record, for the earlier volumes too.
6. Send the new PATTERN. `ERR held` means that an offer or a library was missed.
7. Reword the noted statements so that they name the same issues as before. `v3` now names five, so `[v3]` becomes `[v3:1-4]`, and `v1-5` becomes `v1:1-v3:4,v4-5`. A library that has the fifth issue can add it later by HOLD.
8. For each library in step 5, CORRECT its statement to what it held together with each noted record that was erased, joined by commas and leaving out any `none`. Then CORRECT it to just what it held. That puts the erased issues on record again, all as lost, so an old statement can't bring them back. Neither CORRECT needs `restoring`.
9. Restart without any token that step 2 added. Then send KEEP with the agreed copies, and REOPEN the offers that step 3 declined. One of `[v3]` is refused, since that now names five issues, so have its giver keep the piece, and put that in its statement by CORRECT with `restoring`.

## Limits
In the first three of these cases the record can count a copy that isn't on any shelf, and the last real copy could then be withdrawn.
- **After a pattern is mended,** an old statement that names the whole volume is accepted, and claims its new issue. Withdrawals that came back as losses can also be gaps, so a library may be offered what it chose to discard.
- **A data file that's cut short after a crash, or an older copy of the data folder,** brings back copies that have been discarded. The older copy also reuses offer numbers. After either, check the statements and offers with the libraries before anyone withdraws.
- **A library that's renamed in TOKENS** leaves its withdrawn and lost records behind, under its old name. Nothing then stops an old statement from bringing those issues back.
- **The largest commit has held up other writes for 20 seconds.** A library's DECLINE counts the copies too, and can hold them up for 1 or 2.
- A journal can have 50,000 issues and 200 libraries, volume numbers go up to 9999, and a volume can have 999 issues. A line can have 1 MiB.
- A session can have 1,000 proposals, whose journals have 200,000 issues in all, counting the whole journal again for each proposal.
- There's no quota. Members are trusted not to fill the server's memory with journals, open reviews or offers, and journals and offers are kept for good.

## What's proved
The proofs are about the record, and not the real shelves. A copy is an issue in a saved statement, so a piece that's in two statements counts twice. They assume that the store gives back what was saved, and they don't rule out a panic, though a change that panics saves nothing.

**Withdrawing leaves enough copies.**
- Whatever a library gives up, other than by a CORRECT, still has the agreed number of copies among the members at that commit. Nothing is withdrawn while no number is agreed.
- Except in a CORRECT, a binding or a combined issue stays in one piece or goes whole.
- A review's `go` and `fill` lists have just the issues that its commit would withdraw. Each was selected by a PROPOSE, and was held at that time.
- A COMMIT that succeeds withdraws just those issues, and returns a line for each library and journal that it changed.

**The record stays true to what it's told.**
- A statement that's accepted is expanded to just the issues and pieces that it names.
- HOLD and CORRECT leave that library with just what its statement names, and touch no other holding. HOLD drops nothing.
- Whatever leaves a statement goes on record, as withdrawn or as lost. It stays there until it's back in the statement, or a FORGET names that library, journal and record. Apart from CORRECT and FORGET, a change adds just what goes to the withdrawals, and adds nothing to the losses.
- A withdrawn or lost issue comes back only by a CORRECT that names it after `restoring`, or if it was lost, in the piece of a RECEIVE.
- PATTERN leaves every library holding the same issues, in the same pieces. Each issue that's held, withdrawn, lost or in a pending offer keeps its volume and number.
- FORGET changes no statement, and COMMIT, ACCEPT and DECLINE add nothing to any. REOPEN changes nothing that any library holds, withdrew or lost.

**An offer is one piece, and counts once.** These rules are about the piece, libraries and lacking issues that are saved with an offer. That they match its line, which is what staff see, is only tested.
- A COMMIT saves one offer for each line of the `fill` list, with that line and in that order, and no others. Each is exactly one piece that its giver had on the shelf, bound and combined the same way, and has just given up.
- An offer starts open, is never removed, and changes its state only by the steps above. So it's received at most once, and can't be reopened after that.
- When it's received, its partner's statement gains the whole piece, and those issues are no longer lost. The partner had withdrawn none of them, nothing is dropped or split, and no other holding changes.
- No offer is made, reopened, accepted or received in a way that leaves an issue of its piece in its giver's statement.
- No two pending offers have the same issue as lacking for the same partner.
- A library can decline a piece only if each of its issues has the agreed number of copies among the members, counting the giver's own statement.
- An offer keeps its line, giver and partner. Its piece and lacking issues change only when it's reopened, and then match the list of volumes and numbers that DECLINE saved. An offer that was declined before REOPEN existed has no list, so it can have other issues after a pattern is mended.

**A library acts only for itself.**
- A change is made for whoever signed in on that connection.
- A library can't change what another holds, withdrew or lost, carry out a CORRECT or a FORGET, set the agreed copies, or change or remove a volume that a pattern has.
- It can only accept, receive or decline an offer to itself, and decline or reopen one from itself.

**The checks on one shelf are exact,** though a request that passes its check can still be refused for another reason, such as a limit.
- An issue is found to be spare exactly when all of its piece is proposed, and each issue in that piece has more copies than agreed.
- A withdrawal passes exactly when it's of whole pieces that are held and can be spared.
- HOLD's statement passes exactly when it drops no issue, splits no piece and has nothing that was withdrawn or lost.
- A correction passes exactly when `restoring` names each withdrawn or lost issue in its statement. It adds to the losses just what it strikes off, and takes from them just what its statement names.
- A piece passes RECEIVE's check exactly when it fits.

## What's checked as it runs
- **The code that writes statements isn't proved.** Each rewritten statement, proposal, record and name of a piece is read back by the proved reader, and the server panics if it doesn't name just what it should. The proofs rest on those checks, and so does the claim that the statements that HOLD, CORRECT, COMMIT and RECEIVE return name just what the library holds.
- Before a change is saved, separate code checks its copies, pieces, records and pattern again, and the steps that its offers take. That code doesn't know the members, so it counts every library's copies.
- RECEIVE checks that the giver and the partner are different libraries, which the proof that a piece counts once relies on.

## What's only tested
- A second reader of statements, written from this page, is compared with the server's reader and writers. That tests that the notation in the proofs is the one above, and that a well-formed statement is accepted.
- A plain model is compared with the server. That tests that a review lists all that can go, that no commit or answer is refused without cause, how gaps and partners are found and rechecked, that ACCEPT checks fit, that each answer leads to the right state, and that FORGET does erase its record.
- Races and simulated faults test that commits and answers which arrive together take turns, and that each is whole and survives a crash.
- Other tests cover checking tokens, taking the members from TOKENS, parsing requests and patterns, handing each request to its proved function, and saving the number that KEEP was given.
- They also cover which patterns a library may send, that only a member is given copies or has any to propose, that a later PROPOSE or an ABORT takes a proposal back, which refusal wins and which issue it names.
- The same goes for paging, the `stay` list, the replies to JOURNAL, STATEMENT, EXPAND and OFFERS, making the list that DECLINE saves, and that an offer's line still names its piece after a change of pattern.
- Tests follow the example on this page, and the steps for mending a pattern, apart from those about offers.

NOTES.md has the finer rules, such as which refusal wins, and AGENTS.md is a guide to the code.
