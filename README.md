# Last Copy Journal Withdrawals
A shared holdings server for libraries that free shelf space by discarding journals which their partners still hold. It expands each library's holdings statement into issues, says which pieces can go, and stops two libraries from each discarding the copy that the other counted on.

    export TOKENS=consortium:office-secret-0001,ash:ash-secret-000002,birch:birch-secret-0003,cedar:cedar-secret-0004
    stet run -- --listen 127.0.0.1:7000 --data data

TOKENS lists the members. `consortium` is the consortium's office, and each other name is a library. Make real tokens from 16 random bytes. They travel in the clear, so put a TLS tunnel in front of any address that others can reach.

Only the libraries now in TOKENS count as copies or get offers, and PROPOSE treats any other as holding nothing. If the server restarts without a library's token, its record is kept, and counts again when the token returns. Meanwhile JOURNAL, STATEMENT and EXPAND still show it, and it still fixes the pattern. An offer to it can only be declined, but one from it can still be received.

## An example
Connect over TCP, as with `nc 127.0.0.1 7000`, and send the lines that are marked `>`.

    > LOGIN office-secret-0001
    OK consortium
    > PATTERN mind v1-5x4
    OK 20
    > KEEP mind 1
    OK
    > HOLD ash mind [v1]-[v4],v5:1/2
    OK [v1]-[v4],v5:1/2
    > HOLD birch mind v1-v4:3
    OK v1:1-v4:3
    > HOLD cedar mind v1,v3
    OK v1,v3
    > PROPOSE ash mind v1-4
    OK 16
    > REVIEW
    OK go 2 stay 1 fill 1
    > PAGE go 1
    LIST 2
    ash mind [v1]
    ash mind [v3]
    > PAGE stay 1
    LIST 1
    ash mind [v4] needed v4:4
    > PAGE fill 1
    LIST 1
    ash mind [v2] cedar v2
    > COMMIT
    LIST 1
    ash mind [v4],v5:1/2
    > OFFERS cedar open 1
    LIST 1
    1 ash mind [v2] cedar v2
    > ACCEPT 1
    OK
    > RECEIVE 1
    OK v1,[v2],v3

Ash discards v1 and v3 after COMMIT, and ships v2 after ACCEPT. Cedar sends RECEIVE when it arrives.

## Patterns and statements
A pattern gives each volume's number of issues. `v1-10x4,v12x6` is ten quarterly volumes, no volume 11, and a volume of six. Issues are numbered from 1 in each volume.

A statement is `none`, or entries with commas between them and no spaces. A *piece* is one thing on the shelf: a loose issue, a combined issue or a binding.

| Entry | Means |
|-|-|
| `v3`, `v3-7` | Whole volumes, as loose issues |
| `v3:2`, `v3:2-4`, `v3:2-v5:1` | Loose issues. A gap is just left out, as in `v3:1,v3:4` |
| `v3:1/2`, `v3:4/v4:1` | One combined issue, from the first number to the last. Both ends need an issue number, so `v3/4` gets `ERR syntax` |
| `[v3]`, `[v3-4]`, `[v3:1/2+v3:4]` | One binding, with `+` between its parts |
| `[v3]-[v7]` | Whole volumes, each bound by itself |

## The protocol
A request is one line of words, and the first is `LOGIN token`. Names have 1 to 64 of a-z, 0-9 and `-`. The reply is one of these:
- `OK …`
- `LIST n` and then n lines. A page has 100, pages count from 1, and it's `LIST n more` if another follows.
- `ERR reason detail`, and nothing has changed. src/refusal.stet explains the reasons. There are also `unsaved`, when the change couldn't be stored, and `unsure`. After `ERR unsure` or no reply, the change may have been saved, so ask STATEMENT before discarding anything.

| Request | Who | What it does |
|-|-|-|
| `PATTERN journal pattern` | any member | Adds a journal or changes its pattern, and returns its number of issues. A library can only add a journal, repeat its volumes and issues, or add volumes after the last. Any other change is the consortium's, and a library gets `ERR denied` |
| `KEEP journal copies` | consortium | Sets the agreed number of copies of each issue |
| `HOLD library journal statement` | that library, or consortium | Loads the library's whole statement, and returns it rewritten. It can add issues and bind them, but not drop an issue, split a piece or bring back a withdrawn or lost issue |
| `CORRECT library journal statement` | consortium | Replaces a statement, to record a loss or a mistake. It can drop issues and split pieces, and so leave fewer copies than agreed. What it strikes off goes on record as *lost*. After its other refusals, it gets `ERR withdrawn`, or else `ERR lost`, naming the earliest such issue that it would bring back |
| `CORRECT library journal statement restoring issues` | consortium | The same, but the withdrawn or lost issues that `issues` names may come back, and then leave those records. `issues` is read like any statement. It may name more than come back, and adds nothing by itself |
| `FORGET library journal` | consortium | Erases the record of what the library withdrew, to mend a pattern or make room for another library. An old statement can then bring those issues back as copies |
| `FORGET library journal lost` | consortium | The same, for the record of what the library lost. Each FORGET leaves the other record alone, and gets `ERR missing` if its own is empty |
| `JOURNAL journal` | any member | Returns the pattern, the agreed copies or `none`, and the libraries that hold any of it |
| `STATEMENT library journal` | any member | Returns the library's statement |
| `STATEMENT library journal withdrawn` | any member | Returns the record of what the library withdrew, as a statement of loose issues, or `none`. It includes pieces that are on offer, so **it's no list to discard from** |
| `STATEMENT library journal lost` | any member | The same, for the record of what the library lost |
| `EXPAND library journal page` | any member | Lists each piece, followed by its issues |
| `PROPOSE library journal statement` | that library, or consortium | Proposes those issues, or `all`, in place of any earlier proposal for that library and journal. Returns how many of them are held |
| `REVIEW` | any member | Sorts the proposed pieces into three lists, and returns their sizes |
| `PAGE go page` | | Lists `library journal piece` for what can go |
| `PAGE stay page` | | The same, and then `needed` or `unproposed` with the issues that keep the piece |
| `PAGE fill page` | | The same, and then a partner with the issues that it lacks. These go too, as offers |
| `COMMIT` | | Rechecks and withdraws the `go` and `fill` pieces, saves each fill as an offer, and lists `library journal statement` for each proposal. After `ERR stale`, nothing has gone, so REVIEW again |
| `ABORT` | | Forgets the proposals |
| `OFFERS library state page` | any member | Lists the offers from or to that library that are `open`, `accepted`, `received` or `declined`, by number. A line is the number and then the fill line as it was reviewed |
| `ACCEPT number` | the partner, or consortium | Makes an open offer `accepted` if its piece still fits, which tells the giver to ship it |
| `RECEIVE number` | the partner, or consortium | Makes an accepted offer `received`, adds its piece to the partner's statement, and returns that rewritten |
| `DECLINE number` | the partner, the giver, or consortium | Makes an open or accepted offer `declined`, which tells the giver to discard it. A library can't decline a piece that's needed |
| `REOPEN number` | the giver, or consortium | Makes a declined offer `open` again, with the same number and line. Send it only if the giver still has the piece |

A session belongs to its connection, and reserves nothing. Discard a `go` piece only after COMMIT has answered, and keep a `fill` piece until its offer is accepted or declined.

A journal can have 50,000 issues and 200 libraries, volume numbers go up to 9999, and a volume can have 999 issues. A session can have 1,000 proposals, whose journals have 200,000 issues in all, counting the whole journal again for each proposal. A line can have 1 MiB. With everything at its limit, a commit holds up other writes for 5 to 15 seconds, and a library's DECLINE, which counts the copies too, for 1 or 2.

There's no quota. Members are trusted not to fill the server's memory with journals, open reviews or offers, which are kept for good.

## Offers
Offers are numbered from 1 across the server, in the order of the fill list. An offer starts `open`, and is *pending* while it's open or accepted. It's no copy until it's received. What a pending offer names as lacking isn't that partner's gap, so it gets no second piece.

A piece *fits* a partner if it has no issue that the partner withdrew, and each of the partner's pieces that shares an issue with it lies wholly inside it. REVIEW offers a piece only to a partner that it will fit, or else lists it under `go`. COMMIT gets `ERR stale` if a fill no longer fits, names an issue that's no longer a gap, or is no longer one piece on its giver's shelf, bound and combined as reviewed.

RECEIVE adds the whole piece, bound and combined as it was, in place of any pieces inside it, and its issues are no longer on record as lost. If it no longer fits, the offer stays as it was, and ACCEPT or RECEIVE gets `ERR drops` for a piece that it would split, or else `ERR withdrawn`.

A reopened offer is like any other open one, and has to be accepted again. REOPEN ignores what the partner has shelved or withdrawn since. But it gets `ERR stale` while another pending offer names any of the same issues as lacking for that partner, or if the pattern has changed so that the offer's line no longer names the same issues.

An answer's other refusals come first, in this order: `syntax`, `missing` for no such offer, `denied`, `state`, and `missing` for ACCEPT, RECEIVE or REOPEN when the partner isn't in TOKENS.

After its other refusals, a library's DECLINE gets `ERR needed`, naming the earliest issue of the piece that has fewer copies than are now agreed. As at COMMIT, only the statements of libraries in TOKENS count, and no offers. The consortium can still decline, as it must when a piece is lost in the post or can't be received, so it should tell the giver if the piece is to be kept. A giver also keeps a declined piece that has been put back in its statement, since that counts as a copy.

After all their other refusals, REOPEN, ACCEPT and RECEIVE get `ERR stale` while the giver's statement has any issue of the piece, even if the giver has left, since one piece would then count as two copies. If the piece is to go after all, the consortium CORRECTs it out of the giver's statement.

**A giver's second copy blocks its offer too,** since the server can't tell it from the piece. The way round is for the consortium to CORRECT the giver's statement to leave that copy out, and once the offer is received, to CORRECT it back with `restoring`. Meanwhile the copy is on record as lost, and doesn't count. A giver that has left can only be corrected to `none`, and gets its copies back when its token returns, by the same CORRECT.

## Mending a pattern
A pattern is fixed through the last volume that any library holds, withdrew or lost, or that a pending offer's piece has, so a held volume can't gain an issue. If v3 turns out to have five issues and not four, the consortium does this:

1. Note the agreed copies that JOURNAL returns. Send `KEEP journal 200`, so that nothing can be withdrawn meanwhile. Ask the libraries to hold back their own changes, since step 8 would strike off what they add.
2. For every library that is or was in TOKENS, send STATEMENT in all three forms, and `OFFERS` for `open` and `accepted`. Don't go by JOURNAL's list, which leaves out a library that holds nothing now. If one that has left holds, withdrew or lost anything from v3 on, restart with a new token for it, since it couldn't otherwise be given its records back.
3. Have each pending offer with anything from v3 on received, or else tell its giver to keep the piece and DECLINE it. A library can't, because of step 1. Then note each library's three statements as they now stand. The withdrawn one includes pieces on offer, so it's no list to discard from.
4. CORRECT each statement that has anything from v3 on, to leave out those pieces.
5. Send `FORGET library journal lost` for each library that has lost anything from v3 on, which includes those of step 4. Send `FORGET library journal` for each that has withdrawn anything from v3 on. Each erases a whole record, for the earlier volumes too.
6. Send the new PATTERN. `ERR held` means that an offer or a library was missed.
7. Reword the noted statements so that they name the same issues as before. `v3` now names five, so `[v3]` becomes `[v3:1-4]`, and `v1-5` becomes `v1:1-v3:4,v4-5`. A library that has the fifth issue can add it later by HOLD.
8. For each library in step 5, CORRECT its statement to what it held together with each noted record that was erased, joined by commas and leaving out any `none`. Then CORRECT it to just what it held. That puts the erased issues on record again, all as lost, so an old statement can't bring them back. Neither CORRECT needs `restoring`.
9. Restart without any token that step 2 added. Then send KEEP with the agreed copies, and REOPEN the offers that step 3 declined. One of `[v3]` is refused, since that now names five issues, so have its giver keep the piece, and put that in its statement by CORRECT with `restoring`.

## What's proved
The proofs are about the record, and not the real shelves. A copy is an issue in a saved statement, so a piece that's in two statements counts twice.

The proofs assume that the store gives back what was saved, and they don't rule out a panic, though a change that panics saves nothing. The next two sections say what else they rely on.

**Of every saved change** (src/state_rules.stet), except to the one holding that a CORRECT or a FORGET names:
- Whatever a library gives up still has the agreed number of copies, counted from all the saved statements. Nothing goes while no number is agreed.
- A binding or a combined issue stays in one piece, or goes whole.
- Just what goes is recorded as withdrawn. It stays in that record, and doesn't come back.
- The record of losses stays as it was, and nothing in it comes back, except for the issues of a piece that's received.
- Each issue that's held, withdrawn or lost keeps its volume and number.

**Of offers.** These rules are about the piece, libraries and lacking issues that are saved with an offer. That they match its line, which is what staff see, is only tested.
- An offer starts open, is never removed, and changes only its state, by the steps above. So it's received at most once, and nobody can reopen it after that.
- A reopened offer has the same line, giver and partner. Its piece and lacking issues match the list of volumes and numbers that DECLINE saved. Making that list is only tested. An offer that was declined before REOPEN existed has no list, so it can have other issues after a pattern is mended.
- When an offer becomes received, its partner's statement gains the whole piece, bound and combined as the offer has it, and those issues are no longer lost. None of them was withdrawn by the partner, nothing is dropped or split, and no other holding changes.
- No offer is made, reopened, accepted or received in a way that leaves an issue of its piece in its giver's statement.
- No two pending offers have the same issue as lacking for the same partner.
- Each issue in a pending offer's piece keeps its volume and number.

**Of each request:**
- Whatever a library withdraws still has the agreed number of copies among the libraries that are members at that commit. Getting their names from TOKENS, and saving the number that KEEP was given, are only tested.
- A library can decline a piece only if each of its issues has the agreed number of copies among the members. A piece that's back in its giver's statement counts as one of them.
- A change is made for whoever signed in on that connection. A library can't change what another holds, withdrew or lost, make a correction, set the agreed copies, or change or remove a volume that a pattern has. It can only accept, receive or decline an offer to itself, and decline or reopen one from itself.
- A statement that's accepted is expanded to just the issues and pieces that it names.
- PATTERN leaves every library holding the same issues, in the same pieces.
- HOLD and CORRECT leave that library with just what its statement names, and touch no other holding. HOLD drops nothing.
- Whatever leaves a statement goes on record, as withdrawn or as lost. It stays there until a CORRECT or a RECEIVE puts it in the statement, or a FORGET names that library, journal and record. FORGET changes no statement.
- An issue that's on record as withdrawn or lost comes back only by a CORRECT that names it after `restoring`, or in the piece of a RECEIVE.
- The pieces in a review's `go` and `fill` lists have just the issues that its commit would withdraw. Each of those was selected by a PROPOSE, and was held at that time. That a later PROPOSE or an ABORT takes a proposal back is only tested.
- A COMMIT that succeeds withdraws just those issues, and returns a line for each library and journal that it changed.
- A COMMIT saves one offer for each line of the `fill` list, with that line and in that order, and no others. Each offer is exactly one piece that its giver had on the shelf, bound and combined the same way, and has just given up.
- COMMIT, ACCEPT and DECLINE add nothing to any statement. REOPEN changes nothing that any library holds, withdrew or lost.

**Of the checks on one library's shelf** (src/stock.stet, src/holding.stet). A request that passes its check can still be refused for another reason, such as a limit.
- An issue is found to be spare exactly when all of its piece is proposed, and each issue in that piece has more copies than agreed.
- A withdrawal passes exactly when it's of whole pieces that are held and can be spared.
- HOLD's statement passes exactly when it drops no issue, splits no piece and has nothing that was withdrawn or lost.
- A piece passes RECEIVE's check exactly when it fits. That ACCEPT makes the same check is only tested.
- A correction passes exactly when `restoring` names each withdrawn or lost issue in its statement. It adds to the losses just what it strikes off, and takes from them just what its statement names.

## What's checked as it runs
- **The writer isn't proved.** Each rewritten statement, proposal, record of withdrawn or lost issues and name of a piece is read back by the proved reader, and the server panics if it doesn't name just what it should. The proofs above rest on those checks, as does the claim that the statements in the replies to HOLD, CORRECT, COMMIT and RECEIVE name just what the library holds.
- The five rules for every saved change are also checked, by separate code, before the change is saved. That code doesn't know the members, so it counts every library's copies. It also checks the steps that offers take, and that a pattern keeps the volumes of pending ones.

## What's only tested
- That src/notation.stet says what this page does. A second reader, written from this page, is compared with the server's reader and writers.
- That a valid request is accepted: that a well-formed statement is read, that a review lists all that can go, and that a commit isn't refused without cause. A plain model checks the last two.
- That commits and answers which arrive together take turns, and that each is whole and survives a crash.
- Checking tokens, parsing requests and patterns, handing each request to its proved function, and that only a library in TOKENS is given copies or has any to propose.
- That FORGET does erase its record, which patterns a library may still send, and which refusal wins when several apply.
- Putting a review's lists into pages, the `stay` list and its reasons, and the replies to JOURNAL, STATEMENT, EXPAND and OFFERS.
- Finding gaps, choosing a partner that a piece fits, and a commit's recheck of both. That an offer matches its line, and that ACCEPT, RECEIVE, DECLINE and REOPEN each lead to the right state. The plain model checks these too.
- That no answer to an offer is refused without cause, which issue a refusal names, and that an offer's line still names its piece after a change of pattern.
- The steps for mending a pattern, which a test follows from the server's replies.
