# Notes

## Open questions
There are none.

## Rules that must always hold
1. No withdrawal takes an issue below the agreed number of copies, even when sessions commit together, and no library can decline a piece that has an issue with fewer. The copies are counted among the libraries that are members at that moment.
2. A bound volume, or a combined issue, stays or goes whole.
3. Expanding a rewritten statement gives exactly the issues that the library still holds.
4. A commit withdraws just what its review said could go and saves exactly its reviewed fills as offers, or else does nothing. Each offer is exactly one piece that its giver had on the shelf. Once a commit is confirmed, a crash doesn't undo it.
5. Loading a statement can't drop an issue. Only the consortium can correct the record, and a correction changes just the holding that it names.
6. No withdrawal or loss is forgotten unless the consortium asks for that. A withdrawn or lost issue comes back only by a correction that names it after `restoring`, except that a lost one also comes back in a piece that's received.
7. No library can change another's holdings, or change or remove a volume that a pattern already has.
8. An offer adds no copy until it's received. It's received at most once, whole, and changes only its partner's holding, which drops no issue and splits no piece.
9. No two pending offers name the same issue as lacking for the same partner, even when sessions commit together.
10. Only the giver or the consortium can reopen an offer, and nobody can reopen one that was received. REOPEN changes nothing that any library holds, withdrew or lost.
11. No offer is reopened, accepted or received while its giver's statement has an issue of its piece.

## Other rules

### Statements
- A library holds an issue once, and a statement that names it twice is refused.
- A combined issue without both issue numbers gets `ERR syntax` even if its numbers are outside the pattern too.
- HOLD gives `ERR lost` only if it has no other refusal, and names the earliest lost issue in the statement, by the pattern's order.
- CORRECT reads its statement before the issues after `restoring`, so if both are at fault, the refusal is the statement's.
- HOLD and CORRECT give copies only to a library in TOKENS.
- STATEMENT and EXPAND treat a name with no record as having held, withdrawn and lost nothing, and OFFERS treats it as having no offers.
- A library takes one of a journal's 200 places for as long as it holds any of it, or has withdrawals or losses on record. An offer keeps no place, so if the partner's record has been erased and the journal is full, RECEIVE gets `ERR limit`.

### Sessions
- Nothing of a journal can be proposed until the consortium has set its number of copies.
- PROPOSE drops the session's review, and so does a REVIEW that's refused.
- A proposal covers only the issues that the library holds at that moment. Proposing `none` takes a proposal back.
- If two proposals in a session want the same spare copy, the earlier one gets it. A proposal that's sent again goes to the back.
- If a correction lets a pattern change the volumes of a proposal, REVIEW is refused as `stale` until that proposal is sent again or taken back. The exception is a library whose whole record of the journal has been erased, so that it has nothing held, withdrawn or lost. REVIEW then passes over its proposal, and the commit withdraws nothing for it, even if it has loaded a statement since.
- A commit leaves what the review said must stay, even if it could be spared by then. Pieces listed under `go` may have been rebound since, so long as whole pieces go.

### Offers
- A gap is an issue that a partner lacks, between the first and the last that it will keep after this session. What it withdrew isn't a gap, but what it lost can be.
- A piece is offered only if it can be spared, and to one partner: of those that it will fit once the session has committed, the one with most gaps among its issues, or the first by name in a tie. A review offers each gap one piece, and other sessions learn of that at its commit.
- Fit ignores the partner's other pending offers. So it can be offered two bindings that overlap, and can accept both until it has received one.
- An offer stays pending until it's answered, even if the partner gets those issues another way or leaves, or a correction puts the piece back in the giver's statement. OFFERS still lists those of a library that has left.
- An offer that was declined before REOPEN existed has no record of its issues' volumes and numbers. To be reopened, its line has to name the same positions in the journal's run instead.
- Offer number 0 gets `ERR syntax`, as page 0 does.

### The server
- No journal can be removed.
- The server closes a connection after a failed LOGIN, a line that isn't a command or is too long, a minute without signing in, or an idle hour. A blank line and a second LOGIN aren't commands. The connection's session is then lost.
