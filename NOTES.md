# Notes

## Open questions
There are none.

## Rules that must always hold
1. No withdrawal takes an issue below the agreed number of copies, even when sessions commit together, and no library can decline a piece that has an issue with fewer. The copies are counted among the libraries that are members at that moment.
2. A bound volume, or a combined issue, stays or goes whole.
3. Expanding a rewritten statement gives exactly the issues that the library still holds.
4. A commit withdraws just what its review said could go and saves exactly its reviewed fills as offers, or else does nothing. Each offer is exactly one piece that its giver had on the shelf. Once a commit is confirmed, a crash doesn't undo it.
5. Loading a statement can't drop an issue. Only the consortium can correct the record, and a correction changes just the holding that it names.
6. No withdrawal or loss is forgotten unless the consortium asks for that. A withdrawn or lost issue comes back only by a correction that names it after `restoring`, except that a lost one also comes back in a piece that's received.
7. No library can change another's holdings, or change or remove a volume that a pattern already has.
8. An offer adds no copy until it's received. It's received at most once, whole, and changes only its partner's holding, which drops no issue and splits no piece.
9. No two pending offers name the same issue as lacking for the same partner, even when sessions commit together.
10. Only the giver or the consortium can reopen an offer, and nobody can reopen one that was received. REOPEN changes nothing that any library holds, withdrew or lost.
11. No offer is reopened, accepted or received while its giver's statement has an issue of its piece.

## Other rules

### Statements
- A library holds an issue once, and a statement that names it twice is refused.
- A combined issue without both issue numbers gets `ERR syntax` even if its numbers are outside the pattern too.
- After their other refusals, HOLD and CORRECT get `ERR withdrawn`, or else `ERR lost`, naming the earliest such issue that they would bring back.
- What follows `restoring` is read like any statement. It may name more than comes back, and adds nothing by itself. CORRECT reads it second, so if both are at fault, the refusal is the first statement's.
- Each FORGET leaves the other record alone, and gets `ERR missing` if its own is empty.
- A library gets `ERR denied` for a change of pattern that only the consortium may make.
- HOLD and CORRECT give copies only to a library in TOKENS.
- STATEMENT and EXPAND treat a name with no record as having held, withdrawn and lost nothing, and OFFERS treats it as having no offers.
- A library takes one of a journal's 200 places for as long as it holds any of it, or has withdrawals or losses on record. An offer keeps no place for its partner.

### Sessions
- Nothing of a journal can be proposed until the consortium has set its number of copies.
- PROPOSE drops the session's review, and so does a REVIEW that's refused.
- A proposal covers only the issues that the library holds at that moment, and one that isn't in TOKENS holds none. Proposing `none` takes a proposal back.
- If two proposals in a session want the same spare copy, the earlier one gets it. A proposal that's sent again goes to the back.
- If a correction lets a pattern change the volumes of a proposal, REVIEW is refused as `stale` until that proposal is sent again or taken back. The exception is a library whose whole record of the journal has been erased, so that it has nothing held, withdrawn or lost. REVIEW then passes over its proposal, and the commit withdraws nothing for it, even if it has loaded a statement since.
- A commit leaves what the review said must stay, even if it could be spared by then.
- COMMIT gets `ERR stale` if a fill no longer fits, names an issue that's no longer a gap, or is no longer one piece on its giver's shelf, bound and combined as reviewed. Pieces listed under `go` may have been rebound, so long as whole pieces go.

### Offers
- A gap is an issue that a partner lacks, between the first and the last that it will keep after this session. What it withdrew isn't a gap, and nor is what a pending offer names as lacking. What it lost can be.
- A piece is offered only if it can be spared, and to one partner: of those that it will fit once the session has committed, the one with most gaps among its issues, or the first by name in a tie. If it fits none, it's listed under `go`. A review offers each gap one piece, and other sessions learn of that at its commit.
- Fit ignores the partner's other pending offers. So it can be offered two bindings that overlap, and can accept both until it has received one.
- Offers are numbered from 1 across the server, in the order of the fill list, and OFFERS lists them by number. Number 0 gets `ERR syntax`, as page 0 does.
- An offer stays pending until it's answered, even if the partner gets those issues another way or leaves, or a correction puts the piece back in the giver's statement. OFFERS still lists those of a library that has left.
- A reopened offer has to be accepted again. REOPEN ignores what the partner has shelved or withdrawn since, and works after a pattern is mended, so long as the offer's line names the same issues. One that was declined before REOPEN existed has no record of their volumes and numbers, so its line has to name the same positions in the journal's run instead.
- A refused answer leaves its offer as it was. The first of these refusals that applies wins:
  1. Any answer gets `syntax`, `missing` for no such offer, `denied` and then `state`.
  2. ACCEPT, RECEIVE and REOPEN get `missing` if the partner isn't in TOKENS.
  3. ACCEPT and RECEIVE get `drops` for a piece that the offer would split, or else `withdrawn`. RECEIVE then gets `limit` if the journal has no place for the partner.
  4. REOPEN gets `stale` if the pattern has changed the offer's issues, or another pending offer names any of the same issues as lacking for that partner.
  5. ACCEPT, RECEIVE and REOPEN get `stale` while the giver's statement has any issue of the piece, even if the giver has left.
  6. A library's DECLINE gets `needed`, naming the earliest issue of the piece that has fewer copies than are now agreed. As at COMMIT, every member's statement counts, including the giver's, and no offer does.

### Connections
- The server closes a connection after a failed LOGIN, a line that isn't a command or is too long, a minute without signing in, or an idle hour. A blank line and a second LOGIN aren't commands. The connection's session is then lost.
