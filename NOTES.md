# Notes

## Open questions
- Should a library's DECLINE count the giver's own statement? It counts as COMMIT does, as asked, so it does. But if the consortium has put the offered piece back in that statement, it may be the only copy, and a giver that discards it on `declined` loses that. README.md tells the giver to keep such a piece.
- Should a reply name the libraries that have only withdrawals or losses on record? JOURNAL lists those that hold something, and `ERR held` names none, and the ticket changes neither. So besides the server's replies, mending a pattern takes the names that are or were in TOKENS. If one is missed, PATTERN is refused, and nothing of that library's is erased.

## Rules that must always hold
1. No withdrawal takes an issue below the agreed number of copies, even when sessions commit together. The copies are counted among the libraries that are members at that commit.
2. A bound volume, or a combined issue, stays or goes whole.
3. Expanding a rewritten statement gives exactly the issues that the library still holds.
4. A commit withdraws just what its review said could go, or else nothing. Once it's confirmed, a crash doesn't undo it.
5. Loading a statement is no way round a withdrawal: it can't drop an issue, or bring back one that was withdrawn. Only the consortium can correct the record, and a correction changes just the holding that it names. No withdrawal is forgotten unless the consortium asks for that.
6. No library can change another's holdings.
7. No library can put a lost issue back on record, and no loss is forgotten unless the consortium asks for that. The one exception is RECEIVE, for the issues of the piece that's received.
8. No library can change or remove a volume that a pattern already has.
9. An offer adds no copy until it's received. It's received at most once, whole, and changes only its partner's holding, which drops no issue and splits no piece.
10. No two pending offers name the same issue as lacking for the same partner, even when sessions commit together.
11. A commit saves its withdrawals and exactly its reviewed fills as offers, or else nothing.
12. Each offer that a commit saves is exactly one piece that its giver had on the shelf.
13. REOPEN changes nothing that any library holds, withdrew or lost.
14. Only the giver or the consortium can reopen an offer, and nobody can reopen one that was received.
15. A correction brings back a withdrawn or lost issue only if it names that issue after `restoring`.
16. No offer is reopened, accepted or received while its giver's statement has an issue of its piece.
17. No library can decline a piece that has an issue with fewer copies than agreed.

## Other rules
- A library holds an issue once, and a statement that names it twice is refused.
- A combined issue without both issue numbers gets `ERR syntax` even if its numbers are outside the pattern too.
- The consortium sets each journal's number of copies, and nothing of a journal can be withdrawn until it has.
- A piece that would fill a partner's gap goes at commit, so it's only offered if it can be spared. It counts as the partner's copy once it's in the partner's statement.
- A stale commit is refused whole, even if only some of it fails the recheck.
- A volume that's held can't gain an issue, because `v3` would then name an issue that nobody had seen. README.md has the steps for mending such a pattern.
- There's no quota on journals, open reviews or offers, and no journal can be removed.
- If two proposals in a session want the same spare copy, the earlier one gets it. A proposal that's sent again goes to the back.
- PROPOSE drops the session's review, and covers only the issues that the library holds at that moment. Proposing `none` takes a proposal back.
- If a correction lets a pattern change the volumes of a proposal, REVIEW is refused as `stale` until that proposal is sent again or taken back.
- A REVIEW that's refused still drops the earlier review.
- A commit leaves what the review said must stay, even if it could be spared by then.
- A gap is an issue that a partner lacks, between the first and the last that it will keep after this session. What it withdrew isn't a gap, and nor is what a pending offer names as lacking. What it lost can be.
- A piece is offered to one partner: of those that it will fit once the session has committed, the one with most gaps among its issues, or the first by name in a tie. A review offers each gap one piece, and other sessions learn of that at its commit.
- Fit ignores the partner's other pending offers. So it can be offered two bindings that overlap, and can accept both until it has received one.
- A commit is stale if a fill has been rebound since its review. Pieces listed under `go` may have been rebound, so long as whole pieces go.
- An offer stays pending until it's answered, even if the partner gets those issues another way or leaves, or a correction puts the piece back in the giver's statement. No offer is ever removed.
- An offer can be reopened after a pattern is mended, so long as its line names the same issues. One that was declined before REOPEN existed has no record of their volumes and numbers, so its line has to name the same positions in the journal's run instead.
- Offer number 0 gets `ERR syntax`, as page 0 does. OFFERS treats a name with no offers as having none, and lists those of a library that has left.
- An issue that replaces a lost one goes on record by RECEIVE, or by the consortium's CORRECT with `restoring`. HOLD refuses it, whoever sends that.
- HOLD gives `ERR lost` only if it has no other refusal, and names the earliest lost issue in the statement, by the pattern's order.
- CORRECT reads its statement before the issues after `restoring`, so if both are at fault, the refusal is the statement's.
- A pattern can change only after the last volume that any library holds, withdrew or lost, or that a pending offer's piece has, so that every statement keeps its meaning.
- Raising the agreed number brings nothing back. An issue that's short of it just can't be withdrawn.
- A library takes one of a journal's 200 places for as long as it holds any of it, or has withdrawals or losses on record. An offer keeps no place, so if the partner's record has been erased and the journal is full, RECEIVE gets `ERR limit`.
- HOLD and CORRECT give copies only to a library in TOKENS. So one that has left can only be struck off whole, by correcting it to `none`, and what it held is then on record as lost.
- STATEMENT and EXPAND treat a name with no record as having held, withdrawn and lost nothing.
- The server closes a connection after a failed LOGIN, a line that isn't a command or is too long, a minute without signing in, or an idle hour. Its session is then lost.
