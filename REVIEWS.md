# Reviews

## 2027-01-08, at 0102c0d
**No bug found.** Some gaps could hurt a user, and are listed below for the owner.

### Tried, on the built server
- 800,000 random requests of every kind but ABORT, from overlapping sessions, against a separate model that works by volume and number. They took in interleaved bindings, combined issues across volumes, skipped volumes, mended patterns, restarts and libraries that leave. Every reply agreed.
- Ten libraries committing and receiving at once, through 20 kills and 20 shutdowns. No confirmed change was lost, and no withdrawal left too few copies.
- Strangers, repeats, odd and huge numbers, malformed statements, lines that are cut off or over 1 MiB, and bad TOKENS.
- A disk that refuses writes, damaged and missing files, a data folder replaced while in use, and a second server on the same folder, directly and through a link.
- The limits, and a million saved offers. The largest commit held up other writes for 20 s, where README.md says 5 to 15. Memory peaked at 1.8 GB, and a restart took 10 s.

### For the owner to decide
Worst first. Each was seen. Except in 3, the journal is `PATTERN mind v1-5x4` with `KEEP mind 1`. To *clear* is to propose `all`, review and commit.

1. **One piece can count twice, and then the last real copy can go** (NOTES.md's third question). Ash and cedar hold `[v2]`, and birch `v1,v3`. Ash clears, and the offer is declined. Ash keeps the volume, so the consortium sends `CORRECT ash mind [v2]`. Later `REOPEN 1`, `ACCEPT 1` and `RECEIVE 1` all succeed, and ash's statement still has the volume that it shipped. Birch and cedar can now both withdraw v2, which leaves no real copy, though nobody sent anything untrue. Should an offer go ahead while its giver's statement has the piece?
2. **After a pattern is mended, an old statement claims the new issue.** Give v3 a fifth issue by README.md's steps, leaving cedar with `v1-5` and dale with `v1:1-v3:4,v4-5`. Dale sends its old `HOLD dale mind v1-5` again, which is taken and now includes v3:5. Cedar can then withdraw the only real v3:5. An old statement is refused for a withdrawn or lost issue. Should it be for this too?
3. **A data file that's cut short after a crash brings back discarded copies.** Ash and birch held 500 volumes, with one copy agreed, and ash withdrew its own in 500 commits. The server was killed, and state.1 cut halfway through its contents. It started, logged only that it removed 58 bytes, and counted ash as holding `v175-500`, so birch could withdraw the last copies of those. This is the store's own recovery, and no kill alone caused it. After a clean stop, a file that has lost commits is refused. Is that log line warning enough?
4. **Mending a pattern tells givers to discard wanted pieces.** Step 1 declines pending offers, and step 7 has the consortium reopen them. But `declined` means "discard it", and a giver can't tell these from any other. Should the steps warn the givers first? Step 6 also turns withdrawals into losses, so ash, which had chosen to withdraw v2, was then offered cedar's.
5. **A mistaken DECLINE can't always be undone** (NOTES.md's first two questions). Ash, cedar and dale hold `[v2]`, and birch `v1,v3`. Ash clears, the offer is declined, and cedar clears. `REOPEN 1` gets `ERR stale`, which the ticket doesn't list. Once birch has received cedar's volume, `REOPEN 1` and `ACCEPT 1` succeed, so ash is told to ship one that birch already has.
6. **ACCEPT can still say to ship a piece that RECEIVE refuses,** as the ticket allows. Ash holds `[v2:1-3]`, cedar `[v2:3-4]`, dale `v2` and birch `v1,v3`. One session clears ash and cedar, and offers birch both, for `v2:1-3` and `v2:4`, so they don't look like alternatives. Both are accepted, and the second RECEIVE gets `ERR drops`.
7. **One library's slip can block a journal's next volume.** Ash means v6, but sends `PATTERN mind v1-5x4,v60x4` and `HOLD ash mind v60`. Adding v6 then gets `ERR held`, even for the consortium, which has to mend the pattern.
8. **An offer that was declined before REOPEN existed can come back with other issues.** `[v2-3]` was declined under the build of 1024388, and the pattern then mended to `v1x4,v2x5,v3x3,v4-5x4`. It's reopened and received with v2:5, and without v3:4.

## 2027-01-08, at 4a18f80
**No bug found,** looking where the review above didn't. There are more gaps for the owner, and the last is a harmless reply that differs from NOTES.md.

### Tried, on the built server
- A wide consortium: 200 libraries loading 5,000 journals each at once, and then 15 sessions of 1,000 proposals together. Also the largest session on patterns of 9,999 volumes, with gaps at 199 partners.
- 400,000 random answers from 16 clients, among a million offers between libraries with names such as `a`, `ao`, `none` and `lost`. Every page of OFFERS was right, before and after four kills while the store rewrote its log. Those offers didn't slow another journal.
- A disk sync that's slow, fails once or keeps failing, under two rival commits. Only one copy went, and no reader saw a withdrawal before it was saved.
- Full memory, which gives `ERR unsaved`. With 256 MB, the largest commit loses its connection and saves nothing. With 1 GB, 14 in a row succeeded.
- Data from the first build (e559d42), opened directly and by way of three later builds. Going back to any of those four is refused, and harms nothing.
- A whole session sent in one batch, and then a half close, a reset, a blank line or a line that's too long. A batch of 3,000 large proposals held up no other writer.
- Two tokens for one library, 3,000 strangers stalled in LOGIN, and a commit 20 minutes after its review.

### For the owner to decide
Worst first, and numbered on from the list above. Each was seen, with `PATTERN mind v1-5x4` and `KEEP mind 1`.

9. **A correction can undo a commit that the consortium hasn't seen, and then the last copy goes.** Ash and birch hold `[v1]-[v5]`, and ash reports v5 lost. The consortium reads ash's STATEMENT. Ash then withdraws v1, and the consortium sends `CORRECT ash mind [v1]-[v4]`. That puts v1 back as a copy and erases its withdrawal, with no warning in the reply or the log. Birch then withdraws the only real v1. README.md allows this, but here it takes only two people working at once. Should a CORRECT have to ask for it, before it brings back a withdrawn issue?
10. **DECLINE says to discard a piece that has become the last copy.** Ash and cedar hold `[v2]`, and birch `v1,v3`. Ash clears. Cedar loses its volume, and the consortium sends `CORRECT cedar mind none`. No statement now has v2, but the offer's line is as it was, and birch's `DECLINE 1` gives `OK`. Should it be refused, or warn, while the piece has an issue that's short of copies?
11. **Mending a pattern erases records that nobody can read first.** Step 6 needs what each library withdrew or lost, but no request lists that. Ash holds `v1-5`, and dale clears its `[v1],[v3]`. To mend v3, the consortium sends `FORGET dale mind`, whose reply and log line name no issue. Unless step 6 is done from someone's own notes, dale's old `HOLD dale mind [v1],[v3]` is taken, and ash withdraws the only real v1. The `go` list can't be read after COMMIT either, which is when staff discard from it. Should there be a request for those records?
12. **A slash for a colon claims whole volumes.** Birch holds `[v2]`. Ash has just volume 1, number 3, and writes `HOLD ash mind v1/3`, a form that README.md doesn't list. The reply is `OK v1:1/v3:4`, one combined issue of twelve. Ash's `HOLD ash mind v1:3` then gets `ERR drops`, and birch withdraws the only real v2. Should a combined issue have to give issue numbers?
13. **A library that's renamed in TOKENS loses its protection against old statements.** Ash and birch hold `[v1]`, and ash clears. After a restart with `ash-college` in place of `ash`, it has to load its holdings again. Its old `[v1]` is taken, and birch withdraws the only real one. Should README.md give steps for a change of name?
14. **An older copy of the data folder reuses offer numbers,** and brings back discarded copies as in 3. Ash and cedar hold `[v2],[v4]`, and birch `v1,v3,v5`. The folder is copied, and then birch accepts offer 1, of ash's `[v2]`. Started on the copy, the server makes cedar's `[v4]` offer 1, while birch still expects v2 under that number. README.md says nothing of backups, or of what to recheck after restoring one. Should it?
15. **REVIEW isn't always refused once a proposal's volumes have changed,** though NOTES.md says that it is. Ash holds `[v2]` and proposes `all`. The consortium sends `CORRECT ash mind none`, `FORGET ash mind lost` and `PATTERN mind v1-5x3`. Ash's REVIEW gives `OK go 0 stay 0 fill 0`, and not `ERR stale`. Ash holds nothing, so that's true, and its commit withdraws nothing even if ash has a statement again by then. Should NOTES.md give this exception?
