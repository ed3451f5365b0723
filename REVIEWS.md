# Reviews

## 2027-01-08, at 0102c0d
**No bug found.** Some gaps could hurt a user, and are listed below for the owner.

### Tried, on the built server
- 800,000 random requests of every kind but ABORT, from overlapping sessions, against a separate model that works by volume and number. They took in interleaved bindings, combined issues across volumes, skipped volumes, mended patterns, restarts and libraries that leave. Every reply agreed.
- Ten libraries committing and receiving at once, through 20 kills and 20 shutdowns. No confirmed change was lost, and no withdrawal left too few copies.
- Strangers, repeats, odd and huge numbers, malformed statements, lines that are cut off or over 1 MiB, and bad TOKENS.
- A disk that refuses writes, damaged and missing files, a data folder replaced while in use, and a second server on the same folder, directly and through a link.
- The limits, and a million saved offers. The largest commit held up other writes for 20 s, where README.md says 5 to 15. Memory peaked at 1.8 GB, and a restart took 10 s.

### For the owner to decide
Worst first. Each was seen. Except in 3, the journal is `PATTERN mind v1-5x4` with `KEEP mind 1`. To *clear* is to propose `all`, review and commit.

1. **One piece can count twice, and then the last real copy can go** (NOTES.md's third question). Ash and cedar hold `[v2]`, and birch `v1,v3`. Ash clears, and the offer is declined. Ash keeps the volume, so the consortium sends `CORRECT ash mind [v2]`. Later `REOPEN 1`, `ACCEPT 1` and `RECEIVE 1` all succeed, and ash's statement still has the volume that it shipped. Birch and cedar can now both withdraw v2, which leaves no real copy, though nobody sent anything untrue. Should an offer go ahead while its giver's statement has the piece?
2. **After a pattern is mended, an old statement claims the new issue.** Give v3 a fifth issue by README.md's steps, leaving cedar with `v1-5` and dale with `v1:1-v3:4,v4-5`. Dale sends its old `HOLD dale mind v1-5` again, which is taken and now includes v3:5. Cedar can then withdraw the only real v3:5. An old statement is refused for a withdrawn or lost issue. Should it be for this too?
3. **A data file that's cut short after a crash brings back discarded copies.** Ash and birch held 500 volumes, with one copy agreed, and ash withdrew its own in 500 commits. The server was killed, and state.1 cut halfway through its contents. It started, logged only that it removed 58 bytes, and counted ash as holding `v175-500`, so birch could withdraw the last copies of those. This is the store's own recovery, and no kill alone caused it. After a clean stop, a file that has lost commits is refused. Is that log line warning enough?
4. **Mending a pattern tells givers to discard wanted pieces.** Step 1 declines pending offers, and step 7 has the consortium reopen them. But `declined` means "discard it", and a giver can't tell these from any other. Should the steps warn the givers first? Step 6 also turns withdrawals into losses, so ash, which had chosen to withdraw v2, was then offered cedar's.
5. **A mistaken DECLINE can't always be undone** (NOTES.md's first two questions). Ash, cedar and dale hold `[v2]`, and birch `v1,v3`. Ash clears, the offer is declined, and cedar clears. `REOPEN 1` gets `ERR stale`, which the ticket doesn't list. Once birch has received cedar's volume, `REOPEN 1` and `ACCEPT 1` succeed, so ash is told to ship one that birch already has.
6. **ACCEPT can still say to ship a piece that RECEIVE refuses,** as the ticket allows. Ash holds `[v2:1-3]`, cedar `[v2:3-4]`, dale `v2` and birch `v1,v3`. One session clears ash and cedar, and offers birch both, for `v2:1-3` and `v2:4`, so they don't look like alternatives. Both are accepted, and the second RECEIVE gets `ERR drops`.
7. **One library's slip can block a journal's next volume.** Ash means v6, but sends `PATTERN mind v1-5x4,v60x4` and `HOLD ash mind v60`. Adding v6 then gets `ERR held`, even for the consortium, which has to mend the pattern.
8. **An offer that was declined before REOPEN existed can come back with other issues.** `[v2-3]` was declined under the build of 1024388, and the pattern then mended to `v1x4,v2x5,v3x3,v4-5x4`. It's reopened and received with v2:5, and without v3:4.
