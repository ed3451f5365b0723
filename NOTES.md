# Notes

## Open questions
- **Do two copies in one library count as two?** Here a library holds an issue once, and a statement that names it twice is refused. A slip of the pen then can't pass for a spare copy.
- **Who agrees the number of copies?** Here the consortium sets it for each journal, and nothing of a journal can be withdrawn until it has.
- **Does a piece that would fill a partner's gap go at commit?** Here it does, so it's only offered if it can be spared. It counts as the partner's copy once the partner loads it.
- **What if only some of a session fails the recheck?** Here the whole commit is refused, so what's withdrawn is always just what was reviewed.

## Rules that must always hold
1. No withdrawal takes an issue below the agreed number of copies, even when sessions commit together.
2. A bound volume, or a combined issue, stays or goes whole.
3. Expanding a rewritten statement gives exactly the issues that the library still holds.
4. A commit withdraws just what its review said could go, or else nothing. Once it's confirmed, a crash doesn't undo it.
5. Loading a statement is no way round a withdrawal: it can't drop an issue, or bring back one that was withdrawn. Only the consortium can correct the record.
6. No library can change another's holdings.
