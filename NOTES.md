# Notes

## Open questions
None.

## Rules that must always hold
1. The accepted sequence never makes a deposit older than itself, by its relationships or by its dates.
2. A sheet is turned back only for a real contradiction, and I'm shown the shortest loop of observations that makes it. Dates are turned back just when no starts and ends fit them.
3. Every age limit names the sample and the relationships behind it. Every explanation leads to the sample that it names, even by way of "then as explained for".
4. A sample limits only what its kind allows. No limit rules out a start or an end that the records permit, and no sample gives a tighter one.
5. Separating two deposits leaves each with its own standing observations, and no conclusion that depended on the match. It tells me of each withdrawn observation of theirs that no longer counts, apart from their own match, and restores none by itself.
6. However fast a file loads, a sheet is accepted whole or not at all. Once I'm told that it's accepted, it survives a crash.
7. Nothing that I recorded is ever altered or erased, and it stops counting only when someone withdraws it. Once withdrawn, it never counts again.
8. A conflict costs an accepted record only if someone dropped it, and putting it back would make a contradiction or rejoin the separated deposits.
9. After BATCH, a sheet with a refused line or a conflict saves nothing, and doesn't affect the sheets after its SUBMIT. If I read the replies to the end, no sheet or line is lost without a reply that says so.
10. After a rename is accepted, no standing record names the old deposit, and those that never named it are untouched. If the new name was unused, no age limit changes, of that deposit or any other.

## Other rules
These are the ones that neither SPEC.md nor README.md gives.

### Sheets
- Case doesn't matter in commands, kinds, MORE, deposits or sample codes, and names are printed in capitals. A trench, a name or a code has up to 32 letters, digits, dots, hyphens or underscores.
- A line has up to 1,024 bytes, a description 500 bytes, and a sheet 200 lines. An age is at most 4,600,000,000 years.
- A connection fills in one sheet at a time. After any line that begins with the word SHEET, even one that can't be read, the open sheet takes no more lines, and has to be submitted or canceled.
- A sheet with no lines records nothing, not even its deposit.
- A sheet may mention a deposit that has no sheet yet. It's in the sequence, marked so, for as long as a record mentions it.
- ABOVE and CUTS may cross trenches. Matches may join two deposits of one trench by way of another trench.
- PLAIN isn't a kind that can be typed. A line with a bad kind and another slip is refused for the other.
- A sample that gives no limit is still recorded. Limits that only touch agree.
- A line that repeats a standing record adds nothing, so a sheet can be sent twice. If that record is dropped in the same resolution, the line stands in for it until it's dropped too.
- A receipt lists what was filed, withdrawn, kept and already recorded, in that order, and a kept record that a line repeats is listed as both of the last two. Keeping isn't a change.
- A separation's receipt ends with the records that it doesn't restore, lowest number first. Whether a standing record repeats one is judged after the separation.

### Conflicts and corrections
- Excavators don't lock each other out, and any of them may withdraw any record. Resolution mode holds up only the connection that met the conflict, and ends with it.
- A loop's length is its number of observations, matches included.
- Dropped records are tried again lowest number first, each against the change, the other standing records and those kept so far. One that's kept has its old number. Dropped lines aren't tried again.
- Once REVIEW has said that a conflict is gone, new lines are refused. It lists only my lines, though my earlier drops still count at SUBMIT.
- If other matches still join the deposits of a SEPARATE, it enters resolution mode with the shortest chain of them. That conflict is gone too if the deposits are no longer matched, and SUBMIT then says so.
- RENAME files its records in the order of their old numbers, and there may be more than a sheet holds. One that would repeat a standing record needs no room.
- RENAME gets the first of these that applies: what SEPARATE would be refused for in its wording or with a change open, an old name that no standing record has, a direct match that would be left within one trench, a full cave, and a conflict. In that conflict, a record that names the old deposit is shown under its present number as it would read, and marked "(once renamed)".
- After BATCH, even an ERR for SHOW or another BATCH spoils the open sheet. Its later lines are still answered, and no DROP mends it. SUBMIT ends a sheet even if the cave is full or the save fails. A garbled one, such as `SUBMIT now`, doesn't, so the next sheet is skipped with it.

### Reports
- SHOW lists a deposit's own withdrawn records, and then those on other sheets that name it, each by number. A deposit that has only withdrawn records is "no longer in the sequence". A record that's recorded again gets a new number.
- In SEQUENCE, a start with no minimum counts as 0. Ties go to the greater maximum for the start, then the greater minimum for the end, and then the greater maximum for the end. No maximum counts as 4,600,000,000, and ties with a maximum of that.
- A heading gives the start and the end apart unless their limits are the same in years. A minimum of 0 is a limit, and isn't the same as none.
- The end's minimum is explained first, and then the start's maximum. The start's minimum and the end's maximum follow, each only if it's tighter than the other age's, or ties from a nearer sample. Any limit is tighter than none.
- A limit from another deposit's sample is given even to a dated deposit, if it's tighter. Of samples that tie, the nearest is named.
- SEQUENCE gives the nearest five relationships behind a limit and the sample, and names the deposit under which the rest are listed. SHOW gives them all.

### Connections
- A line is refused first for having no newline, then for its length, which counts a byte order mark, then for not being UTF-8, and then for a carriage return between two words. Blank lines get no reply, and a blank last line with no newline gets none however long it is.
- Until a connection has given a well-formed command, it's closed by a line that's too long, isn't UTF-8, has a carriage return inside it, or begins with a word that isn't a command.
- A client has to stay connected until it has its replies. Once one can't be delivered, the rest of what it sent is dropped. If memory is short, a client may pause for only a few seconds in reading a long reply.
