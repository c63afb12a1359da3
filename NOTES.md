# Notes

## Open questions
None.

## Rules that must always hold
1. The accepted sequence never makes a deposit older than itself, by its relationships or by its dates.
2. A sheet is turned back only for a real contradiction, and I'm shown the shortest loop of observations that makes it. Dates are turned back just when no starts and ends fit them.
3. Every age limit names the sample and the relationships behind it. Every explanation leads to the sample that it names, even by way of "then as explained for".
4. Separating two deposits leaves each with its own standing observations, and no conclusion that depended on the match. It tells me of each withdrawn observation of theirs that no longer counts, apart from their own match, and restores none by itself.
5. However fast a file loads, a sheet is accepted whole or not at all. Once I'm told that it's accepted, it survives a crash.
6. Nothing that I recorded is ever altered or erased, and it stops counting only when someone withdraws it. Once withdrawn, it never counts again.
7. A conflict costs an accepted record only if someone dropped it, and putting it back would make a contradiction or rejoin the separated deposits.
8. After BATCH, a sheet with a refused line or a conflict saves nothing, and doesn't affect the sheets after its SUBMIT.
9. A sample limits only what its kind allows. No limit rules out a start or an end that the records permit, and no sample gives a tighter one.
10. After a rename is accepted, no standing record names the old deposit, and those that never named it are untouched.
11. Renaming a deposit to an unused name changes no age limit, of that deposit or any other.
12. After BATCH, if I read the replies to the end, no sheet or line is lost without a reply that says so.

## Other rules
- Excavators don't lock each other out. Each connection fills in one sheet at a time, and resolution mode holds up only the connection that met the contradiction.
- A deposit has two ages, and its start is at least as old as its end. Its start is no older than the end of one that it lies above or cuts. Matched deposits share both ages. Limits that only touch agree.
- A plain sample puts both ages within its range. With SPOT, the start is at least `youngest` and the end at most `oldest`. With REWORKED, the end is at most `oldest`, and with INTRUSIVE it's at least `youngest`. MORE gives no maximum, and a sample that gives no limit is still recorded.
- PLAIN isn't a kind that can be typed. A line with a bad kind and another slip is refused for the other.
- A code with another kind is a sample recorded in two different ways.
- Anyone who can connect may withdraw a record. A match that's on both deposits' sheets is two records, and WITHDRAW takes just one.
- A sheet with no lines records nothing, not even its deposit.
- Case doesn't matter in commands, kinds, MORE, deposits or sample codes, and names are printed in capitals. A trench, a name or a code has up to 32 letters, digits, dots, hyphens or underscores.
- A sheet may mention a deposit that has no sheet yet. It's in the sequence, marked so, for as long as a record mentions it.
- ABOVE and CUTS may cross trenches. Matches may join two deposits of one trench by way of another trench.
- A line that repeats an accepted record adds nothing, so a sheet can be sent twice. If that record is dropped in the same resolution, the line stands in for it until it's dropped too.
- A loop's length is its number of observations, matches included. Loops of relationships are shown first, then a sample code with two different records, and then clashing dates.
- When a change is accepted, the dropped records that still stand are tried again, lowest number first. Each is kept, under its old number, unless it contradicts the change, the other standing records and those kept so far, or rejoins the separated deposits. My own dropped lines stay dropped.
- A receipt lists what was filed, withdrawn, kept and already recorded, in that order. A kept record that a line repeats is listed as both of the last two. Keeping isn't a change.
- When a conflict is gone, REVIEW lists only my lines, though my earlier drops still count at SUBMIT.
- Once REVIEW has said that a conflict is gone, DROP and new lines are refused. SUBMIT or REVIEW may still show a new conflict, which DROP then answers. A separation's conflict is gone too if the deposits are no longer matched, and SUBMIT then says so.
- SEPARATE withdraws the direct matches on both deposits' sheets. If others still join the two, it enters resolution mode with the shortest chain of them.
- A separation's receipt ends with the records that were withdrawn before it and name either deposit, lowest number first. It leaves out direct matches of the two, and any record that's repeated by one which stands after the separation.
- RENAME withdraws each standing record that names the old deposit, on any sheet, and files it again with the new name, in the order of the old numbers. There may be more than a sheet holds. One that would repeat a standing record isn't filed, and needs no room. A description's words, withdrawn records and other people's open sheets stay as they are.
- RENAME is refused for the first of these: what SEPARATE would be refused for in its wording or with a change open, an old name that no standing record has, a direct match that would be left within one trench, and a full cave. A deposit may otherwise move to another trench.
- If none of those refusals applies, a rename that would make a contradiction shows its shortest conflict and saves nothing, with no resolution mode.
- In a rename's conflict, a record that names the old deposit is shown under its present number as it would read, and marked "(once renamed)".
- SHOW lists a deposit's own withdrawn records, and then those on other sheets that name it, each by number. A deposit that has only withdrawn records is "no longer in the sequence". To restore a record, record it again, and it gets a new number.
- SEQUENCE puts first the deposit whose start has the greater minimum, counting none as 0. Ties go to the greater maximum for the start, then the greater minimum for the end, and then the greater maximum for the end. No maximum counts as 4,600,000,000, and ties with a maximum of that.
- A heading gives the start and the end apart unless their limits are the same in years. A minimum of 0 is a limit, and isn't the same as none.
- The end's minimum is explained first, and then the start's maximum. The start's minimum and the end's maximum follow, each only if it's tighter than the other age's, or ties from a nearer sample. Any limit is tighter than none.
- A limit from another deposit's sample is given even to a dated deposit, if it's tighter. Of samples that tie, the nearest is named.
- SEQUENCE gives the nearest five relationships behind a limit and the sample, and names the deposit under which the rest are listed. SHOW gives them all.
- Without BATCH, a refused line leaves the sheet open without it. With or without, after any line that begins with the word SHEET, even one that can't be read, the open sheet takes no more lines, and has to be submitted or canceled.
- After BATCH, any ERR spoils the open sheet, even one for SHOW or another BATCH. Its later lines are answered as usual, and no DROP mends it. SUBMIT ends a sheet even if the cave is full or the save fails. A garbled one, such as `SUBMIT now`, doesn't, so the next sheet is skipped with it.
- An open sheet or a resolution is lost when its connection ends. A connection is closed after an hour's silence, or five minutes after a line was begun and not finished. Until it has given a well-formed command, it's also closed by a line that's too long, isn't UTF-8, has a carriage return inside it, or begins with a word that isn't a command. Blank lines get no reply.
- A line is refused first for having no newline, then for its length, which counts a byte order mark, then for not being UTF-8, and then for a carriage return between two words. A blank last line with no newline gets no reply, however long it is.
- A client has to stay connected until it has its replies. Once one can't be delivered, the rest of what it sent is dropped. That includes a client that reads nothing of a long reply for a minute, or for a few seconds if memory is short.
- A line has up to 1,024 bytes, a description 500 bytes, a sheet 200 lines, and the cave 50,000 records, withdrawn ones included, so a full cave can't make room. An age is at most 4,600,000,000 years.
