# Notes

## Open questions
- **Does "one recording sheet at a time" lock out other excavators?** Here it doesn't. Each connection fills in one sheet at a time, and sheets are accepted whole, one after another. Resolution mode holds up only the connection that met the contradiction.
- **Does a deposit have one age?** Here it does, and a laboratory range is a firm limit on it. So two samples of one deposit whose ranges don't overlap are a contradiction. A deposit that built up slowly has to be recorded as several, and a sample that may be older or younger than its deposit has to be left out.
- **May two layers have the same age in years?** Here they may, so ranges that only touch don't conflict.
- **Who may withdraw an observation?** The spec has no sign-in, so anyone who can connect may. A withdrawn record stays on file.
- **Should a full cave be able to make room?** Here it can't, since withdrawn records count toward the 50,000. Anyone who can connect can fill it for good in a few seconds. Counting only the records that stand would let the file grow without limit.
- **Should a refused line hold up its sheet?** Here it doesn't, which suits someone who is typing. But in a file, a sheet with `SAMPLE S 1,000 2,000` is accepted without its date, and if a SUBMIT is forgotten and the next SHEET is misspelled, that sheet's lines land on the open one. SUBMIT could instead ask for confirmation after any refusal.
- **Should a file go on after a conflict?** Here its later sheets are refused, but a `DROP +1` among them is taken as the answer to the conflict. A mode for files could stop at the first conflict.
- **Should a drop that turns out to be needless still count?** Here it does. If I drop #1 and then my own line, #1 is withdrawn though nothing contradicts it any more. And REVIEW repeats a conflict that someone else has since removed, so I may give up a good line for it. The server could check again first, and keep what no longer conflicts.
- **Should SHOW list withdrawn records from other sheets?** Here it doesn't. After a separation, the match is listed only under the deposit whose sheet had it, and the other may get "No record mentions" it.
- **Does a sheet with no lines record its deposit?** Here it doesn't, and the reply is "Nothing changed". The deposit needs at least a description.

## Rules that must always hold
1. The accepted sequence never makes a deposit older than itself, by its relationships or by its dates.
2. A sheet is turned back only for a real contradiction, and I'm shown the shortest loop of observations that makes it.
3. Every age limit names the sample and the relationships behind it, and never rules out an age that the records allow.
4. Separating two deposits gives each its own observations back, and leaves no conclusion that depended on the match.
5. A sheet is accepted whole or not at all. Once I'm told that it's accepted, it survives a crash.
6. Nothing that I recorded is ever altered or erased, and it stops counting only when someone withdraws it. Once withdrawn, it never counts again.

## Other rules
- Case doesn't matter in commands, deposits or sample codes, and names are printed in capitals. A trench, a name or a code has up to 32 letters, digits, dots, hyphens or underscores.
- A sheet may mention a deposit that has no sheet yet. It's in the sequence, marked so, for as long as a record mentions it.
- ABOVE and CUTS may cross trenches. Matches may join two deposits of one trench by way of another trench.
- A line that repeats an accepted record adds nothing, so a sheet can be sent twice. If that record is dropped in the same resolution, the line stands in for it until it's dropped too.
- A loop's length is its number of observations, matches included. Loops of relationships are shown first, then a sample code with two different records, and then clashing dates.
- An accepted record that's dropped in resolution mode is withdrawn when the change is accepted, even if a later DROP made that unnecessary.
- SEPARATE withdraws the direct matches on both deposits' sheets. If others still join the two, it enters resolution mode with the shortest chain of them.
- A withdrawn record is listed by SHOW. To restore it, record it again, and it gets a new number.
- SEQUENCE puts unrelated deposits in the order of their dates, where those decide it.
- A limit from another deposit's sample is given even to a dated deposit, if it's tighter. Of samples that tie, the nearest is named.
- SEQUENCE gives the nearest five relationships behind a limit and the sample, and names the deposit under which the rest are listed. SHOW gives them all.
- A refused line leaves the sheet open without it. But after any line that begins with the word SHEET, even one that can't be read, the open sheet takes no more lines, and has to be submitted or canceled.
- An open sheet or a resolution is lost when its connection ends. A connection is closed after an hour's silence, or if it begins with a line that isn't a command. Blank lines get no reply.
- A client has to stay connected until it has its replies. Once one can't be delivered, the rest of what it sent is dropped.
- A line has up to 1,024 bytes, a description 500 bytes, a sheet 200 lines, and the cave 50,000 records, withdrawn ones included. An age is at most 4,600,000,000 years.
