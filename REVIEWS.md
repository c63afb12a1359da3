# Reviews

## 2027-01-09, of 2ac245d

Two bugs, both in very large caves. I found no wrong order, age or conflict, and no accepted record lost by a crash.

### Bugs, worst first

**1. Loading a large file takes minutes, and the time grows with the square of its sheets.**
- Input: in an empty cave, send `BATCH`, then for each n from 0 to 49,999 `SHEET A/n`, `ABOVE A/n+1`, `SUBMIT`, reading the replies as they come. That's 1.7 MB, and just fills the cave.
- Right answer: it loads in seconds, or at least in step with its size. `BATCH` is there to load files, the limits allow this one, and README.md warns of no such cost. 49,800 records load in under 4 s as 249 long sheets.
- What it did: it accepted every sheet, in 570 s. Ordinary sheets, each with a description, `ABOVE`, `CUTS` and a sample, took these times:

  | Sheets | 1,000 | 2,000 | 4,000 | 8,000 | 12,500 |
  |-|-|-|-|-|-|
  | Seconds | 0.9 | 3 | 12 | 53 | 125 |

**2. With the 128 MB that README.md asks for, a full cave of long descriptions can't be read.** This is minor, as it needs a memory limit and an extreme cave.
- Input: for each n from 0 to 49,989, `SHEET A/n` with a description of 500 bytes, and `SUBMIT`. Restart with `STET_MEMORY=128M`, and as the only client send `SHOW A/1`, or `SEQUENCE`, or `REVIEW` of a conflict.
- Right answer: the report. README.md gives 128 MB as enough for "a full cave's reports and its `REVIEW`", and asks for more only to rename.
- What it did: each got `BYE The server is too busy.`, though sheets were still accepted. All three work with 160 MB.

### For the owner to decide

Each of these follows the written rules, but could hurt an excavator.
- **Loading a file again undoes later corrections.** Load `SHEET A/1`, `MATCHES B/1`, `SAMPLE S 1000 2000`, `SUBMIT`. Send `SEPARATE A/1 B/1`, and load the file again, as you might to retry a skipped sheet. The match is filed anew, and B/1 has A/1's dates again, with no `ERR` or `CONFLICT` to look for.
- **A file with no final newline loses its last sheet.** If the client sends the file and closes its sending side, the closing `SUBMIT` gets no reply at all, so there's no `ERR` either. Ignoring half a line is safe, but should the server say so?
- **A `RENAME` onto a name that's in use merges two deposits without warning, and can't be renamed back.** If K/1 and K/2 each have a description, `RENAME K/1 K/2` gets the usual receipt, and `RENAME K/2 K/1` then moves both.
- **An open sheet brings a renamed deposit back.** One excavator opens `SHEET N/22` with a sample, another sends `RENAME N/22 N/2`, and the first submits. Neither is told, and the date doesn't reach N/2 or the layers above it.
- **Without `BATCH`, a misspelled `SHEET` puts lines on the wrong deposit.** `SHEET C/1`, `SHET C/2`, `ABOVE C/3`, `SUBMIT` gets one `ERR`, and files "C/1 lies above C/3". So does `SHEET C/2` with a no-break space in it, which looks right.
- **A full cave can't be put right.** At 50,000 records, a `RENAME` or a corrected line is refused, and `WITHDRAW` makes no room.
- **A data file that's cut short after a crash opens with fewer records.** After `kill -9`, with state.1 cut to half its contents as a bad copy might be, 140 of 300 sheets were left. The log spoke only of 57 stray bytes. After a clean stop, the store refuses such a file.

### What I tried
- 1,427 random dialogues of three excavators, each 150 steps and a restart, against a model of my own. It checked conflicts, loops' lengths, drops, kept records, `SEPARATE`, `RENAME`, the order and the ages. It also checked that the records printed under a deposit give its limits, where they weren't cut short.
- The edges of ages, labels, lines and descriptions. Click letters, control characters, CRLF, a byte-order mark, half a line, an HTTP request, and the server's own output sent back to it.
- 25 kills and stops while six clients submitted and renamed. Each data file emptied, cut, altered and removed, the folder reached by a link and replaced in use, and a second server on it.
- In a nearly full cave: 600 reports and 600 conflicts sent without waiting, resolutions of 3,000 and 4,000 drops, and twelve clients at once. Under 128 MB, one of those twelve was reset during its `SUBMIT`.

## 2027-01-09, a second review, of 24caec3

The code is the same as in the review above, so its two bugs are still open. I looked where it didn't, and found two more minor ones. Both need a nearly full cave of long names and a memory limit. I found no wrong order, age or conflict, and no accepted record lost.

### Bugs, worst first

**3. With 128 MB, one excavator's `SEQUENCE` can cost another their sheet.**
- Input: for each n from 0 to 244, submit `SHEET A/n` with `ABOVE A/n+1` and 199 `CUTS` of new deposits whose trench and name have 32 characters each. That's 49,000 records. Restart with `STET_MEMORY=128M`. One client sends `SEQUENCE` over and over, and reads each reply. Another sends `SHEET Q/n x` and `SUBMIT` for 60 values of n.
- Right answer: each sheet is accepted, or at worst gets the `ERR` that says to send it again. README.md gives 128 MB as enough, and warns of a lost connection only for a rename or a change that takes 10 s.
- What it did: in three runs, 7, 7 and 4 of the 60 ended in a reset, with no `ERR` or `BYE`. In the run that I checked, none of those was saved. The review above saw one reset among twelve clients, but two are enough. It didn't happen with 160 MB, or with short names.

**4. `SHOW` of a very long explanation resets the connection, even with the 160 MB that's enough for bug 2.**
- Input: with every trench and name padded to 32 characters, for each n from 0 to 24,989 submit `SHEET A/n`, `MATCHES B/n`, `MATCHES B/n+1`. Then submit `SHEET B/0`, `SAMPLE P 1000 9000`, `SAMPLE Q 5000 6000 SPOT`. Restart with `STET_MEMORY=128M` or `160M`, and as the only client send `SHOW B/24990`.
- Right answer: the report, since README.md gives 128 MB as enough for "a full cave's reports and its `REVIEW`".
- What it did: it reset the connection with no reply. 192 MB works. With 128 MB, `SHEET B/24990`, `SAMPLE Z 5 6`, `SUBMIT` shows its conflict, but `REVIEW` then waits 30 s and gets `BYE The server is too busy.` So bug 2 isn't only about long descriptions.

### For the owner to decide

- **`SEPARATE` doesn't bring back a record that was dropped to make room for the match.** B/1 has `SAMPLE S2 5000 6000`. Submit `SHEET A/1`, `SAMPLE S1 1000 2000`, `MATCHES B/1`, and `DROP` B/1's sample from the conflict. After `SEPARATE A/1 B/1`, B/1 is "no longer in the sequence", and the receipt doesn't mention its sample. That follows rule 6, but SPEC.md says that separating "restores their own observations". Should the receipt at least point to it?
- **`WITHDRAW` of a match may leave the deposits matched, with no warning.** If C/1 has `MATCHES D/1` and D/1 has `MATCHES C/1`, both are filed. Withdrawing one gets "OK Accepted.", and D/1 keeps C/1's dates. `SEPARATE` withdraws both.
- **An open sheet is lost after five minutes, and not an hour, if half a line has been sent.** Send `SHEET Z/3 x`, and then `ABO` or one space with no newline. By 330 s later the reply is `BYE The connection was silent for too long.` A client that sends each key as it's typed would do this. NOTES.md gives only the hour.
- **Pausing in a long `SEQUENCE`, as in a pager, cuts it short.** In a cave of 40,000 records, a pause of 45 s was fine, and one of 90 s ended in a reset. With 128 MB and 49,000 records, the pause also made another excavator's `SHOW` wait 30 s and get "too busy", which lost their open sheet. These are the server library's ways of holding off callers, but README.md doesn't warn of the pause.
- **A bare carriage return turns lines into a description.** After `BATCH`, `SHEET G/1 Ash`, `ABOVE G/2` and `SAMPLE Q 100 200`, with only a CR between them, are accepted as "G/1 is described as: Ash ABOVE G/2 SAMPLE Q 100 200". There's no `ERR` to look for.
- Two quibbles with NOTES.md. In `SEQUENCE`, a maximum of 4,600,000,000 ties with no maximum, and may come before it. And a connection whose first line is a slip such as `SHEET A1` is closed if its second is `SHET A/1`.

### What I tried
- 60 random caves saved by the builds of 8102baa, 3b3a62c and ce5a892, half stopped and half killed, and then opened, renamed in and restarted by today's. All their records were there. Going back to an older build did the data no harm.
- A data file that can't grow, at five sizes, and then can again. Six handovers by `STET_TAKE_OVER` while three clients submitted, and 15 copies of the folder made while it was written to.
- Real waits of up to 700 s: before the first line, in an open sheet, and after a blank line, an overlong one and a report. I didn't wait out the hour.
- Huge and odd labels and ages, lines that resemble HTTP, telnet's opening bytes, and an overlong `SHEET` sent in pieces.
- Nearly full caves of samples, of one deposit's matches and of a single chain. Renames of 25,000 long names with 48 to 512 MB, resolutions of 1,000 drops (under 4 s to save), 300 clients submitting at once, and 1,500 reports in a row with no growth in memory.
