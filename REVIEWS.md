# Reviews

## 2027-01-09, of 2ac245d

Two bugs, both in very large caves. I found no wrong order, age or conflict, and no accepted record lost by a crash.

### Bugs, worst first

**1. Loading a large file takes minutes, and the time grows with the square of its sheets.**
- Input: in an empty cave, send `BATCH`, then for each n from 0 to 49,999 `SHEET A/n`, `ABOVE A/n+1`, `SUBMIT`, reading the replies as they come. That's 1.7 MB, and just fills the cave.
- Right answer: it loads in seconds, or at least in step with its size. `BATCH` is there to load files, the limits allow this one, and README.md warns of no such cost. 49,800 records load in under 4 s as 249 long sheets.
- What it did: it accepted every sheet, in 570 s. Ordinary sheets, each with a description, `ABOVE`, `CUTS` and a sample, took these times:

  | Sheets | 1,000 | 2,000 | 4,000 | 8,000 | 12,500 |
  |-|-|-|-|-|-|
  | Seconds | 0.9 | 3 | 12 | 53 | 125 |

**2. With the 128 MB that README.md asks for, a full cave of long descriptions can't be read.** This is minor, as it needs a memory limit and an extreme cave.
- Input: for each n from 0 to 49,989, `SHEET A/n` with a description of 500 bytes, and `SUBMIT`. Restart with `STET_MEMORY=128M`, and as the only client send `SHOW A/1`, or `SEQUENCE`, or `REVIEW` of a conflict.
- Right answer: the report. README.md gives 128 MB as enough for "a full cave's reports and its `REVIEW`", and asks for more only to rename.
- What it did: each got `BYE The server is too busy.`, though sheets were still accepted. All three work with 160 MB.

### For the owner to decide

Each of these follows the written rules, but could hurt an excavator.
- **Loading a file again undoes later corrections.** Load `SHEET A/1`, `MATCHES B/1`, `SAMPLE S 1000 2000`, `SUBMIT`. Send `SEPARATE A/1 B/1`, and load the file again, as you might to retry a skipped sheet. The match is filed anew, and B/1 has A/1's dates again, with no `ERR` or `CONFLICT` to look for.
- **A file with no final newline loses its last sheet.** If the client sends the file and closes its sending side, the closing `SUBMIT` gets no reply at all, so there's no `ERR` either. Ignoring half a line is safe, but should the server say so?
- **A `RENAME` onto a name that's in use merges two deposits without warning, and can't be renamed back.** If K/1 and K/2 each have a description, `RENAME K/1 K/2` gets the usual receipt, and `RENAME K/2 K/1` then moves both.
- **An open sheet brings a renamed deposit back.** One excavator opens `SHEET N/22` with a sample, another sends `RENAME N/22 N/2`, and the first submits. Neither is told, and the date doesn't reach N/2 or the layers above it.
- **Without `BATCH`, a misspelled `SHEET` puts lines on the wrong deposit.** `SHEET C/1`, `SHET C/2`, `ABOVE C/3`, `SUBMIT` gets one `ERR`, and files "C/1 lies above C/3". So does `SHEET C/2` with a no-break space in it, which looks right.
- **A full cave can't be put right.** At 50,000 records, a `RENAME` or a corrected line is refused, and `WITHDRAW` makes no room.
- **A data file that's cut short after a crash opens with fewer records.** After `kill -9`, with state.1 cut to half its contents as a bad copy might be, 140 of 300 sheets were left. The log spoke only of 57 stray bytes. After a clean stop, the store refuses such a file.

### What I tried
- 1,427 random dialogues of three excavators, each 150 steps and a restart, against a model of my own. It checked conflicts, loops' lengths, drops, kept records, `SEPARATE`, `RENAME`, the order and the ages. It also checked that the records printed under a deposit give its limits, where they weren't cut short.
- The edges of ages, labels, lines and descriptions. Click letters, control characters, CRLF, a byte-order mark, half a line, an HTTP request, and the server's own output sent back to it.
- 25 kills and stops while six clients submitted and renamed. Each data file emptied, cut, altered and removed, the folder reached by a link and replaced in use, and a second server on it.
- In a nearly full cave: 600 reports and 600 conflicts sent without waiting, resolutions of 3,000 and 4,000 drops, and twelve clients at once. Under 128 MB, one of those twelve was reset during its `SUBMIT`.
