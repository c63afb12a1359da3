# Cave layer recording

This server works out the order in which a cave's deposits formed, and how old each can be. Excavators send it their recording sheets, which say what a deposit lies above, cuts through or matches in another trench, and what the laboratory made of its samples. It prints the sequence, with the reasons for every age limit that it infers. If a sheet would make a deposit older than itself, it shows the shortest loop of observations behind that, and asks which one to drop.

## From sheets to a sequence

Build the server and start it. It keeps its records in the folder `data`, and this example begins with none. There's no sign-in, so listen only where you trust everyone who can connect.

    stet build
    tmp/main --listen 127.0.0.1:7000 --data data

The file examples/cave.txt has four sheets from two trenches. `A/1` is deposit 1 of trench A, and a sample has a code and a range of years before the present.

    SHEET A/1 Ash and shell
    ABOVE A/2
    SAMPLE OxA-101 11800 12400
    SUBMIT

    SHEET A/2 Brown sand
    ABOVE A/3
    SUBMIT

    SHEET B/1 Sand with engraved ochre
    MATCHES A/2
    ABOVE B/2
    SUBMIT

    SHEET B/2 Flowstone
    SAMPLE UTh-7 74000 79000
    SUBMIT

In a second terminal, run this in bash. It loads the file, and asks for the sequence.

    exec 3<> /dev/tcp/127.0.0.1/7000
    { echo BATCH; cat examples/cave.txt; echo; echo SEQUENCE; echo QUIT; } >&3 & cat <&3

The server acknowledges each sheet, and gives each observation a number. Then it prints the deposits, oldest first:

      1. B/2: 74,000-79,000 years old
          #9 B/2 is described as: Flowstone
          #10 B/2 is dated to 74,000-79,000 years by sample UTH-7
      2. A/3 (no sheet yet): at least 11,800 years old
          At least 11,800 years old, because:
              #5 A/2 lies above A/3
              #2 A/1 lies above A/2
              #3 A/1 is dated to 11,800-12,400 years by sample OXA-101
      3. A/2: 11,800-79,000 years old
          #4 A/2 is described as: Brown sand
          #5 A/2 lies above A/3
          At least 11,800 years old, because:
              #2 A/1 lies above A/2
              #3 A/1 is dated to 11,800-12,400 years by sample OXA-101
          At most 79,000 years old, because:
              #7 B/1 matches A/2
              #8 B/1 lies above B/2
              #10 B/2 is dated to 74,000-79,000 years by sample UTH-7
      3. B/1: 11,800-79,000 years old
          #6 B/1 is described as: Sand with engraved ochre
          #7 B/1 matches A/2
          #8 B/1 lies above B/2
          At least 11,800 years old, because:
              #7 B/1 matches A/2
              #2 A/1 lies above A/2
              #3 A/1 is dated to 11,800-12,400 years by sample OXA-101
          At most 79,000 years old, because:
              #8 B/1 lies above B/2
              #10 B/2 is dated to 74,000-79,000 years by sample UTH-7
      4. A/1: 11,800-12,400 years old
          #1 A/1 is described as: Ash and shell
          #2 A/1 lies above A/2
          #3 A/1 is dated to 11,800-12,400 years by sample OXA-101
    OK 4 deposits, oldest first. Where no record decides, either order is possible.
    BYE Goodbye.

Nobody dated B/1, the sand with the ochre. But it matches A/2, which is under the dated ash, and it lies on the dated flowstone. So it's between 11,800 and 79,000 years old.

## Meeting a conflict

You can also type to the server, with any line client, such as `nc 127.0.0.1 7000`. You type what follows `>`. This sheet says that the flowstone cuts the ash, which can't be true along with the three accepted records that are shown.

    > SHEET B/2
    OK The sheet for B/2 is open.
    > CUTS A/1
    OK +1 B/2 cuts A/1
    > SUBMIT
      +1 B/2 cuts A/1
      #2 A/1 lies above A/2
      #7 B/1 matches A/2
      #8 B/1 lies above B/2
    CONFLICT B/2 would be older than itself. DROP one of these, or CANCEL.
    > DROP +1
    OK Nothing changed.

That dropped the new line. If an accepted record had been the wrong one, you could have dropped that instead, as in `DROP #7`.

`SHOW` prints what's known of one deposit. `SEPARATE` undoes a match, along with every conclusion that depended on it.

    > SHOW A/3
      On another sheet: #5 A/2 lies above A/3
      At least 11,800 years old, because:
          #5 A/2 lies above A/3
          #2 A/1 lies above A/2
          #3 A/1 is dated to 11,800-12,400 years by sample OXA-101
    OK A/3 (no sheet yet): at least 11,800 years old
    > SEPARATE A/2 B/1
      Withdrawn: #7 B/1 matches A/2
    OK Accepted.

## Which kind of sample?

A deposit has two ages: when its forming started, and when it ended. It started no earlier than the end of any that it lies above or cuts, and matched deposits share both ages. Choose a sample's kind by how the dated material came to be there.

| Kind | Choose it if the sample | For example | What follows |
|-|-|-|-|
| none (plain) | dates the whole deposit | charcoal from a single fire | The start and the end are both within the range. |
| `SPOT` | was laid down while the deposit built up | one shell from a thick midden | The start is at least `youngest`, and the end at most `oldest`. |
| `REWORKED` | is older material, carried in | bone that washed in | The end is at most `oldest`. |
| `INTRUSIVE` | got in afterward | a root | The end is at least `youngest`. |

If a result is beyond the method's reach, write `MORE` for `oldest`, with any kind or none, as in `SAMPLE P5 48000 MORE`. It gives no maximum.

This layer took millennia to build up, and holds an older bone. As plain samples, any two of these would clash.

    > SHEET J/2
    OK The sheet for J/2 is open.
    > SAMPLE P1 12000 12400 SPOT
    OK +1 J/2 holds spot sample P1, dated to 12,000-12,400 years
    > SAMPLE P2 18000 18600 SPOT
    OK +2 J/2 holds spot sample P2, dated to 18,000-18,600 years
    > SAMPLE P3 30000 31000 REWORKED
    OK +3 J/2 holds reworked sample P3, dated to 30,000-31,000 years
    > SUBMIT
      #11 J/2 holds spot sample P1, dated to 12,000-12,400 years
      #12 J/2 holds spot sample P2, dated to 18,000-18,600 years
      #13 J/2 holds reworked sample P3, dated to 30,000-31,000 years
    OK Accepted.
    > SHOW J/2
      #11 J/2 holds spot sample P1, dated to 12,000-12,400 years
      #12 J/2 holds spot sample P2, dated to 18,000-18,600 years
      #13 J/2 holds reworked sample P3, dated to 30,000-31,000 years
    OK J/2: start at least 18,000 years old, end at most 12,400 years old

To change a sample's kind, record it again under the same code, and `DROP` the old record from the conflict that follows. Samples that were saved before there were kinds are plain.

## Putting a name right

`RENAME old new` withdraws each standing record that names `old`, on any sheet, and records it again with `new`, under a new number. A description's words stay as they are, and so do withdrawn records and other people's open sheets.

    > RENAME A/3 A/30
      #14 A/2 lies above A/30
      Withdrawn: #5 A/2 lies above A/3
    OK Accepted.

If `new` is already in the sequence, it gets the records of both, and none is filed twice. Should they contradict each other, you're shown the shortest conflict and nothing is saved. There's no resolution mode, so `WITHDRAW` the record that's wrong, and `RENAME` again.

    > RENAME A/30 A/1
      #2 A/1 lies above A/2
      #14 A/2 lies above A/1 (once renamed)
    CONFLICT A/1 would be older than itself. Nothing was saved.

A deposit may move to another trench, unless that would leave a match within one trench.

## Loading your own files

Load a file as the example does, with `BATCH` first, so that each sheet is saved whole or skipped. Look through the replies for `ERR` and `CONFLICT`, since the server skips such a sheet and carries on. A file without `BATCH` is treated as typing, where a refused line still leaves the sheet open without it.

Read the replies while you send, as the example does, or a large file will stall. Its bare `echo` ends the file's last line, in case nothing does.

## What can cost you work

- Loading a file again records anew whatever was withdrawn from it since, so it undoes a `WITHDRAW`, a `SEPARATE` or a `RENAME`. Send just the sheets that were skipped.
- `SEPARATE` doesn't bring back a record that you dropped to make room for the match. It lists it, and you can record it again.
- If a match is on both deposits' sheets, withdrawing one leaves them matched. `SEPARATE` withdraws both.
- A `RENAME` onto a name that's in use merges the two deposits, and renaming back doesn't part them. A sheet that was open meanwhile still files the old name.
- Without `BATCH`, the lines after a misspelled `SHEET` go on the sheet that was already open.
- A cave holds 50,000 records, withdrawn ones included. Once it's full, nothing can be renamed or recorded again.
- An open sheet is lost with its connection. That ends after an hour's silence, five minutes after you begin a line and don't finish it, or if you stop reading a long reply for a minute, as in a pager.
- A copy of the data that was taken after a crash, and cut short, may open with fewer records and no clear warning. Check that a copy is whole.

## The protocol

A command is one line, which ends in a newline, with or without a carriage return. A line with a carriage return between two words is refused, and a byte order mark at the start of a line is ignored. If you close your sending side partway through a line, it gets an `ERR`, and isn't acted on.

A reply is any number of indented lines, and then one that begins with `OK`, `CONFLICT`, `ERR` or `BYE`. The server speaks first. A deposit is named `TRENCH/NAME`, an accepted record `#12`, and a line of your open sheet `+2`.

| Command | What it does |
|-|-|
| `SHEET deposit [description]` | Opens a sheet. A later sheet for the same deposit adds to it. |
| `ABOVE deposit`, `CUTS deposit` | Adds that the sheet's deposit is younger than another. |
| `MATCHES deposit` | Adds that it's the same as one in another trench. |
| `SAMPLE code youngest oldest [kind]` | Adds a laboratory range, in whole years before the present. `oldest` may be `MORE`, and the kind is `SPOT`, `REWORKED` or `INTRUSIVE`. |
| `REVIEW`, `DROP +2` | Lists the sheet, or takes a line off it. |
| `SUBMIT`, `CANCEL` | Hands the sheet in, or abandons it. |
| `SEPARATE deposit deposit` | Withdraws the match between two deposits. It also lists their records that were withdrawn earlier, which you may want to record again. |
| `WITHDRAW #12` | Withdraws one accepted record. |
| `RENAME old new` | Gives a deposit another name, in every standing record. |
| `SEQUENCE` | Prints the deposits oldest first, with their age limits explained. Matched ones share a number. |
| `SHOW deposit` | Prints all that's known of one deposit, and the withdrawn records that name it. |
| `BATCH` | Saves each later sheet whole or skips it, for loading a file. |
| `HELP`, `QUIT` | Lists the commands, or ends the dialogue. |

`CONFLICT` begins resolution mode, unless it answers `RENAME`. `DROP` one of the records shown, whether it's your own line or an accepted one, and the server tries again. It shows the next conflict, or saves the sheet and the withdrawals together. An accepted record that you dropped is kept after all if nothing contradicts it by then. `SUBMIT` tries again with nothing more dropped, and `CANCEL` leaves everything as it was.

Others may change the records meanwhile. `REVIEW` saves nothing, and shows the conflict that `SUBMIT` would show now, which `DROP` then answers. If it says that the conflict is gone, `DROP` is refused until one is shown again.

`BATCH` lasts until the connection ends. After it, any line that gets `ERR` spoils the open sheet, and `SUBMIT` then saves none of it. A conflict is shown and abandoned, with no resolution mode. `SUBMIT` always ends the sheet, so the next begins clean, and you're told if one is left open when you `QUIT` or close your sending side.

## Memory and speed

If you limit its memory, allow at least 512 MB. With that, one excavator can read while another submits, in a full cave of the longest names and descriptions. In our runs that sometimes failed with 320 MB, and with 384 MB if the change was a rename of 25,000 descriptions. More excavators at once may need more. With too little, a report waits and then gets `BYE The server is too busy.`, or a connection is reset with no reply, even one that's only submitting. Either loses the open sheet. A change that's cut off is saved whole or not at all, so check it and send it again.

A file that fills the cave with 12,500 sheets, each with a description, two relationships and a sample, loads in about 2.5 s, and half of it in 1.2 s. From the bottom layer up it takes up to twice as long, and shuffled it takes 6 s. Each sheet is synced to disk, so a slow disk adds to that.

A sheet is checked against just the records near it, where that settles it. Otherwise the whole cave is read, which takes about 50 ms if it's full. So a file that has thousands of these can still take minutes:
- sheets that meet a conflict, and `SEPARATE`, `WITHDRAW` and `RENAME`
- samples with many layers between them and the next that's as tight, as when the laboratory's results come after thousands of undated layers
- relationships that join two deep stacks of layers, with nothing near them yet to say how the two lie
- samples of a deposit that has hundreds already, or that's matched with hundreds of others

When a resolution is saved, trying its dropped records again takes 2 to 7 ms each in a full cave, while other excavators wait. A change is stopped after 10 s, which ends its connection and saves nothing, so in a full cave a resolution shouldn't drop much over a thousand.

## How sure it is

The reasoning is proved, which means that the compiler has checked it for every possible cave. The accepted records never make a deposit older than itself. A conflict that you're shown is real, and is the shortest of its kind. Each age limit follows from the records that it cites, and no conclusion outlives a withdrawn record. Nothing that you recorded is altered or erased.

The rest is only tested, on examples and on random dialogues. That includes reading what you type, wording the replies, keeping your records through a crash, and the figures for memory and speed. Nothing can check that an observation is true of the cave.

### In detail

A *change* is what you hand in: a sheet, or a `WITHDRAW`, `SEPARATE` or `RENAME`. A record *stands* from when it's accepted until it's withdrawn. src/chains.stet says what the claims mean by a loop, a clash of dates and a chain of matches. `Sample.allows` and `Site.allows` say which starts and ends fit the records.

**These things are proved of every change:**
- Only a change can file or withdraw a record, and one that meets a conflict does neither.
- No record is altered or erased, and a withdrawn one never counts again.
- If the records agreed before, they still do: there's no loop, no clash of dates, and no sample code with two different records. An empty cave's records agree.
- If a change is accepted, each of its lines stands afterward, and nothing else is new. Its receipt lists just what was filed, withdrawn and kept.
- A line that repeats a record which still stands isn't filed again. That a new line is filed just once, even if you typed it twice, is only tested.
- An accepted change withdraws the record named in `WITHDRAW`, the direct matches of the two deposits named in `SEPARATE`, or the records that name the old deposit in `RENAME`. Any other record is withdrawn only if it was dropped from a conflict, and putting it back would make a contradiction or rejoin the separated deposits.
- After an accepted `SEPARATE`, no chain of matches joins the two deposits. Its receipt tells of just the records that were withdrawn earlier and name either one, apart from their own match and those that a standing record repeats.
- A rename's lines are the standing records that name the old deposit, with the new name. Once it's accepted, no standing record names the old one, and those that never named it still stand under their numbers. It files no match within one trench, though telling a name's trench is only tested, as is refusing the same name twice.

**These are proved of a change that isn't accepted:**
- A conflict is real. Its entries are the change's lines or records that would still stand, and in their order they make the loop, the clash, the repeated code or the chain of matches that it names.
- It's the shortest of its kind in the whole cave. A repeated code is shown only if there's no loop, and a clash of dates only if there's neither.
- A change with no conflict is refused only if the records on file and its lines come to more than 50,000, or it separates deposits that aren't joined, or withdraws a number that isn't on file, or renames a deposit that no standing record names, or would leave a match within one trench.

**This is proved of `REVIEW` in resolution mode:**
- It saves nothing, and finds just the conflict that `SUBMIT` would meet on the same records. `DROP` then answers only that one, and submits nothing if it's gone.

**These are proved of each step of the dialogue after `BATCH`:**
- A refusal spoils the open sheet. A spoiled sheet is never submitted, and stays spoiled until `SUBMIT` or `CANCEL`. One that isn't spoiled is submitted as it is.
- `SUBMIT` leaves nothing open, and nor does a conflict. `BATCH` is never undone.

**These are proved of the sequence behind `SEQUENCE` and `SHOW`:**
- It comes from all the records that stand, and no others, so no conclusion outlives a withdrawn match. Each deposit's sheet has just its own records.
- Records have a sequence just when they hold no loop and no clash of dates. Dates clash only if no starts and ends fit all the samples and relationships at once, and if there's a sequence, some do.
- It has each deposit once, after all that the deposit lies above or cuts. Two share a number just when matches join them. One whose start has the greater minimum comes first.
- No limit rules out a start or an end that the records allow. None could be tighter, since the records allow all the ages to be at their minimums, and also at their maximums.
- Renaming a deposit to a name that no standing record has changes no limit, of that deposit or any other.
- A limit's reasons are records that lead, in order, from the deposit to a sample that gives that limit. If they're cut short, they lead to a nearer deposit that has reasons of its own for the same sample.

**The proofs stop here:**
- That the change handed in is the one you typed is only tested. That includes a sheet's lines, the new name in `RENAME`, and that `WITHDRAW`, `SEPARATE`, `RENAME` and `DROP` are acted on at all.
- One part of that is proved: a change asks to withdraw a record only if your `WITHDRAW`, `SEPARATE`, `RENAME` or `DROP` named it or its deposits. `CANCEL` forgets the request, and a rename leaves nothing to resolve.
- Reading a command and wording its reply are only tested. So is the connection's loop, which passes each command, refusal and outcome to the dialogue.
- The proofs take the store's word for its rows, for its indexes and for saving them, and the store can still refuse a change, as when the disk is full.
- They're about calls that return. The searches for a conflict are proved to end without a panic. Working out the sequence is proved to end, and so is the check of a sheet against the records near it, but that they and the rest never panic is only tested. How long anything takes is only tested.

**The server also checks every change as it runs.** It checks that no deposit would be older than itself, that no record is altered or erased, and that no withdrawn one comes back. Where it can, the first of those looks only near the new records, and relies on the rest having agreed.

**These are only tested:**
- Random dialogues of three excavators are compared with a slow model. They test the printed text of conflicts, receipts, `REVIEW`, `SHOW` and `SEQUENCE`, which withdrawn records `SHOW` lists, that dropped records are tried lowest number first, that renamed ones are filed in their old order, whole sheets after `BATCH`, which explanations are printed and in what order, that a limit names the nearest of the samples that tie, and how dates order unrelated deposits whose starts have the same minimum. Shorter ones run on the whole server, across a power failure.
- Examples and simulations test reading commands, that deposits which aren't matched can't be separated, which refusal `RENAME` gives first, that its repeats need no room, the rest of the wording, excavators who submit at once, and that a change is saved whole and survives a crash or a power loss.
- Scripts try the built server on a cave with all the 50,000 records that there's room for, a resolution of 200 drops in a nearly full one, another of slow layers with 25,000 spot samples, renames of 25,000 records, files of eleven shapes whose last sheets have to load about as fast as their first, files that are cut off at each byte, full caves with just the memory that this page asks for, and this page's commands and dialogues.
