# Cave layer recording

A TCP dialogue that builds a cave's sequence of deposits from excavators' recording sheets. It catches impossible orderings, shows the shortest loop behind each, and carries laboratory ages through the layers with every limit explained.

## Running it

    stet build
    tmp/main --listen 127.0.0.1:7000 --data data

Connect with any line client, such as netcat. There's no sign-in, so listen only where you trust everyone who can connect. This loads four sheets from bash, and prints their sequence:

    exec 3<> /dev/tcp/127.0.0.1/7000
    { cat examples/cave.txt; echo SEQUENCE; echo QUIT; } >&3; cat <&3

Connect again, and a dialogue might go on like this. You type what follows `>`.

    > SHOW A/3
      On another sheet: #5 A/2 lies above A/3
      At least 11,800 years old, because:
          #5 A/2 lies above A/3
          #2 A/1 lies above A/2
          #3 A/1 is dated to 11,800-12,400 years by sample OXA-101
    OK A/3 (no sheet yet): at least 11,800 years old
    > SHEET B/2
    OK The sheet for B/2 is open.
    > CUTS A/1
    OK +1 B/2 cuts A/1
    > SUBMIT
      +1 B/2 cuts A/1
      #2 A/1 lies above A/2
      #7 B/1 matches A/2
      #8 B/1 lies above B/2
    CONFLICT B/2 would be older than itself. DROP one of these, or CANCEL.
    > DROP +1
    OK Nothing changed.
    > SEPARATE A/2 B/1
      Withdrawn: #7 B/1 matches A/2
    OK Accepted.

## The protocol

A command is one line. A reply is any number of indented lines, and then one that begins with `OK`, `CONFLICT`, `ERR` or `BYE`. The server speaks first. A deposit is named `TRENCH/NAME`, an accepted record `#12`, and a line of your open sheet `+2`.

| Command | What it does |
|-|-|
| `SHEET deposit [description]` | Opens a sheet. A later sheet for the same deposit adds to it. |
| `ABOVE deposit`, `CUTS deposit` | Adds that the sheet's deposit is younger than another. |
| `MATCHES deposit` | Adds that it's the same as one in another trench. |
| `SAMPLE code youngest oldest` | Adds a laboratory range, in whole years before the present. |
| `REVIEW`, `DROP +2` | Lists the sheet, or takes a line off it. |
| `SUBMIT`, `CANCEL` | Hands the sheet in, or abandons it. |
| `SEPARATE deposit deposit` | Withdraws the match between two deposits. |
| `WITHDRAW #12` | Withdraws one accepted record. |
| `SEQUENCE` | Prints the deposits oldest first, with their age limits explained. Matched ones share a number. |
| `SHOW deposit` | Prints all that's known of one deposit. |
| `HELP`, `QUIT` | Lists the commands, or ends the dialogue. |

`CONFLICT` begins resolution mode. `DROP` one of the records shown, whether it's your own line or an accepted one, and the server tries again. It shows the next conflict, or saves the sheet and the withdrawals together. `SUBMIT` tries again with nothing dropped, `REVIEW` repeats the conflict, and `CANCEL` leaves everything as it was.

## How sure it is

**Checked on every change:** that no deposit would be older than itself, and that no record is altered or erased. It's proved that records which pass the first check have no loop of relationships, and that there are ages for the deposits which satisfy all the samples and relationships at once.

**Proved,** of the sequence that's worked out from a list of records:
- It uses every relationship and sample in the list, and no others.
- It has each deposit once, after all that the deposit lies above or cuts.
- Each age limit leads back through recorded relationships to the sample that it names.
- No limit rules out an age that the records allow, and no sample gives a tighter one.

It's also proved that a submission which meets a conflict files nothing and withdraws nothing.

**Only tested:**
- Against a slow model, on random dialogues: that a sheet is turned back only for a real contradiction, that the loop shown is the shortest, that separating two deposits removes just what depended on the match, and that the printed limits and reasons are those that were worked out.
- By examples and simulation: reading commands, the rest of the wording, excavators who submit at once, and that a change is saved whole and survives a crash or a power loss.
- On the built server: a cave with all the 50,000 records that there's room for.
