// The kinds of sample, the limits that they give, and the dates that clash.
import server/scenarios
import ../main { filed, last_line, play, send, with_server }

with scenarios

test "dates that contradict the layers or each other are resolved like any loop" {
  with_server(() => {
    expect filed("ann", "SHEET A/1\nABOVE A/2\nSAMPLE S 70 80") == "#1 #2"
    expect last_line("ann", "SHEET A/2\nSAMPLE T 40 50\nSUBMIT")
      == "CONFLICT A/1 would be at least 70 years old, but is no older than A/2, which is at most 50. "
        + "DROP one of these, or CANCEL."
    expect send("ann", "DROP #2").ends_with("by sample S\nOK Accepted.")
    expect last_line("ann", "SHEET A/2\nSAMPLE U 51 52\nSUBMIT")
      .starts_with("CONFLICT A/2 would be at least 51 years old, and at most 50.")
    expect send("ann", "DROP +1") == "OK Nothing changed."
    expect last_line("ann", "SHEET A/2\nSAMPLE t 41 49\nSUBMIT")
      .starts_with("CONFLICT Sample T would be recorded in two different ways.")
    expect send("ann", "DROP #3").ends_with("OK Accepted.")
    expect send("ann", "SHOW A/1").ends_with("OK A/1: at most 49 years old")
  })
}

test "an age of 1 is worded as one year" {
  with_server(() => {
    expect filed("ann", "SHEET Y/1\nSAMPLE Y1 1 1\nABOVE Y/2") == "#1 #2"
    expect last_line("ann", "SHOW Y/1") == "OK Y/1: 1 year old"
    play(
      "ann",
      """
        > SHOW Y/2
          On another sheet: #2 Y/1 lies above Y/2
          At least 1 year old, because:
              #2 Y/1 lies above Y/2
              #1 Y/1 is dated to 1 year by sample Y1
        OK Y/2 (no sheet yet): at least 1 year old
        """,
    )
    expect last_line("ann", "SHEET Y/2\nSAMPLE Y2 0 0\nSUBMIT")
      == "CONFLICT Y/1 would be at least 1 year old, but is no older than Y/2, which is at most 0. "
        + "DROP one of these, or CANCEL."
    _ = send("ann", "CANCEL\nSHEET Y/3")
    expect send("ann", "SAMPLE Y3 1 MORE") == "OK +1 Y/3 is dated to at least 1 year by sample Y3"
    expect send("ann", "SAMPLE Y4 0 1") == "OK +2 Y/3 is dated to 0-1 years by sample Y4"
  })
}

test "HELP names the kinds of sample, and MORE" {
  with_server(() => {
    help = send("ann", "HELP")
    expect help.contains("\n  SAMPLE code youngest oldest [kind]  adds ")
    expect ["SPOT", "REWORKED", "INTRUSIVE", "MORE"].all(word => help.contains(word))
  })
}
