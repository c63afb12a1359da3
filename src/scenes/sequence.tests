// What SEQUENCE and SHOW print, and how they explain an age limit.
import server/scenarios
import ../main { filed, play, send, topics, with_server }

with scenarios

test "the sequence lists deposits oldest first, and matched ones under one number" {
  with_server(() => {
    expect send("ann", "SEQUENCE") == "OK Nothing is recorded yet."
    expect filed("ann", "SHEET A/1 Pit\nCUTS A/2") == "#1 #2"
    expect filed("bo", "SHEET B/1\nMATCHES A/2\nABOVE B/2") == "#3 #4"
    play(
      "ann",
      """
        > SEQUENCE
          1. B/2 (no sheet yet): age unknown
          2. A/2 (no sheet yet): age unknown
          2. B/1: age unknown
              #3 B/1 matches A/2
              #4 B/1 lies above B/2
          3. A/1: age unknown
              #1 A/1 is described as: Pit
              #2 A/1 cuts A/2
        OK 3 deposits, oldest first. Where no record decides, either order is possible.
        > SHOW A/2
          On another sheet: #2 A/1 cuts A/2
          On another sheet: #3 B/1 matches A/2
          The same deposit as B/1
        OK A/2 (no sheet yet): age unknown
        """,
    )
  })
}

test "each inferred limit is explained, and goes when the match behind it does" {
  with_server(() => {
    expect filed("ann", "SHEET A/1\nABOVE A/2\nSAMPLE OxA-1 12000 12400") == "#1 #2"
    expect filed("bo", "SHEET B/2\nSAMPLE UP-7 58000 62000") == "#3"
    expect filed("bo", "SHEET B/1\nCUTS B/2\nMATCHES A/2") == "#4 #5"
    play(
      "ann",
      """
        > SHOW B/1
          #4 B/1 cuts B/2
          #5 B/1 matches A/2
          The same deposit as A/2
          At least 12,000 years old, because:
              #5 B/1 matches A/2
              #1 A/1 lies above A/2
              #2 A/1 is dated to 12,000-12,400 years by sample OXA-1
          At most 62,000 years old, because:
              #4 B/1 cuts B/2
              #3 B/2 is dated to 58,000-62,000 years by sample UP-7
        OK B/1: 12,000-62,000 years old
        > SEPARATE A/2 B/1
          Withdrawn: #5 B/1 matches A/2
        OK Accepted.
        > SEQUENCE
          1. B/2: 58,000-62,000 years old
              #3 B/2 is dated to 58,000-62,000 years by sample UP-7
          2. A/2 (no sheet yet): at least 12,000 years old
              At least 12,000 years old, because:
                  #1 A/1 lies above A/2
                  #2 A/1 is dated to 12,000-12,400 years by sample OXA-1
          3. A/1: 12,000-12,400 years old
              #1 A/1 lies above A/2
              #2 A/1 is dated to 12,000-12,400 years by sample OXA-1
          4. B/1: at most 62,000 years old
              #4 B/1 cuts B/2
              At most 62,000 years old, because:
                  #4 B/1 cuts B/2
                  #3 B/2 is dated to 58,000-62,000 years by sample UP-7
        OK 4 deposits, oldest first. Where no record decides, either order is possible.
        """,
    )
  })
}

test "a long explanation is whole in SHOW, and goes on under another deposit in SEQUENCE" {
  with_server(() => {
    for i in 1..=6 {
      expect filed("ann", "SHEET A/{i}\nABOVE A/{i + 1}") == "#{i}"
    }

    expect filed("ann", "SHEET A/7\nSAMPLE S 5 9") == "#7"
    expect send("ann", "SHOW A/1").lines().last_items(3).map(line => line.trim()) == [
      "#6 A/6 lies above A/7",
      "#7 A/7 is dated to 5-9 years by sample S",
      "OK A/1: at most 9 years old",
    ]
    printed = send("ann", "SEQUENCE")
    expect printed.count("then as explained") == 1
    expect printed.lines().last_items(4)[..3].map(line => line.trim()) == [
      "#5 A/5 lies above A/6",
      "then as explained for A/6",
      "#7 A/7 is dated to 5-9 years by sample S",
    ]
  })
}

test "a deposit may have four explanations, with those of the whole deposit first" {
  with_server(() => {
    expect filed("ann", "SHEET B/1\nMATCHES A/1\nSAMPLE S 40 50 SPOT\nSAMPLE T 10 90") == "#1 #2 #3"
    reply = send("ann", "SHOW A/1")
    expect topics(reply) == ["At least 10", "At most 90", "Start at least 40", "End at most 50"]
    expect reply.ends_with("(no sheet yet): start 40-90 years old, end 10-50 years old")
  })
}

test "a limit on one age that ties with the other's is explained only if its sample is nearer" {
  with_server(() => {
    expect filed("ann", "SHEET B/1\nMATCHES A/1\nSAMPLE S 40 50 SPOT") == "#1 #2"
    expect filed("ann", "SHEET C/1\nMATCHES B/1\nSAMPLE T 40 50") == "#3 #4"
    reply = send("ann", "SHOW A/1")
    expect topics(reply) == ["At least 40", "At most 50", "Start at least 40", "End at most 50"]
    expect reply.ends_with("(no sheet yet): 40-50 years old")
    expect filed("ann", "SHEET C/1\nMATCHES A/1") == "#5"
    expect topics(send("ann", "SHOW A/1")) == ["At least 40", "At most 50"]
  })
}

test "even the loosest limit is tighter than none" {
  with_server(() => {
    expect filed("ann", "SHEET B/1\nMATCHES A/1\nSAMPLE S 0 4600000000 SPOT") == "#1 #2"
    reply = send("ann", "SHOW A/1")
    expect topics(reply) == ["Start at least 0", "End at most 4,600,000,000"]
    expect reply.ends_with("start at least 0 years old, end at most 4,600,000,000 years old")
  })
}

// Both samples give A/1's start the same minimum from as near, so only T is explained there.
test "an explanation that's cut short names a sample that's explained where it goes on" {
  with_server(() => {
    expect filed("ann", "SHEET B/1\nMATCHES A/1\nSAMPLE S 40 MORE SPOT\nSAMPLE T 40 50 INTRUSIVE")
      == "#1 #2 #3"
    for i in 1..=5 {
      expect filed("ann", "SHEET A/{i}\nABOVE A/{i + 1}") == "#{3 + i}"
    }

    printed = send("ann", "SEQUENCE")
    expect printed.contains("then as explained for A/1\n          #3 B/1 holds intrusive sample T,")
    expect printed.count("spot sample S") == 1
  })
}
