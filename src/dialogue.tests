// Plays dialogues with no network or disk, which makes them quick.
import server/saved_state
import ./conclusions
import ./game { Game }
import ./helpers
import ./report
import ./state { State }

type Server {
  dialogues: List<Dialogue> = List.filled(game.excavators, Dialogue()),
  state: State = State.new(),
}

fn Server.say(edit self, who: Int, line: Str) -> Text {
  {
    match @dialogues[who].answer(protocol.parse(line)) {
      :say(said) => said
      :submit(draft) => {
        outcome = @submit(draft)
        @dialogues[who].conclude(draft, outcome)
      }
      :recheck(draft) => @dialogues[who].conclude_review(draft, changes.conflict_now(@state, draft))
      :show(deposit) => report.show(@state, deposit)
      :sequence => {
        sequence = conclusions.accepted_sequence(@state)
        sequence.oldest_first.map(deposit => report.in_sequence(sequence, deposit)).join("")
          + report.end_of_sequence(sequence)
      }
      :quit(_) => panic("a game doesn't quit")
    }
  } catch reason {
    @dialogues[who].refuse(reason)
  }
}

// The store's rules have to let every submission through.
fn Server.submit(edit self, draft: Draft) -> Outcome {
  before = copy @state
  outcome = changes.submit(edit @state, draft)
  var tx = saved_state.fake_tx("", Moment.epoch())
  saved_state.run_rules(before, @state, edit tx)
  expect tx.broken_rule is none
  outcome
}

test "random dialogues agree with a plain model" (seed: u64) {
  set_time_limit(120s)
  var server = Server {}, played = Game(seed)
  played.play(120, (who, line) => server.say(who, line))
}

test "a rename needs room just for what it files, and hears of a full cave before a conflict" {
  var server = Server {}
  lines = ["A/1 above A/2", "A/11 above A/2", "B/1 above A/2", "C/1 matches A/1"]
  _ = server.state.file(lines.map(line => helpers.record_of(line)))
  filler = List.filled_by(state.max_records - 5, i => helpers.record_of("Z/0 above Y/{i}"))
  _ = server.state.file(filler)

  no_room = "ERR The server has no room for that many more records.\n"
  expect server.say(0, "RENAME A/1 C/2") == "ERR A deposit can only match one in another trench.\n"
  expect server.say(0, "RENAME A/1 A/5") == no_room
  expect server.say(0, "RENAME B/1 A/2").ends_with("Nothing was saved.\n")
  expect server.say(0, "RENAME B/1 B/2").starts_with("  #50000 B/2 lies above A/2\n")
  expect server.say(0, "RENAME B/2 A/2") == no_room
  expect server.say(0, "RENAME A/11 A/1").ends_with("#1 A/1 lies above A/2\nOK Accepted.\n")
}

test "a stack of as many layers as there's room for is explained, and its loop is shown" {
  set_time_limit(120s)
  depth = state.max_records - 1
  var server = Server {}
  _ = server.state.file(List.filled_by(depth, i => helpers.record_of("A/{i} above A/{i + 1}")))
  for line in ["SHEET A/{depth}", "ABOVE A/0", "SAMPLE S 5 9"] { _ = server.say(0, line) }
  expect server.say(0, "SUBMIT").lines().size == depth + 2
  expect server.say(0, "REVIEW").lines().size == depth + 2
  expect server.say(0, "DROP +1").lines().last() == "OK Accepted."
  expect server.say(0, "SHOW A/0").count("lies above") == 1 + depth
  expect server.say(0, "SEQUENCE").lines().size <= 10 * depth
}
