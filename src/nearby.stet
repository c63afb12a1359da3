// Checks new records against just those that are near them, so that a sheet costs no more in a
// large cave than in a small one. It can only say that they agree. If it can't tell, the caller
// checks the whole cave, which is also where every conflict is found.
import ./chains { agree }
import ./records { Entry }
import ./state { State }

// The records that stand, and some that are about to.
data Cave { state: read State, added: [Entry] }

spec fn Cave.entries(self) -> [Entry] { @state.accepted() + @added }

// Returns false if it can't tell.
pub fn surely_agree(state: State, added: [Entry]) -> Bool {
  claim if result and agree(state.accepted()) { agree(state.accepted() + added) }

  for done, entry in added {
    invariant if agree(state.accepted()) { agree(state.accepted() + added[..done]) }

    if not Cave { state, added: added[..done] }.admits(entry) { return false }
  }

  true
}

fn Cave.admits(self, entry: Entry) -> Bool {
  claim if result and agree(@entries()) { agree(@entries() + [entry]) }

  proof chains.only_relationships_lead(@entries(), entry)
  entry.record.finding is :description(_)
}
