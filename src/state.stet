// All that the collector saves, and the rules that every change to it has to follow.
import server/saved_state
import server/store
import ./articles { Articles }
import ./evidence { Evidence }

pub type State { pub articles: Articles = Articles(), pub evidence: Evidence = Evidence() }

pub State is store.Tables

pub const database = saved_state.Database<State>.new()

pub State is saved_state.Stored {
  // This runs after every change, and nothing is saved if a rule is broken.
  fn rules(before: State, after: State, edit tx: saved_state.Tx) {
    are_fixed = after.articles.revisions.all_old_rows(before.articles.revisions, _ => false)
    tx.guard_rule("a published revision is never changed or removed", are_fixed)
  }
}
