// All that the collector saves, and the rules that every change to it has to follow.
import server/saved_state
import server/store
import ./articles { Articles }
import ./evidence { Evidence }
import ./names { RevisionNumber, Slug }
import ./paragraphs { Paragraph }

pub type State { pub articles: Articles = Articles(), pub evidence: Evidence = Evidence() }

pub State is store.Tables

pub const database = saved_state.Database<State>.new()

// Nothing tests this as the collector runs. It's true at first, and every change keeps it true.
pub spec fn State.is_valid(self) -> Bool { @articles.is_valid() and @evidence.is_valid(@articles) }

pub proof fn new_state_is_valid() { claim State {}.is_valid() }

pub fn State.publish(edit self, slug: Slug, content: [Paragraph]) -> RevisionNumber {
  // **History.** Wherever a paragraph now stands, it has the tally that its words had before.
  claim identical(@evidence, old @evidence)
  claim if succeeds {
    @articles.revisions.row((slug, result)) is some(revision)
      and revision.slots.size == content.size
      and every i, slot in revision.slots {
        @evidence.saved_tally(slug, slot.fingerprint)
          == (old @evidence).saved_tally(slug, content[i].fingerprint())
      }
  }

  claim if succeeds and (old self).is_valid() { @is_valid() }

  number = @articles.publish(slug, content)
  proof if (old self).is_valid() {
    evidence.more_revisions_are_harmless(@evidence, old @articles, @articles)
  }

  number
}

pub State is saved_state.Stored {
  // This runs after every change, and nothing is saved if a rule is broken.
  fn rules(before: State, after: State, edit tx: saved_state.Tx) {
    are_fixed = after.articles.revisions.all_old_rows(before.articles.revisions, _ => false)
    kept_are_fixed = tx.keeps_rule("a published revision is never changed or removed", are_fixed)
    proved require kept_are_fixed

    if not tx.skips_proof {
      proved require if before.is_valid() { after.is_valid() }
    }
  }
}
