// Says what became of each paragraph between two revisions, however many lie between them.
import ./articles { Articles, Revision }
import ./names { Slug }
import ./paragraphs { Fingerprint }

pub type Change = same | rewritten | added | dropped

// A paragraph's position in the old revision and in the new one, where it has one.
pub data Pair { change: Change, was: Size?, now: Size? }

// Returns a pair for each paragraph of `after`, and then for each one of `before` whose words none
// of those was matched with.
pub fn pairs(articles: Articles, slug: Slug, before: Revision, after: Revision) -> List<Pair> {
  // A paragraph is the same just when the old revision has its words, wherever they stand.
  claim result.size >= after.slots.size and every now, slot in after.slots {
    result[now].now == now
      and (result[now].change is :same)
        == (any each in before.slots { each.fingerprint == slot.fingerprint })
      and (result[now].change is not :same
        or is_first_copy(before, result[now].was, slot.fingerprint))
  }

  // No old paragraph goes unmentioned.
  claim every slot in before.slots { mentions(result, before, slot.fingerprint) }

  first_copies = first_copies_in(before)
  reverts = reverts_between(articles, slug, before, after)
  var found = List<Pair>(), matched = Set<Fingerprint>()
  for now, slot in after.slots {
    invariant found.size == now and every i in 0..now {
      found[i].now == i
        and (found[i].change is :same) == first_copies.has(after.slots[i].fingerprint)
        and (found[i].change is not :same
          or found[i].was == first_copies.get(after.slots[i].fingerprint))
    }

    invariant every wording: Fingerprint {
      not matched.has(wording) or mentions(found, before, wording)
    }

    lineage = articles.lineage(slug, slot.fingerprint)
    pair = pair_for(now, lineage, first_copies, reverts)
    if pair.was is some(was) { matched.add(before.slots[was].fingerprint) }
    found.push(pair)
  }

  spec of_new = found
  for was, slot in before.slots {
    invariant of_new.is_prefix_of(found)
    invariant every wording: Fingerprint {
      not matched.has(wording) or mentions(found, before, wording)
    }

    invariant every i in 0..was { mentions(found, before, before.slots[i].fingerprint) }

    if not matched.has(slot.fingerprint) { found.push(Pair { change: :dropped, was, now: none }) }
  }

  found
}

spec fn is_first_copy(revision: Revision, position: Size?, wording: Fingerprint) -> Bool {
  position is some(at)
    and revision.slots.get(at)?.fingerprint == wording
    and every above in 0..at { revision.slots[above].fingerprint != wording }
}

spec fn mentions(all: [Pair], before: Revision, wording: Fingerprint) -> Bool {
  any pair in all {
    pair.was is some(was) and before.slots.get(was)?.fingerprint == wording
  }
}

// `lineage` is the new paragraph's, so it starts with its own words.
fn pair_for(
  now: Size,
  lineage: [Fingerprint],
  first_copies: Map<Fingerprint, Size>,
  reverts: Map<Fingerprint, Size>,
) -> Pair {
  for age, wording in lineage {
    was = first_copies.get(wording) else continue
    return Pair { change: if age == 0 { :same } else { :rewritten }, was, now }
  }

  was = reverts.get(lineage[0]) else return Pair { change: :added, was: none, now }
  Pair { change: :rewritten, was, now }
}

fn first_copies_in(revision: Revision) -> Map<Fingerprint, Size> {
  claim every slot in revision.slots { result.has(slot.fingerprint) }
  claim every wording, position in result { is_first_copy(revision, position, wording) }

  var first = Map<Fingerprint, Size>()
  for position, slot in revision.slots {
    if not first.has(slot.fingerprint) { first[slot.fingerprint] = position }
  }

  first
}

// For each wording in `after`, this finds the first paragraph of `before` that ever had it. It
// keeps no others, since the lineages can have a million between them.
fn reverts_between(
  articles: Articles,
  slug: Slug,
  before: Revision,
  after: Revision,
) -> Map<Fingerprint, Size> {
  wanted = Set.of(after.slots.map(slot => slot.fingerprint))
  var first = Map<Fingerprint, Size>()
  for position, slot in before.slots {
    for wording in articles.lineage(slug, slot.fingerprint) {
      if wanted.has(wording) and not first.has(wording) { first[wording] = position }
    }
  }

  first
}
