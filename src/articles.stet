// The articles, and every revision that each has had.
import server/store
import ./names { max_paragraphs, RevisionNumber, Slug }
import ./paragraphs { Fingerprint, Paragraph, UsualMs }
import ./refusal { Refusal }
import ./rewrites { Originals }

// One paragraph's place in a revision.
pub data Slot { fingerprint: Fingerprint, usual_ms: UsualMs }

pub data Revision { slots: List<Slot> } where 1 <= slots.size <= max_paragraphs

// A paragraph's words, and the revision in which they first appeared. If they were a rewrite,
// `original` is a wording from the revision before that.
pub data Wording { paragraph: Paragraph, since: RevisionNumber, original: Fingerprint? }

pub type Articles {
  pub readonly revisions: store.Table<(Slug, RevisionNumber), Revision> = store.Table(),
  wordings: store.Table<(Slug, Fingerprint), Wording> = store.Table(),
}

pub Articles is store.Tables

// `State.rules` proves that every change keeps this true.
pub spec fn Articles.is_valid(self) -> Bool {
  (every slug: Slug { @revision_count(slug) <= 1_000 })
    and (every key: (Slug, RevisionNumber) { @has_sound_revision(key.0, key.1) })
    and every key: (Slug, Fingerprint) { @has_sound_wording(key.0, key.1, @revision_count(key.0)) }
}

pub spec fn Articles.revision_count(self, slug: Slug) -> Int { @revisions.count_in(:under(slug)) }

pub spec fn Articles.saved_wording(self, slug: Slug, fingerprint: Fingerprint) -> Wording? {
  @wordings.row((slug, fingerprint))
}

// Revisions are numbered from 1 with no gaps, and each of their paragraphs has a wording.
spec fn Articles.has_sound_revision(self, slug: Slug, number: RevisionNumber) -> Bool {
  revision = @revisions.row((slug, number)) else return number > @revision_count(slug)
  number <= @revision_count(slug)
    and every slot in revision.slots { @saved_wording(slug, slot.fingerprint) is not none }
}

// A wording is a rewrite only of an older one, so a lineage has no cycle.
spec fn Articles.has_sound_wording(
  self,
  slug: Slug,
  fingerprint: Fingerprint,
  latest: Int,
) -> Bool {
  wording = @saved_wording(slug, fingerprint) else return true
  if wording.since > latest { return false }
  original = wording.original else return true
  @saved_wording(slug, original) is some(earlier) and earlier.since < wording.since
}

pub fn Articles.new() -> Articles { Articles {} }

pub fn Articles.latest_number(self, slug: Slug) -> RevisionNumber? {
  RevisionNumber.of(@revisions.count_under(slug))
}

// Returns each article's name, with the number of its latest revision.
pub fn Articles.all_latest(self) -> Map<Slug, RevisionNumber> {
  var latest = Map<Slug, RevisionNumber>()
  for (slug, number) in @revisions.all().keys() { latest[slug] = number }
  latest
}

// With no number, this returns the latest revision.
pub fn Articles.revision(self, slug: Slug, number: RevisionNumber?) -> Revision {
  spec wanted = number else @revision_count(slug)
  claim if succeeds {
    RevisionNumber.of(wanted) is some(found) and @revisions.row((slug, found)) == result
  }

  claim if @is_valid() { succeeds == (1 <= wanted <= @revision_count(slug)) }

  latest = @latest_number(slug) else fail Refusal.no_article
  @revisions.get((slug, number else latest)) else fail Refusal.no_revision
}

// `fingerprint` has to be from one of this article's revisions.
pub fn Articles.wording(self, slug: Slug, fingerprint: Fingerprint) -> Wording {
  claim @saved_wording(slug, fingerprint) == result
  claim if @saved_wording(slug, fingerprint) is not none { broken_lineage never called }

  @wordings.get((slug, fingerprint)) else broken_lineage()
}

// Returns a wording, the one that it's a rewrite of, and so on back.
pub fn Articles.lineage(self, slug: Slug, fingerprint: Fingerprint) -> List<Fingerprint> {
  claim terminates
  claim if @is_valid() and @saved_wording(slug, fingerprint) is not none {
    broken_lineage never called
  }

  claim @is_lineage(slug, fingerprint, result)

  var found: List<Fingerprint> = [fingerprint], oldest = @wording(slug, fingerprint)
  while oldest.original is some(original) {
    decreases oldest.since
    invariant found.size > 0
      and found[0] == fingerprint
      and @saved_wording(slug, found[found.size - 1]) == oldest
    invariant every i in 0..found.size - 1 {
      @saved_wording(slug, found[i]) is some(wording) and wording.original == found[i + 1]
    }

    earlier = @wording(slug, original)
    if earlier.since >= oldest.since { broken_lineage() }
    found.push(original)
    oldest = earlier
  }

  found
}

pub spec fn Articles.is_lineage(
  self,
  slug: Slug,
  fingerprint: Fingerprint,
  chain: [Fingerprint],
) -> Bool {
  chain.first() == fingerprint and every i in 0..chain.size {
    @saved_wording(slug, chain[i]) is some(wording) and wording.original == chain.get(i + 1)
  }
}

fn broken_lineage() -> never {
  panic("every published paragraph has a wording, and its original is older")
}

// Returns the revision's number. If nothing has changed since the latest one, no revision is added,
// so it's safe to publish again after a lost reply, or at every build of the blog.
pub fn Articles.publish(edit self, slug: Slug, content: [Paragraph]) -> RevisionNumber {
  // **History.** Each paragraph gets the fingerprint of its own words, wherever it stands, and its
  // tally is kept under that. Wordings that the article has had keep their lineage.
  claim if succeeds {
    @revisions.row((slug, result)) is some(revision)
      and revision.slots.size == content.size
      and every i in 0..content.size { revision.slots[i].fingerprint == content[i].fingerprint() }
  }

  // Readers are measured against each paragraph's own usual time.
  claim if succeeds {
    @revisions.row((slug, result)) is some(revision)
      and every i in 0..content.size { revision.slots.get(i)?.usual_ms == content[i].usual_ms() }
  }

  // Publishing the latest revision's paragraphs again changes nothing.
  claim if (old self).latest_number(slug) is some(latest_number)
      and (old @revisions).row((slug, latest_number)) is some(revision)
      and revision.slots.size == content.size
      and every i, slot in revision.slots {
        slot.fingerprint == content[i].fingerprint() and slot.usual_ms == content[i].usual_ms()
      } {
    succeeds and result == latest_number and identical(self, old self)
  }

  claim every key: (Slug, Fingerprint) {
    if (old @wordings).row(key) is some(wording) { @wordings.row(key) == wording }
  }

  claim every key: (Slug, RevisionNumber) {
    (old @revisions).row(key) is none or identical(@revisions.row(key), (old @revisions).row(key))
  }

  claim if (old self).is_valid() { @is_valid() }
  claim if (old self).is_valid() { broken_lineage never called }

  // An article is refused only for its size, or for having no room for another revision.
  claim if fails { identical(self, old self) }
  claim if (old self).is_valid()
      and 1 <= content.size <= 1_000
      and (old self).revision_count(slug) < 1_000 {
    succeeds and result == @revision_count(slug)
  }

  if not (1 <= content.size <= max_paragraphs) { fail Refusal.bad_article }
  slots = content.map(paragraph => Slot {
    fingerprint: paragraph.fingerprint(),
    usual_ms: paragraph.usual_ms(),
  })

  latest = @latest_number(slug)
  previous = latest.map(number => @revision(slug, number).slots) else []
  if latest is some(number) and previous == slots { return number }
  number = RevisionNumber.of((latest else 0) + 1) else fail Refusal.full

  kept = Set.of(slots.map(slot => slot.fingerprint))
  dropped = previous.map(slot => slot.fingerprint).filter(fingerprint => not kept.has(fingerprint))
  originals = Originals(dropped.map(fingerprint => @wording(slug, fingerprint).paragraph))
  for position, paragraph in content {
    invariant identical(@revisions, old @revisions)
    invariant every i in 0..position { @saved_wording(slug, slots[i].fingerprint) is not none }
    invariant every key: (Slug, Fingerprint) {
      if (old @wordings).row(key) is some(wording) { @wordings.row(key) == wording }
    }

    invariant if (old self).is_valid() {
      every key: (Slug, Fingerprint) {
        @has_sound_wording(
          key.0,
          key.1,
          if key.0 == slug { number } else { @revision_count(key.0) },
        )
      }
    }

    key = (slug, slots[position].fingerprint)
    if @wordings.has(key) { continue }
    original = originals.closest_to(paragraph).map(index => dropped[index])
    @wordings.insert(key, Wording { paragraph, since: number, original })
  }

  @revisions.insert((slug, number), Revision { slots })
  number
}
