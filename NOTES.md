# Notes

## Open questions
- Is it all right that trouble on the first screen is now often missed? With the simulated readers of
  src/tally.tests, a second or third paragraph that takes three times as long is `fine`, with 23% and
  14% struggling. It's built as the ticket on the first screen says, and README.md gives the limit.

## Rules that must always hold
1. The time shared among paragraphs never exceeds the time the page was visible, whatever fractions
   and slivers it reports.
2. An unchanged paragraph keeps its history when it moves, even to or from a heading, and when a
   heading beside it is reworded.
3. A tab left idle is never taken as evidence of a difficult passage. A paragraph that was left idle
   has no part in a reader's pace, and nobody gives up at it.
4. A visit counts once, however often and in whatever order its reports arrive, for as long as it's
   remembered. The readers' privacy comes first, so that's two days after its last report.
5. A revision that I was told is published is never lost or changed.
6. A picture gets its ten seconds, and the words beside it get theirs, in whatever order they stand.
7. Wrapping or spacing a paragraph differently changes neither its usual time nor its history. But
   spacing that changes what the Markdown means is an edit. Making or unmaking a heading is one only
   where it changes the paragraphs.
8. No number of reports can take the memory that I need to publish.
9. Indenting code, or naming another language after its fence, is no edit.
10. A report of a page that's been open for over a day is as if it were lost.
11. When there's no room, new reports are turned away, and no visit is forgotten early.
12. In COMPARE a visit counts once, and only for the revision that its page showed. Apart from figures
    saved before there was a COMPARE, a wording's figures over all revisions add up to SHOW's, even
    after the visits are forgotten.
13. Someone who reads five or more paragraphs, all at one pace by their shares of the time, is slow at
    none.
14. A visit gives up at one paragraph at most, and only as the report that counts for it says.
15. Someone who had the last paragraph on screen gave up nowhere.
16. Time spent rereading never counts toward being slow, or toward a reader's pace.
17. Rewrapping a quote changes neither its usual time nor its history.

## Other rules
- A tab is idle after a minute with no scroll, key, pointer or touch, or whenever a pause doesn't
  end in one. A shorter absence that ends in a scroll looks just like slow reading, so no paragraph
  is judged on a few readers. Someone who stares at one screen for longer isn't measured there.
  A stretch just before `hidden 0` is idle too, so nobody gives up at its paragraphs.
- Identical paragraphs in an article share one history.
- A paragraph is unchanged if only its spacing differs: how much space is between its words, or
  whether there's any in or beside a picture. A code block's fence lines are no part of it. Any other
  edit, even of a comma, starts new figures, and the old ones stay in its history.
- A paragraph that's removed and later restored gets its history back. A history never moves to
  another article.
- A visit counts once for a paragraph that has several copies, by the first copy that was measured.
  So giving up at a later copy than that counts for nothing. Each copy counts in its pace, and toward
  the three paragraphs that giving up takes. An earlier copy of the last paragraph isn't the last.
- A new paragraph is a rewrite of the most similar one of its kind (a code block, or anything else)
  that the same revision dropped, if they share a third of their words, leaving out common English
  ones. Here the words in a picture or a link count too. All that's in its `](…)` is one word, even with
  a title, whatever its case or spacing. In code, nothing is a link. Both halves of a split are
  rewrites of the whole, and a merge is a rewrite of its closest part.
- In SHOW and HISTORY, a rewrite is compared with the latest earlier wording that had 20 readers.
  COMPARE takes the wording that the old side has, however few read it.
- In COMPARE, each copy of a dropped paragraph has a row, with its own number and its own excerpt.
  Several new paragraphs may be matched with one old one, even one that's also still there.
- A difference of exactly 3 standard errors, or 1.96 for a rewrite, is `unclear`.
- A report for an old revision still counts, for the paragraphs that it showed.
- A heading's or an underline's marks count as words. Space after an underline is ignored, and a
  line that's indented by a tab is neither. An underline with no text right above it, or with a `#`
  heading there, is a paragraph by itself.
- A quote keeps its `>` marks where it opens, at any indent or after a list's markers, and they count
  as words. Later lines may repeat all, some or none of them. Going deeper, or parting a quote with a
  line of nothing but marks, adds a mark and is an edit. So is `> a` in place of `>a` on its first line.
  A `>` that closes an `<img`, `<a` or `</a` tag opens no quote, even at the start of a line. As in
  Markdown, a list's item that leaves out a quote's marks ends that quote.
- Words are counted at spaces and at the edges of pictures, so a period just after one is a word,
  and so is a whole passage of Chinese. No paragraph's usual time is under a second.
- As in Markdown, a backslash makes the next mark plain text, and backticks make code only if a run
  of just as many follows. A picture that's never closed is words, and one in another's text is part
  of that one. Unlike in Markdown, a target may have spaces, as `{{ site.url }}/a.png` does.
- An opening fence may be indented, or follow a list's markers, which add no words. As in Markdown, a
  fence that's indented four columns more than it doesn't close its block. Unlike in Markdown, a
  block that's never closed lasts to the article's end even in a list, and one in a `>` quote is prose.
- A visit's first or last screen may be an idle one. Where a visit says nothing of a paragraph below
  the top of its last screen, that time goes to no other, and a later copy may count in its place.
- A return takes at least a second. Going back to a paragraph that was only skimmed isn't one.
- A screen passes a paragraph only if that had been read before the stretch began. If several screens
  pass it, rereading starts at one that shows more of it than the least of them did.
- After a break, a paragraph that had been read gets no more time, and one that had only been
  skimmed is measured afresh. A visit has one pace, so what's first read after a break can change
  whether the reader was slow before it. Someone who comes back from a break and then leaves can
  still give up, even at a paragraph that they'd read before it, so long as it wasn't left idle.
- A report is dropped whole if any line is bad, if it names a revision or shows a paragraph that
  doesn't exist, or by rule 10. The visit's earlier report still stands.
- A paragraph at 0% may be out of order, repeated, on a `hidden` line or past the revision's end.
  Its number still has to be a whole one from 1 to 1,000.
- Of two reports that cover the same length of a visit, the one in which more happened stands. That
  counts each stretch, and an `active` one twice. If they're level, one that ends in an `active`
  stretch beats one that ends in `hidden 0`. Otherwise the first to arrive stands, as does one that was
  saved by a build without that rule.
- While 500,000 visits are remembered, reports of new ones are dropped and counted as `no_room`. So
  is every datagram while the data is within 88 MB of 70% of the memory limit, since the rest is
  kept for the author.
- A report that can't be saved, as on a full disk, is logged and dropped.
