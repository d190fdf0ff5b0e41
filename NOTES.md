# Notes

## Rules that must always hold
1. The time shared among paragraphs never exceeds the time the page was visible, whatever fractions
   and slivers it reports.
2. An unchanged paragraph keeps its history when it moves, even to or from a heading, and when a
   heading beside it is reworded.
3. A tab left idle is never taken as evidence of a difficult passage. A paragraph that was left idle
   has no part in a reader's pace, and nobody gives up at it.
4. A visit counts once, however often and in whatever order its reports arrive, for as long as it's
   remembered. The readers' privacy comes first, so that's two days after its last report. A report
   of a page that's been open for over a day is as if it were lost.
5. A revision that the author was told is published is never lost or changed.
6. A picture gets its ten seconds, and the words beside it get theirs, in whatever order they stand.
7. Wrapping or spacing a paragraph differently changes neither its usual time nor its history. That
   includes rewrapping a quote, indenting code and naming another language after its fence. But
   spacing that changes what the Markdown means is an edit. Making or unmaking a heading is one only
   where it changes the paragraphs.
8. No number of reports can take the memory that the author needs to publish. When there's no room,
   new reports are turned away, and no visit is forgotten early.
9. In COMPARE a visit counts only for the revision that its page showed. Apart from figures saved
   before there was a COMPARE, a wording's figures over all revisions add up to SHOW's, even after
   the visits are forgotten.
10. Someone who reads five or more paragraphs, all at one pace by their shares of the time, is slow at
    none.
11. Time spent rereading never counts toward being slow, or toward a reader's pace.
12. A visit gives up at one paragraph at most, and only as the report that counts for it says. Someone
    who had the last paragraph on screen gave up nowhere.

## Other rules
These are the ones that neither SPEC.md nor README.md gives.

### Markdown
- Words are counted at spaces and at the edges of pictures, so a period just after one is a word,
  and so is a whole passage of Chinese. The marks of a heading, an underline or a quote's opening
  are words too. No paragraph's usual time is under a second.
- Space after an underline is ignored, and a line that's indented by a tab is no heading or
  underline. An underline with no text right above it, or with a `#` heading there, is a paragraph
  by itself.
- A quote opens at any indent, or after a list's markers. Going deeper adds a mark and is an edit, and
  so is `> a` in place of `>a` on its first line. A `>` that closes an `<img`, `<a` or `</a` tag opens
  no quote, even at the start of a line. As in Markdown, a list's item that leaves out a quote's marks
  ends that quote.
- An opening fence may be indented, or follow a list's markers. Neither those nor the fence lines are
  part of the block. Unlike in Markdown, a block that's never closed lasts to the article's end even
  in a list, and one in a `>` quote is prose.
- As in Markdown, a backslash makes the next mark plain text, and backticks make code only if a run
  of just as many follows. A picture that's never closed is words, and one in another's text is part
  of that one. Unlike in Markdown, a target may have spaces, as `{{ site.url }}/a.png` does.

### Histories
- A paragraph that's removed and later restored gets its history back. A history never moves to
  another article.
- Identical paragraphs in an article share one history, in which a visit counts once, by the first
  copy that it says anything of. So giving up at a later copy than that counts for nothing. Each copy
  counts in its pace, and toward the three paragraphs that giving up takes. An earlier copy of the
  last paragraph isn't the last.
- A new paragraph is a rewrite of the most similar one of its kind (a code block, or anything else)
  that the same revision dropped, if they share a third of their words, leaving out common English
  ones. The words in a picture or a link count too. A target's one word includes its title, whatever
  its case or spacing, and nothing in code is a link. Both halves of a split are rewrites of the
  whole, and a merge is a rewrite of its closest part.
- In SHOW and HISTORY, a rewrite is compared with the latest earlier wording that had 20 readers.
  COMPARE takes the wording that the old side has, however few read it. A difference of exactly 3
  standard errors, or 1.96 for a rewrite, is `unclear`.
- In COMPARE, each copy of a dropped paragraph has a row, with its own number and its own excerpt.
  Several new paragraphs may be matched with one old one, even one that's also still there.

### Visits
- A visit's first or last screen may be an idle one. Where a visit says nothing of a paragraph below
  the top of its last screen, that time goes to no other.
- A return takes at least a second. A screen passes a paragraph only if that had been read before the
  stretch began. If several screens pass it, rereading starts at one that shows more of it than the
  least of them did.
- A paragraph that had only been skimmed before a break is measured afresh after it. A visit has one
  pace, so what's first read after a break can change whether the reader was slow before it. Someone
  who comes back and then leaves can give up even at a paragraph that they'd read before the break.

### Reports
- A report is dropped whole if any line is bad, or if it names a revision or shows a paragraph that
  doesn't exist. The visit's earlier report still stands. One that can't be saved, as on a full disk,
  is logged and dropped.
- A paragraph at 0% may be out of order, repeated, on a `hidden` line or past the revision's end.
  Its number still has to be a whole one from 1 to 1,000.
- Of two reports that cover the same length of a visit, the one in which more happened stands. That
  counts each stretch, and an `active` one twice. If they're level, one that ends in an `active`
  stretch beats one that ends in `hidden 0`. Otherwise the first to arrive stands, as does one that was
  saved by a build without that rule.
- Memory is short while the data is within 88 MB of 70% of the memory limit. Every datagram is then
  turned away, even one of a visit that's remembered.
