# Reviews

## 2027-01-09, at f426870

I ran the built collector over its sockets, and found three bugs.

Below, A to F are the ticket's six paragraphs, each with a usual time of 2.0s. `2 6` stands for
`active 2000 1 / active 6000 2`, and ` / ` for a new line. Each case has a fresh article of
A B C D E F, unless it says otherwise, and twenty visits that report alike.

### Bugs, worst first

**1. After a jump back, reading on again counts as the first time through.** So a hard paragraph is
called `fine`, and easy ones slow. A reader jumps with the Home key or a link, or with any flick that
fits between two stretches.
- Input: `2 2 2 2 2 4 / 2 2 2 2 2`, which is slow at F and then reads A to E again from the top.
  - Right: F has slow 100% and is `hard`, as it is for `2 2 2 2 2 4` alone. README.md says that the
    slow "took too long the first time through", and the ticket on pace takes the pace from that too.
  - Seen: F has slow 0% and struggled 0%, and is `fine`. Only A has returned 100%.
- Input: `2 2 2 2 2 2 / active 2000 2 / active 2000 3 / active 2000 4`.
  - Right: slow 0% everywhere. Every paragraph took just its usual time, each time, and rule 13 says
    that such a reader is slow at none.
  - Seen: C and D have slow 100% and returned 0%. With `active 0 5 / active 0 4 / active 0 3` put
    before the second reading, they have slow 0% and returned 100%.

**2. The report that a page sends on closing can lose to the one that it sent on being hidden.** Then
the reader isn't seen to give up. README.md asks for both reports, and a tab that's closed is hidden
at the same moment, so they can cover the same milliseconds. I had no browser to see how often.
- Input: each visit reports `2 2 2 / quiet 2000 4 / hidden 0`, and then `2 2 2 2`.
- Right: D has 20 readers and left 100%, and is `hard`. README.md says of a page's reports that "the
  one that it sent last counts, in whatever order they arrive".
- Seen: STATUS counts the second reports as `repeated`, and D has 0 readers and is `too_few`. It's
  `hard` if the same two reports arrive the other way round, or if the second ends in
  `active 2005 4`. It also has 0 readers if the first report is `2 2 2 2 / hidden 0`. NOTES.md's rule
  for ties gives these answers, so that rule and README.md's promise can't both stand.

**3. Rewrapping a quote starts its figures afresh, and can change its usual time.**
- Input: publish `> A closure captures its nearby / > variables by reference.`, with visits of
  `active 6000 1`. Then publish `> A closure captures / > its nearby variables by reference.`, or
  the same quote on one line, as an editor or a formatter would.
- Right: it's still revision 1, with 20 readers and `hard`. The Markdown means the same, and rule 7
  says that wrapping changes neither a paragraph's usual time nor its history.
- Seen: revision 2, with 0 readers and `too_few`, shown as a rewrite. On one line, usual goes from
  2.5s to 2.3s. Figures also start afresh when a passage of Chinese gets a line break, and when a
  table's row `|a|b|` is padded to `| a | b |`.

### For the owner to decide

These follow README.md or NOTES.md, but could mislead you.
1. **Should a hidden tab be able to make other paragraphs `hard`?** `2 2 2 3 3 3` is slow at none, but
   with `hidden 0` after it, D and E are `hard`, since F drops out of the pace. README.md's limit
   names only the case with under five left, where `4 4 4 4 4 / hidden 0` makes A to D `hard`.
2. **Should a break, or a report that's too old, be able to end in giving up?** D is `hard` with left
   100% in each of these, which sit badly with rule 3:
   - `2 2 2 2 / active 600000 5 / active 1000 4`, which comes back, glances up and closes the tab.
   - `2 2 2 2 / quiet 3600000`, which is left idle with no paragraph on screen.
   - `2 2 2 2`, and then that report with `hidden 86400000`, which is dropped as `too_old`.
3. **Should the slowest readers vanish?** Twenty gave a paragraph of 200 words 50s, and twenty gave it
   100s without scrolling. It has 20 readers and slow 0%, and is `fine`. Likewise `2 2 2 61` gives up
   nowhere, and nor does `2 2 2 2 / hidden 0`, which is NOTES.md's open question.
4. **Should link definitions be a paragraph?** With `[rust]: https://example.com/` after F, readers who
   finish the page make F `hard`, with left 100%. You have to strip them before you publish, and
   nothing warns you. A footnote that nobody scrolls to does the same.
5. **Should giving up at a repeated paragraph count?** In A B C B E F, `2 2 2 2` leaves left at 0%
   everywhere. A second `---` swallows those who leave at it in the same way.
6. **Should a revert cut a history?** Publish B, B2, B again and then another rewrite of B. HISTORY
   leaves out B2, and `COMPARE 2 4` has `added` and `dropped` rows, with no effect.
7. **Should these get a fairer usual time?** `![The stack][stack]` has 1.0s, so ten seconds on it is
   `hard`. So has any passage of Chinese, however long.
8. **Should a mostly hard article look `fine`?** `2 4 4 4 4 2` is slow at none, and when a new revision
   brings it to `2 2 2 2 2 2`, COMPARE has 0% on both sides.
9. **What should a page send once its visit outgrows a datagram?** At a stretch a second, with six
   paragraphs on screen and fractions, I work that out as 24 minutes. README.md doesn't say.

### Tried, and nothing found
- 10,000 random visits to 150 articles, with copies, fractions, and shuffled and repeated reports,
  through `kill -9`. SHOW's and COMPARE's counts, verdicts and effects matched a model in Python. I
  wrote that after reading the code, so it shares bug 1.
- 20,000 jumbles of Markdown and 20,000 mangled datagrams. CRLF, a byte order mark, HTTP sent to the
  author's port, and a PUBLISH that's cut short or too large.
- Articles with a megabyte of unclosed or nested marks, each published in under 0.1s. With 1,000
  revisions that each rewrite 1,000 paragraphs, SHOW took 1.3s and COMPARE up to 2.2s.
- Eight authors publishing at once, a second collector on the same data, and data reached through a
  link, cut short, damaged, replaced while in use or out of room. No confirmed revision was lost
  without an error.
- Floods up to `no_room` in 256 MB and 512 MB, and then restarting and publishing in the same memory.

I didn't try forgetting a visit after two days.

## 2027-01-09, at 5993240

I looked where the review above didn't, above all at screens that overlap as real ones do, and found
two more bugs. The notation and the twenty visits are as above, and the numbers carry on from there.
The code hasn't changed since, so bugs 1 to 3 and questions 1 to 9 are still open.

### Bugs, worst first

**4. Readers who never slow down make the bottom of the first screen `hard`.** Then an edit that moves
other paragraphs there is said to have `helped` or `hurt`.
- Input: twenty different paragraphs of 40 words, each with a usual time of 10.0s, on a screen that
  holds six. Each reader takes just 10s over each, and scrolls by one on reaching the bottom:
  `active 60000 1 2 3 4 5 6 / active 10000 2 3 4 5 6 7`, and so on to `active 10000 15 16 17 18 19 20`.
  - Right: nothing is slow or `hard`. Rule 13 says that someone who reads five or more paragraphs, all
    at one pace, is slow at none.
  - Seen: 4, 5 and 6 have slow 100% and are `hard`, and 19 and 20 are `skimmed`.
- Input: publish it again with three such paragraphs added at the top, and have it read the same way.
  - Right: `COMPARE 1 2` has no `helped` or `hurt`, since every paragraph took 10s on both sides.
  - Seen: the old 1 to 3 go from 0% to 100% and are `hurt`, and the old 4 to 6 are `helped`.
- With A to F, `active 8000 1 2 3 4 / active 4000 3 4 5 6` is such a reader, and makes C and D `hard`.

A mixed audience doesn't even it out. I sent 200 readers modeled on those of src/tally.tests, each at
a steady pace, with no hard paragraph. Unlike those, mine stopped scrolling at the article's end, and
moved the pointer often enough never to be idle. Each paragraph had 30 words, in three lines. On
screens of 25 to 40 lines, paragraphs 8 to 12 of twenty were `hard`, with slow from 50% to 69%, and so
were 9 to 11 of forty. On the test's 12 to 25 lines, 5 and 6 of ten were, but none of twenty or forty.

The time is shared just as README.md says, and rule 13 holds of those shares, but not of the reader.
README.md warns only that a hard paragraph raises its neighbors' figures, and here there is none. It
even says that trouble in the first paragraph shows further down, which points you to the wrong cure.

**5. Going back to a paragraph isn't a return if any of it was still on screen.** So a paragraph that
everyone rereads can be `fine`. Unlike in bug 1, it's the very paragraph that the reader went back to.
- Input: six different paragraphs of 80 words, each with a usual time of 20.0s, and
  `20 20 / active 20000 2:1 3 / active 6000 2 / active 20000 4 / active 20000 5 / active 20000 6`.
  The reader scrolls on until 1% of the second is left, and then scrolls back to it alone for 6s.
  - Right: the second has returned 100% and is `hard`, as it is with `2:0.9` in place of `2:1`.
    README.md says that those who returned "scrolled back up and gave it another 25%".
  - Seen: it has returned 0% and struggled 0%, and is `fine`.
- Input: `2 2 / active 2000 2:1 3 / active 2000 2 / active 2000 4 / active 2000 5 / active 2000 6`.
  - Right: B has slow 0% and returned 100%, as it has without the `2:1`. Slow is for the first time
    through.
  - Seen: B has slow 100% and returned 0%.

### For the owner to decide

10. **Should someone who never scrolls be able to give up?** With twenty paragraphs of 16 words,
    `active 8000 1 2 3 4 5` is a look at the first screen for eight seconds. It counts as reading five
    paragraphs, and makes the third `hard`, with left 100%. That's the ticket's rule, but an article
    that many people glance at and close will have a `hard` row there, whatever the row says.
11. **Should code that's indented, and not fenced, be timed as code?** README.md says 120 words a
    minute "in a code block". Ten words of code have 5.0s in a fence, and 2.5s when indented by four
    spaces, so `active 5000 1` is `fine` for one and `hard` for the other. And if indented code shows
    a lone fence, the rest of the article becomes one paragraph, with no warning.
12. **Should an HTML comment be a paragraph?** `<!-- more -->` takes a number though no page shows it.
    A comment after F makes those who finish give up at F, as link definitions do in question 4.
13. **Should these edits keep their history?** Changing one word in a sentence of Chinese gives `added`
    and `dropped`, and so no effect. So do `## Closures` to `## Closure`, and `What is this?` to
    `What is that?`, which has only common words. Yet two unrelated pictures are `rewritten` if their
    addresses both start with `https://blog.example.com/images/2027/`.
14. **Should STATUS say more about reports that don't show up?** `2 2 2 / hidden 86400001`, from a tab
    that was hidden for over a day, is `malformed` and not `too_old`, so the page seems to have a bug.
    And what the system drops is counted nowhere: of 1,000 reports of 15 KB sent at once, it had 176.

### Tried, and nothing found
- Forgetting after two days. A scratch copy of the program saved visits dated 49 hours back, up to
  `no_room`: 500,000 small ones, and in another run 20,846 large ones in 256 MB. The real program
  forgot them ten minutes after it started, and SHOW and COMPARE didn't change. As many new visits
  then fitted, and the old ids left the files when the log was next rewritten.
- One data folder taken through the builds of c9c18d4, 96fb2ea and today, with the same visits
  reporting to each. Pictures and code kept their figures, and nobody counted twice.
- 200 reports of 15 KB a second while COMPARE ran over 300 revisions of 1,000 paragraphs, and 2,000 of
  2 KB a second by themselves. None was lost. An empty datagram, and one of 65,499 bytes.
- 2,000 PUBLISH commands sent at once on one connection. A megabyte in which 1,000 rewrites all share
  their words with 1,000 originals, which took 0.2s.
- Either port in use, and starting with `[::1]` or `localhost`. An empty code block, and control
  characters in an excerpt.

I had no browser or real readers, and didn't wait the day within which the files are to be rewritten.
