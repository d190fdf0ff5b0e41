# Where Readers Slow Down

This is a server for the author of a blog who wants to know which of her explanations make people
struggle. It collects anonymous scroll reports, and shows which paragraphs people skim, read slowly,
go back to or give up at. It follows each paragraph through edits, and says whether a rewrite helped.

Her pages make the reports, and her web server forwards them over UDP. Those two parts aren't included
here. She publishes each article's Markdown to the collector, and asks it for the figures, over TCP.

An author should read from [Try it](#try-it) to [Limits](#limits), and whoever writes the page needs
[Reports](#reports). After those come [the exact rules](#the-exact-rules),
[what's proved and what's only tested](#how-sure-it-is), and a map of [the code](#the-code).

## Try it

Build the collector, and start it with a new folder for its data.

```sh
stet build
tmp/main --reports 127.0.0.1:7001 --author-port 7000 --data data
```

In another terminal that runs bash, **publish an article.**

```bash
ask() { { cat; printf '\nQUIT\n'; } >&3; cat <&3; } 3<> /dev/tcp/127.0.0.1/7000
publish() { { echo "PUBLISH monads $(wc -c < post.md)"; cat post.md; } | ask; }

printf '# Monads\n\nA monad is a monoid in the category of endofunctors.\n' > post.md
publish
```

```text
OK 1
revision 1 paragraphs 2
```

**Collect some reports.** It takes twenty readers to judge a paragraph, so this makes them up. Each
gives the heading a second, and the next paragraph six, which is far more than its ten words should
take. So SHOW calls it `hard`.

```bash
visits() {  # The arguments are the revision, and the milliseconds spent on its second paragraph.
  for id in {1..20}; do
    report=$(printf 'scroll/1 monads %s reader%s\nactive 1000 1\nactive %s 2' "$1" "$id" "$2")
    cat <<< "$report" > /dev/udp/127.0.0.1/7001
  done
  sleep 1
}

visits 1 6000
ask <<< 'SHOW monads'
```

```text
OK 3
#  readers  skimmers  slow  returned  left  struggled  time  usual  verdict  rewrite  paragraph
1       20         0    0%        0%    0%         0%  1.0s   1.0s  fine     -        # Monads
2       20         0  100%        0%    0%       100%  6.0s   2.5s  hard     -        A monad is a monoid in the cate…
```

**Rewrite it, and see whether that helped.** The next twenty readers take only three seconds.

```bash
printf '# Monads\n\nA monad chains steps together, much as a monoid joins values.\n' > post.md
publish
visits 2 3000
ask <<< 'COMPARE monads 1 2'
```

```text
OK 1
revision 2 paragraphs 2
OK 3
#  was  change     old_readers  old_struggled  new_readers  new_struggled  effect   paragraph
1    1  same                20             0%           20             0%  unclear  # Monads
2    2  rewritten           20           100%           20             0%  helped   A monad chains steps together, …
```

## Running it

`--reports` is the UDP address that the web server sends to, and `--author-port` is the TCP port for
the author's commands. Both are required. `--data` is the folder to save in, which is `data` unless
you name another. The collector runs until you stop it.

| Exit code | Meaning |
|-|-|
| 0 | It was asked to stop, as by SIGTERM. |
| 1 | It failed for a reason that isn't below, such as a port being in use. |
| 2 | An option is missing or isn't valid. |
| 3 | Another collector is using the data folder. |
| 4 | The data is damaged. |

**There's no sign-in.** The author's port listens only on this machine, so use an SSH tunnel from
elsewhere. Let only the web server reach the UDP port, and have it limit each client's rate, since
an anonymous report can be made up.

No address or other detail of a reader is stored. A visit's id and its times for each paragraph are
dropped two days after its last report, which leaves only the totals. That's checked every ten
minutes, and they may stay in the data folder's files for another day.

On one core it took in 10,000 reports a second for an article of 50 paragraphs, and held 500,000
such visits in 240 MB. A visit to 1,000 paragraphs takes about 24 KB, and a revision of that size
keeps 16 KB for COMPARE once it has had a visit. Set `STET_MEMORY`, as in `STET_MEMORY=1G`, if the
collector mustn't use the whole machine's memory. It turns reports away before that's full, to leave
room to publish, so give it at least 256 MB.

## The author's commands

A command is one line. The reply is `OK n` and then n lines, or `ERR name explanation`. After a line
that isn't a valid command, the connection is closed.

| Command | What it does |
|-|-|
| `PUBLISH article size` | Reads `size` bytes of Markdown, and replies with the revision's number and its count of paragraphs. If the paragraphs are those of the latest revision, nothing changes. |
| `SHOW article [revision]` | Gives each paragraph's figures, from the visits to every revision that had it. |
| `HISTORY article paragraph [revision]` | Gives the figures for each wording that led to a paragraph. |
| `COMPARE article old new` | Says what became of each paragraph, and whether fewer readers struggled with it, even if the edit left it alone. Each side is a revision, or a range such as `2-4`. |
| `ARTICLES` | Lists the articles, with their latest revisions. |
| `STATUS` | Counts the datagrams by what became of them. Look here if reports don't show up. |
| `QUIT` | Closes the connection. |

An article may have 1 MiB, 1,000 paragraphs and 1,000 revisions. Its name is up to 200 characters of
ASCII with no spaces.

Paragraphs are numbered from 1, and the page has to number them in the same way, so publish only
what it shows. **Remove link definitions, HTML comments and front matter before you publish.** They'd
take numbers, and with one at the end, those who finish the article would seem to give up.

A paragraph keeps its figures when it moves, and [nearly always](#what-counts-as-an-edit) when only its
wrapping or spacing changes. Any other edit, even of a comma, starts new figures, and the old ones stay
in its history.

## Reading the figures

| Column | What it says |
|-|-|
| `usual`, `time` | These are the time that the paragraph should take, and the average that it got. |
| `readers`, `skimmers` | Skimmers gave it under 40% of the usual time, and readers gave it more. But anyone who gave up there is a reader. |
| `slow` | This share of the readers took too long the first time through, for their own pace. |
| `returned` | This share went back to it, and gave it another 25% of the usual time in rereading. |
| `left` | This share gave up there. |
| `struggled` | This share did any of those three. Each reader counts once. |
| `verdict` | It's `hard` if a third of at least 20 readers struggled, and `skimmed` if most of at least 20 visitors skimmed it. Otherwise it's `fine`, or `too_few` with under 20 readers. |
| `rewrite`, `effect` | These compare the share who struggled before and after an edit. They say `helped` or `hurt` if the change is more than chance, and otherwise `unclear`, or `too_few` unless both sides have 20 readers. |

Time is shared among the paragraphs on screen by how much of each there was to read. Scrolling
doesn't show where the eyes are, so a hard paragraph raises its neighbors' figures too. Read a run
of `hard` rows as one passage.

## Limits

The thresholds have been tried on simulated readers, and not on real ones. Some of the words below
have a precise meaning, which [the exact rules](#the-exact-rules) give.

### The start and end of an article
- **A hard paragraph on the first screen can be missed.** A report can't tell slow reading there from
  the time that it takes to start scrolling, so it takes more to be slow. With simulated readers, each
  of the top three paragraphs stayed `fine` when it took three times as long. So moving a hard
  paragraph onto the first screen may say `helped`, and moving it off may say `hurt`.
- **Skimming below the top of the last screen isn't seen,** since a report can't tell it from a
  paragraph that the reader never reached, or had no need to scroll. So an article's last paragraphs
  may stay `too_few`, or be judged only by their slower readers.
- **An ending that few scroll to, such as footnotes, looks like giving up.**
- **A glance at the first screen can count as giving up.** Its time is shared among all that's there, so
  eight seconds on five short paragraphs counts as reading them, and as giving up at the third.

### Pace and rereading
- **Making most of an article easier at once may look like faster readers,** since each reader's pace
  comes from the article itself.
- **Going back to a paragraph is rereading only if it had been passed.** If half of it or more stayed on
  screen, or the reader only went up from it, a report can't tell a second reading from a long first
  one, so it can count as slow. And any time on screen after going back counts as rereading, so a
  paragraph that only shares that screen can look returned to.

### Idle tabs
- **A short absence that ends in a scroll looks like slow reading,** which is why no paragraph is judged
  on a few readers. And someone who stares at one screen for over a minute isn't measured there.
- **A reader who leaves the tab idle or hidden, and never comes back, isn't seen to give up,** since an
  idle tab is never evidence of a difficult passage.
- **Leaving one paragraph idle can make a reader slow at others,** since it drops out of their pace.
- **Whenever fewer than five paragraphs set a visit's pace, slow starts at 150%.** So someone who
  takes twice the usual time over five is slow at none, but is slow at the first four if the tab is
  then left idle on the fifth.

### What counts as an edit
- **Spacing that changes what the Markdown means is an edit,** and starts new figures. That's making
  or unmaking a heading, wrapping a fence onto the start of a line, indenting a closing one by four,
  parting a quote with a lone `>`, or writing `![a] (b)` for a picture. It goes unseen if each
  paragraph keeps its words and pictures and stays in or out of a fenced block, as when a lone
  `# Title` is indented by four spaces.
- **Putting a space or a line break where there was none is an edit,** as in Chinese or a table, unless
  it's in or beside a picture.
- **Indenting code, or naming another language after its fence, is no edit.** So mending a Python
  sample's indentation makes no revision, and you can't see whether it helped.
- **In matching rewrites, the whole target in a link's or a picture's `](…)` is one word.** So a picture
  with no text isn't a rewrite if its file is renamed, and two short paragraphs can still be matched by
  the very same target. An address that's written any other way, as in `<img src=…>`, still counts as
  several words.

### Reports that are lost or counted twice
- **A visit counts once only while it's remembered,** since the readers' privacy comes first. A
  report that comes over two days after its last one counts again, whether it's a replay or from a
  laptop that slept.
- **A report of a page that's been open for over a day is as if it were lost.** The visit's earlier
  report stands, even for a paragraph that the later one shows was left idle.
- **When there's no room, new reports are turned away,** and no visit is forgotten early. That's when
  memory is short, or for new visits, when 500,000 are remembered. So a flood of made-up reports can
  shut out real ones for two days. STATUS counts them as `no_room`.
- **Of two reports that differ only by a final `hidden 0`, the one that has it stands,** since nothing
  says which was sent last. So when the page is hidden, have it report the stretch that this ends as
  `quiet`, or its closing report won't count.

### Data from an older build
It still opens, but **the build that saved it may not be able to open it again afterwards.**
- **Figures stay as they were judged,** so comparing with them may wrongly say `helped` or `hurt`, in
  SHOW or in COMPARE. They may be from before today's rules for the first and last screens and for
  rereading. Those from before giving up was counted have fewer strugglers, so an edit may seem to
  have `hurt`. The oldest were judged with slow from 150% for everyone. Those stay in SHOW and
  HISTORY, but are on neither side of COMPARE.
- **A later report of a saved visit replaces the earlier one,** as usual. It's judged by today's rules,
  and counts in COMPARE too.
- **A revision keeps its paragraphs, their numbers and what they were matched with,** even if today's
  build would split or match it differently. If it splits differently, publishing that text again makes
  a new revision, whose parts are matched as any rewrites are. A quote that was saved on several lines
  starts afresh once in that way.

## Reports

A report is one datagram of text, and gets no reply.

    scroll/1 monads 2 k3Jx9aQe
    active 4200 1 2 3:40
    active 9000 2:10 3 4
    quiet 1500 3 4 5:75
    hidden 60000

The first line has the article, the revision that the page shows, and an id of up to 64 characters
that the page makes up at random each time it's loaded. Each later line is a stretch in which the
screen stood still. It has a kind, a length in milliseconds, and the paragraphs on screen in order,
where `3:40` is 40% of the third.

A time or a percentage may end in a point and one or more digits, and that fraction is dropped before
any other rule or limit applies. A percentage is then at most 100, and a paragraph at 0% is read as
if it weren't listed. Other numbers are whole. None has a sign or an exponent, so write them with
`toFixed`, since JavaScript prints a tiny number as `1e-7`.

| Kind | Meaning |
|-|-|
| `active` | The reader ended it, by a scroll, a key, the pointer, a touch or leaving the page |
| `quiet` | Something else ended it, such as the tab being hidden, or it's still going on |
| `hidden` | The page wasn't visible, so it lists no paragraphs |

A page may report as often as it likes, and each report has the whole visit so far. The one that it
sent last counts, in whatever order they arrive. A report for an old revision still counts.

Have the page report as soon as it's hidden, ending in `hidden 0`. When the reader closes or leaves
the page, have it end in an `active` stretch instead, with no `hidden` one after it, or they can't
be seen to give up. That report counts even if it comes in the same millisecond as the one of being
hidden. To keep within a datagram, end a stretch at most about once a second.

## The exact rules

NOTES.md has the rules that must always hold, and some finer points than these.

### Paragraphs

Blank lines separate paragraphs, and a fenced code block is one. Outside such a block, two kinds of
line need no blank line, if they're indented by at most three spaces:
- A **heading** starts with one to six `#`, and then a space, a tab or the line's end. It's a
  paragraph by itself.
- An **underline** is nothing but three or more `=`, or three or more `-`. It's the last line of its
  paragraph.

A list or a quote stays one with the text that it touches. A quote is the same paragraph, with the
usual time that it has on one line, however it's wrapped and whichever of its later lines repeat
the `>`. As in Markdown, a fence doesn't close a block if it's indented four columns more than the one
that opened it.

A paragraph's **usual time** is ten seconds for each picture, plus its other words at 240 a minute, or
120 in a code block.

A **picture** is `![text](target)` or an `<img …>` tag, anywhere but between backticks or in a
fenced block. Its own text adds no words, and nor does a link that wraps only it, whether that's
`[…](target)`, `[…][label]` or `<a …>…</a>`. Any other way of showing one, such as `![text][label]`
or `<svg>`, counts as words. The text can't tell an icon from a diagram, so they count alike.

### Visits

- A stretch is **idle** unless it's `active` and lasts at most a minute. So is one that comes just
  after a `quiet` one or just before a `hidden` one. A visit says nothing about a paragraph that was on
  an idle screen, and rereading after a break adds no time and is no return.
- A reader has **passed** a paragraph once they've read it, and a screen lists a later one, no earlier
  one, and under half of it, or none. When a later screen shows more of it than that one did, all its
  time from then on is **rereading**. Until then, the first time through goes on.
- Being slow is judged by the reader's own **pace**. Each paragraph that a visit read, and didn't skim
  or leave idle, took a percentage of its usual time, rounded down. With five or more, the pace is
  their median (the higher of two middles), but at least 80%, and slow is from four thirds of it.
  With fewer, slow is from 150%.
- A visit's **first screen** and **last screen** are its first and last stretches that list any
  paragraph. On the first, a paragraph other than the top one is slow only from twice the pace, or from
  225% in place of 150%. On the last, again leaving out the top one, the visit says nothing of a
  paragraph where it would count as a skimmer.
- A visit **gave up** if it read at least three paragraphs, counted as for its pace, and never had its
  revision's last paragraph on screen. It gave up at the middle paragraph of its last screen, or the
  later of two middles. But if that paragraph was ever on an idle screen, it gave up nowhere.

### Comparing revisions

In SHOW and HISTORY, a rewrite is compared with an earlier wording of its paragraph. It has `helped` or
`hurt` if the change in the share who struggled is significant at 95%.

In COMPARE, a side has the paragraphs of its last revision, and their figures are for those same words,
from visits to that side's revisions only. A backward range, or an old side that doesn't end before the
new one starts, is `ERR bad_range`.

Each new paragraph has a row, and **was** is the old one that it's matched with, or its first copy.
**change** is the first of these that fits:
1. `same`: the old side has it unchanged.
2. `rewritten`: the old side has one of its earlier wordings, as HISTORY gives them. The latest is
   taken.
3. `rewritten`, as after a revert: it's an earlier wording of an old paragraph. The first is taken.
4. `added`.

Then each old paragraph whose words weren't matched has a `dropped` row. **effect** is judged as SHOW's
rewrite is. But `same` rows are so many that some would pass by chance, so they have to differ by more
than 3 standard errors.

## How sure it is

What's called proved here is checked by Stet's prover, for every input. The rest is only tested, on
chosen and generated cases. `stet prove` runs the proofs, and `stet test --scripts` runs the tests.

**Proved about a visit,** once its report has been parsed:
- It adds no more time to the paragraphs than its page was visible. If it had no idle stretch, all of
  its time with a paragraph on screen is shared out. But later copies of a paragraph lose theirs, and
  so does one that it would have skimmed below the top of its last screen.
- It says nothing of that one, and is measured at just the others that it showed and never left idle.
  Their time, and whether they were skimmed, slow, returned to or given up at, match a second, plainer
  writing of the rules.
- It gives up at one paragraph at most, as the report that counts for it says, and nowhere if it had
  the last paragraph on screen. Where it's counted as giving up, it's one reader who struggled.
- It gives up nowhere if its last screen was idle. Idling on the same screens never makes it give up
  where it hadn't. But someone who comes back from a break and then leaves can give up.
- Someone who reads five or more paragraphs, all at one pace by their shares of the time, is slow at
  none. A share needn't be the time that their eyes spent there.
- Once a reader goes back to a paragraph that they'd passed, its first time through gets no more time.
  So rereading never counts toward being slow, or toward their pace.
- A paragraph that was left idle has no part in the pace. But leaving it out can make the reader
  slow at others.
- How long a tab was idle makes no difference. Rereading after a break adds no time or return to a
  paragraph that had been read, and time from before and after a break is never added together.

**Proved about counting reports:**
- While a visit is remembered, it counts once, by the report that goes furthest into it. NOTES.md
  gives the rule for two that cover the same time.
- A report that has been parsed is refused only if an earlier one of its visit went as far, if its
  revision or one of its paragraphs doesn't exist, if it's too old, or if there's no room. Then it
  changes no paragraph's figures.
- What a visit shows of a paragraph goes to the figures for those words, and to no others. Of
  identical paragraphs, only the first that was measured counts.
- In COMPARE, a report counts only for the revision that it names. It changes the readers and
  strugglers there just as it does in SHOW, unless it replaces a visit saved before there was a
  COMPARE. Forgetting a visit changes neither.
- A time or a percentage is never rounded up.
- No datagram can crash the parser. Counting a report can't crash and lose those that are saved with
  it, short of a total passing 2^56.

**Proved about articles:**
- Publishing changes no figures, and each paragraph gets those kept for its words, wherever it
  stands. It never changes what an earlier wording is a rewrite of.
- An article within the limits isn't refused unless it can't be saved, and the reply is `OK` only
  once the store has confirmed it. A published revision is never changed or removed.
- Every published paragraph has a history, and that never goes round in a circle.
- SHOW has a row for each paragraph, and HISTORY one for each of its wordings, made from the figures
  kept for those words. A paragraph is `hard` just when a third of at least 20 readers struggled.
- COMPARE's sides never overlap, and a row's counts are for those words, from just that side's
  revisions. Each new paragraph is matched in order, and is `same` just when the old side has its
  words. No old paragraph's words are left out. An effect is `too_few` just when a side has under 20
  readers.
- Each picture that's found gets ten seconds, and the other words get their time. The simplest forms
  of `![text](target)` and `<img …>` are always found, in any order, among words with no brackets,
  tags, escapes or code.
- Headings and underlines are found just as described above. Lines of prose make the same paragraph
  under a heading as between blank lines, whatever the headings beside them say.
- Rewrapping or spacing the same words gives the same paragraphs, unless it adds or removes a blank
  line or a fence, or makes, unmakes or rewraps a heading or an underline. A word here is whatever
  stands between spaces, apart from the `>` marks that carry on a quote, however many of them a line
  repeats. Only the first of the rewrapped lines may open or end a quote.
- Space in or beside a picture changes neither a paragraph's history nor its usual time, so long as
  the same pictures are found.

The proofs take the word of Stet's libraries, including that its store keeps what it has confirmed.
Those about saved data start from an empty data folder, and nothing checks an older one against them.

**Everything else is only tested.** That includes:
- Getting a datagram or a command to the proved code, and the reply back. What a datagram parses to,
  such as leaving out paragraphs at 0%.
- That the report which counts is the one that the page sent last, even as it's closed.
- That a steady reader is neither slow nor a skimmer on a screen of several paragraphs.
- Telling what's a word or an opening fence, how far a fence is indented, and where a quote opens or
  ends. Finding any other picture, such as one with a title or a link. That any other edit starts new
  figures.
- Which paragraph a rewrite or a revert is matched with, including that a target is one word, and
  whether an edit `helped` or `hurt`.
- Percentages, averages, the other verdicts, the usual, rewrite and paragraph columns, and laying out
  the tables.
- Which visits are forgotten after two days, turning reports away when memory is short, and surviving
  crashes and a full disk.

## The code

| In src/ | What's there |
|-|-|
| main, talk, intake | Starting up, the author's connections, and the UDP socket |
| splitting, fences, quotes, margins | Splitting Markdown into paragraphs, and the marks that begin its lines |
| paragraphs, pictures | A paragraph's fingerprint and usual time, and finding its pictures and targets |
| rewrites, articles, changes | Matching rewrites, the stored revisions, and pairing up two revisions' paragraphs |
| report, attention | Parsing a report, and what one visit shows |
| tally, evidence, visit | A paragraph's totals, verdict and effect, the stored totals, and which of a visit's reports stands |
| state, views, names, refusal | All that's saved, the replies, and the protocols' small types |
| specs/ | The terms, slow models and lemmas that the claims use, and the claims that compare two calls |
| scenes/ | Tests of the whole collector on a simulated machine, with their helpers in main.tests and shorthand.tests |

A module's own tests are beside it. The scripts in test/ run the built program, on the largest inputs,
on older builds' data and on the example above.
