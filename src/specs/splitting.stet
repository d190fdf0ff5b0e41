// A slow model of `split`, and the claims that compare two articles.
part of splitting

// `Layout` is a slow model of `split` after some lines: the blocks so far, and the one that's open.
spec data Block { kind: Kind, words: List<List<u8>> }

spec data Layout {
  blocks: List<Block> = [],
  words: List<List<u8>> = [],
  fence: Fence? = none,
  quote_depth: Size = 0,
}

// To a proof, this is none if the call doesn't return.
fn words_of(line: Str) -> List<Str>? { unicode.words(unicode.trim(line)) }

spec fn line_words(line: Str) -> [[u8]] {
  opaque

  // With a claim of its own, it's proved once not to panic, and not at each use.
  claim result.size >= 0

  // Every line passes this test. It lets a proof give one to ordinary code.
  if line.size > Size.max_items() or not is_utf8(line.bytes) { return [] }
  words = words_of(line) else return []
  words.map(word => word.bytes)
}

spec fn Layout.finished(self) -> List<Block> {
  if @fence is not none { return @blocks + [Block { kind: :code, words: @words }] }
  if @words.is_empty() { @blocks } else { @blocks + [Block { kind: :prose, words: @words }] }
}

// Whether a line is blank or opens a code block, or else closes the one that `open_fence` began.
spec fn is_edge(line: Str, open_fence: Fence?) -> Bool {
  trimmed = unicode.trim(line)
  fence = open_fence else return trimmed.is_empty() or opening_fence(line) is not none
  fence.marks.size > 0
    and fence.marks.bytes.is_prefix_of(trimmed.bytes)
    and (every byte in trimmed.bytes { byte == fence.marks[0] })
    and column_of(without_indent(line), line) < fence.column + 4
}

// Whether a line has at most three spaces, and then `mark` from `start` to `end`.
spec fn has_run(line: [u8], mark: u8, start: Int, end: Int) -> Bool {
  0 <= start <= 3
    and start < end <= line.size
    and (every i in 0..start { line[i] == ' ' })
    and every i in start..end { line[i] == mark }
}

// One to six "#", and then a space, a tab or the line's end.
spec fn has_heading_marks(line: [u8]) -> Bool {
  any start in 0..=3 {
    any end in start + 1..=start + 6 {
      has_run(line, '#', start, end) and line.get(end) is none | some(' ' | '\t')
    }
  }
}

// Three or more "=", or three or more "-", and then only space.
spec fn has_underline_marks(line: [u8]) -> Bool {
  end = line.trim_end().size
  any start in 0..=3 {
    end - start >= 3 and (has_run(line, '=', start, end) or has_run(line, '-', start, end))
  }
}

// The words that a line adds to a block, in which this fence or this many quotes are open.
spec fn own_words(line: Str, open_fence: Fence?, depth: Size) -> [[u8]] {
  line_words(if open_fence is none { unquoted(line, depth).text } else { line })
}

spec fn Layout.with_plain_line(self, line: Str) -> Layout {
  words = @words + own_words(line, @fence, @quote_depth)
  if @fence is not none { return Layout { ..self, words, quote_depth: 0 } }
  depth = unquoted(line, @quote_depth).depth
  closes_tag = depth > @quote_depth and is_in_tag(@words, @words.size)
  Layout { ..self, words, quote_depth: if closes_tag { @quote_depth } else { depth } }
}

// The line with these words is a heading or an underline.
spec fn Layout.with_marked_line(self, words: [[u8]], is_heading: Bool) -> Layout {
  last = if is_heading {
    Layout { blocks: @finished(), words }
  } else {
    Layout { ..self, words: @words + words }
  }

  Layout { blocks: last.finished() }
}

// Whether a line does nothing but add its words to the block that's open.
spec fn is_plain(line: Str, open_fence: Fence?) -> Bool {
  not is_edge(line, open_fence)
    and (open_fence is not none or not (has_heading_marks(line) or has_underline_marks(line)))
}

spec fn Layout.with_line(self, line: Str) -> Layout {
  if is_plain(line, @fence) {
    @with_plain_line(line)
  } else if is_edge(line, @fence) {
    Layout { blocks: @finished(), fence: if @fence is none { opening_fence(line) } else { none } }
  } else {
    @with_marked_line(line_words(line), is_heading: has_heading_marks(line))
  }
}

spec fn layout(lines: [Str], count: Int) -> Layout {
  line = lines.get(count - 1) else return Layout {}
  layout(lines, count - 1).with_line(line)
}

spec fn are_blocks(found: [Paragraph], blocks: [Block]) -> Bool {
  found.size == blocks.size and every i, block in blocks {
    found[i].kind == block.kind and found[i].text.bytes == block.words.join(" ")
  }
}

spec fn Splitter.agrees_with(self, model: Layout) -> Bool {
  are_blocks(@found, model.blocks)
    and @words.map(word => word.bytes) == model.words
    and match @open {
      :prose(depth) => model.fence is none and model.quote_depth == depth
      :code(fence) => model.fence == fence and fence.marks.size != 0 and model.quote_depth == 0
    }
}

// ## Wrapping

// **Wrapping.** Two articles have the same paragraphs if they differ only in a run of lines that
// has the same words. The run starts at line `start` and leaves `rest` lines, and can't have a
// blank line or a fence, unless it's inside a code block that it doesn't close. Outside one, a
// heading or an underline is a run by itself, and has to stay what it is. Only a run's first line
// may open a quote, and the marks that carry one on may fall anyhow.
pub proof fn wrapping_is_ignored(a: Str, b: Str, start: Size, rest: Size) {
  claim if a.lines() returns first
      and b.lines() returns second
      and is_rewrapped(first, second, start, rest) {
    if split(a) returns one and split(b) returns other { one == other }
  }

  if a.lines() returns first
      and b.lines() returns second
      and is_rewrapped(first, second, start, rest) {
    same_lines_same_layout(first, second, 0, 0, start)  // They agree before the run,
    if are_runs_alike(first, second, start, rest) {
      run_adds_its_words(first, start, first.size - rest)
      run_adds_its_words(second, start, second.size - rest)  // and so they do after it.
    }

    same_lines_same_layout(first, second, first.size - rest, second.size - rest, rest)
  }
}

spec fn is_rewrapped(a: [Str], b: [Str], start: Int, rest: Int) -> Bool {
  0 <= start
    and 0 <= rest
    and start + rest <= a.size
    and start + rest <= b.size
    and a[..start] == b[..start]
    and a[a.size - rest..] == b[b.size - rest..]
    and (are_runs_alike(a, b, start, rest)
      or (a.size == b.size == start + 1 + rest
        and are_marked_alike(a[start], b[start], layout(a, start).fence)))
}

spec fn are_runs_alike(a: [Str], b: [Str], start: Int, rest: Int) -> Bool {
  is_run(a, start, a.size - rest)
    and is_run(b, start, b.size - rest)
    and depth_in_run(a, start, a.size - rest) == depth_in_run(b, start, b.size - rest)
    and words_in_run(a, start, a.size - rest) == words_in_run(b, start, b.size - rest)
}

spec fn are_marked_alike(a: Str, b: Str, open_fence: Fence?) -> Bool {
  not is_plain(a, open_fence)
    and not is_edge(a, open_fence)
    and not is_edge(b, open_fence)
    and has_heading_marks(a) == has_heading_marks(b)
    and has_underline_marks(a) == has_underline_marks(b)
    and line_words(a) == line_words(b)
}

// How many quotes are open after a run's first line, if it has one.
spec fn depth_in_run(lines: [Str], start: Int, end: Int) -> Size {
  layout(lines, min(start + 1, end)).quote_depth
}

spec fn are_plain(lines: [Str], start: Int, end: Int) -> Bool {
  every at in start..end {
    lines.get(at) is some(line) and is_plain(line, layout(lines, start).fence)
  }
}

// Whether the lines are plain, and none but the first opens or ends a quote.
spec fn is_run(lines: [Str], start: Int, end: Int) -> Bool {
  depth = depth_in_run(lines, start, end)
  are_plain(lines, start, end)
    and if layout(lines, start).fence is none {
      every at in start + 1..end {
        lines.get(at) is some(line) and unquoted(line, depth).depth == depth
      }
    }
}

spec fn words_in_run(lines: [Str], start: Int, end: Int) -> [[u8]] {
  if not (0 <= start < end <= lines.size) { return [] }
  above = layout(lines, start)
  depth = if end == start + 1 { above.quote_depth } else { depth_in_run(lines, start, end) }
  words_in_run(lines, start, end - 1) + own_words(lines[end - 1], above.fence, depth)
}

proof fn run_adds_its_words(lines: [Str], start: Int, end: Int) {
  require 0 <= start <= end <= lines.size, is_run(lines, start, end)

  spec earlier = layout(lines, start)
  claim layout(lines, end) == Layout {
    ..earlier,
    words: earlier.words + words_in_run(lines, start, end),
    quote_depth: depth_in_run(lines, start, end),
  }

  if end > start { run_adds_its_words(lines, start, end - 1) }
}

proof fn same_lines_same_layout(a: [Str], b: [Str], from_a: Int, from_b: Int, count: Size) {
  require 0 <= from_a <= a.size - count, 0 <= from_b <= b.size - count
  require every i in 0..count { a[from_a + i] == b[from_b + i] }
  require layout(a, from_a) == layout(b, from_b)

  claim layout(a, from_a + count) == layout(b, from_b + count)

  if count > 0 { same_lines_same_layout(a, b, from_a, from_b, count - 1) }
}

// ## Moving

// **Headings.** Lines of prose make the same paragraph wherever they stand, and whatever the
// headings beside them say. So it has the same fingerprint, and keeps its figures.
pub proof fn prose_stands_alone(markdown: Str, start: Size, end: Size) {
  claim if markdown.lines() returns lines and is_set_apart(lines, start, end) {
    if split(markdown) returns found {
      any paragraph in found {
        paragraph.kind is :prose
          and paragraph.text.bytes == layout_alone(lines, start, end).words.join(" ")
      }
    }
  }

  if markdown.lines() returns lines and is_set_apart(lines, start, end) {
    lines_are_laid_out_alone(lines, start, end)
    spec index = layout(lines, start).blocks.size
    spec block = Block { kind: :prose, words: layout_alone(lines, start, end).words }
    if end < lines.size { blocks_are_kept(lines, end + 1, lines.size, index, block) }
  }
}

// The layout that these plain lines would have with nothing above them.
spec fn layout_alone(lines: [Str], start: Int, end: Int) -> Layout {
  if not (0 <= start < end <= lines.size) { return Layout {} }
  layout_alone(lines, start, end - 1).with_plain_line(lines[end - 1])
}

// Whether these lines are prose with some words. Above them is nothing, a blank line, a closing
// fence, a heading or an underline. Below is nothing, a blank line, an opening fence or a heading.
spec fn is_set_apart(lines: [Str], start: Int, end: Int) -> Bool {
  not layout_alone(lines, start, end).words.is_empty()
    and layout(lines, start).fence is none
    and are_plain(lines, start, end)
    and (if lines.get(start - 1) is some(above) {
      not is_plain(above, layout(lines, start - 1).fence)
    })
    and if lines.get(end) is some(below) { is_edge(below, none) or has_heading_marks(below) }
}

proof fn lines_are_laid_out_alone(lines: [Str], start: Int, end: Int) {
  require 0 <= start <= end <= lines.size, are_plain(lines, start, end)
  require layout(lines, start) == Layout { blocks: layout(lines, start).blocks }

  claim layout(lines, end).fence is none
  claim layout(lines, end)
    == Layout { ..layout_alone(lines, start, end), blocks: layout(lines, start).blocks }

  if end > start { lines_are_laid_out_alone(lines, start, end - 1) }
}

proof fn blocks_are_kept(lines: [Str], start: Int, end: Int, index: Int, block: Block) {
  require 0 <= start <= end <= lines.size, layout(lines, start).blocks.get(index) == block

  claim layout(lines, end).blocks.get(index) == block

  if end > start { blocks_are_kept(lines, start, end - 1, index, block) }
}
