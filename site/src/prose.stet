// Draws what someone wrote. Line breaks are kept, web addresses become links, and whatever is
// between two lines of three backticks is shown as code.
import extra/code_view
import ../../share/marks

const fence = "```"

type Block = words(Text) | code(label: Text, source: Text)
type Piece = plain(Text) | link(Href)

pub const writing_hint = "To show code, put {fence} on a line before and after it."

pub view Prose(text: Str) {
  for i, block in blocks(text) key i {
    match block {
      :words(words) => <p class="prose"><Linked text={words}/></p>
      :code(label, source) => <code_view.Code text={source} language={label} line_numbers={false}/>
    }
  }
}

pub view Linked(text: Str) {
  for i, piece in pieces(text) key i {
    match piece {
      :plain(words) => "{words}"
      :link(address) => <a href={address} target="_blank" rel="external noreferrer">"{address}"</a>
    }
  }
}

// Fences take turns to open and close code, and code that's never closed runs to the end.
fn blocks(text: Str) -> List<Block> {
  var found = List<Block>()
  for i, section in split_at_fences(text) {
    if section.is_blank() { continue }
    found.push(if i % 2 == 0 { :words(section.trim()) } else { code_block(section) })
  }

  found
}

// Each section but the first begins with the rest of its fence's line. A line that has a second
// fence, as in ```make```, is only text.
fn split_at_fences(text: Str) -> List<Text> {
  var sections = List<Text>(), lines = List<Text>()
  for line in text.lines() {
    if line.trim().strip_prefix(fence) is some(rest) and not rest.contains(fence) {
      sections.push(lines.join("\n"))
      lines = [rest]
    } else {
      lines.push(line)
    }
  }

  sections + [lines.join("\n")]
}

// One word on the fence's line labels the code under it. Several words, or one that has nothing to
// label, are code themselves.
fn code_block(section: Str) -> Block {
  (first_line, below) = section.cut('\n')
  (heading, source) = (first_line.trim(), below else "")
  if heading.has(' ') { return :code("", section) }
  if source.is_blank() { :code("", heading) } else { :code(heading, source) }
}

fn pieces(text: Str) -> List<Piece> {
  var found = List<Piece>(), rest = text
  while rest.cut_text("http") is (before, some(_)) {
    address = leading_address(rest[before.size..])
    is_web = address.starts_with("http://") or address.starts_with("https://")
    found.push(:plain(before))
    found.push(
      if is_web and safe_href(address) is some(href) { :link(href) } else { :plain(address) }
    )
    rest = rest[before.size + address.size..]
  }

  found + [:plain(rest)]
}

// An address runs up to a space, a backtick or a closing bracket that it didn't open. It leaves out
// the punctuation and asterisks at its end, which belong to the sentence around it.
fn leading_address(text: Str) -> Str {
  var at = 0, end = 0, unclosed = Map<Char, Int>()
  for letter in text.chars {
    if letter <= ' ' or letter == '`' or "{letter}".is_blank() { break }
    at += letter.utf8_size()
    if marks.is_opening_bracket(letter) { unclosed.get_or_insert(letter, 0) += 1 }
    if marks.bracket_closed_by(letter) is some(opening) {
      edit count = unclosed.get_or_insert(opening, 0)
      if count == 0 { break }
      count -= 1
    } else if marks.is_stop(letter) or marks.is_quote(letter) or letter == '*' {
      continue
    }

    end = at
  }

  text.first_bytes(end)
}
