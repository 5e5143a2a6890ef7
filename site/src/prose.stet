// Draws what someone wrote. Line breaks are kept, web addresses become links, and whatever is
// between two lines of three backticks is shown as code.
import extra/code_view

const fence = "```"

type Block = words(Text) | code(language: Text, source: Text)
type Piece = plain(Text) | link(Href)

pub const writing_hint = "To show code, put {fence} on a line before and after it."

pub view Prose(text: Str) {
  for i, block in blocks(text) key i {
    match block {
      :words(words) => <p class="prose"><Linked text={words}/></p>
      :code(language, source) => <code_view.Code
        text={source}
        language={language}
        line_numbers={false}
      />
    }
  }
}

pub view Linked(text: Str) {
  for i, piece in pieces(text) key i {
    match piece {
      :plain(words) => "{words}"
      :link(address) => <a href={address} target="_blank" rel="external noreferrer">"{address}"</a>
    }
  }
}

fn blocks(text: Str) -> List<Block> {
  var found = List<Block>(), lines = List<Text>()
  var language: Text? = none  // This is none outside of code.

  // The extra fence ends the last block, whichever kind that is.
  for line in text.lines() + [fence] {
    after_fence = line.trim().strip_prefix(fence)
    if after_fence is some(rest) and not rest.contains(fence) {
      joined = lines.join("\n")
      if not joined.is_blank() {
        found.push(if language is some(name) { :code(name, joined) } else { :words(joined.trim()) })
      } else if language is some(word) and not word.is_blank() {
        found.push(:code("", word))  // With nothing under it to label, the word is the code.
      }

      // One word after an opening fence names the language. Anything else there is kept as text.
      names_language = language is none and not rest.trim().has(' ')
      lines = if names_language { [] } else { [rest] }
      language = if names_language { rest.trim() } else if language is none { "" } else { none }
    } else {
      lines.push(line)
    }
  }

  found
}

fn pieces(text: Str) -> List<Piece> {
  var found = List<Piece>(), rest = text
  while rest.cut_text("http") is (before, some(_)) {
    address = leading_address(rest[before.size..])
    is_web = address.starts_with("http://") or address.starts_with("https://")
    found.push(:plain(before))
    found.push(
      if is_web and safe_href(address) is some(href) { :link(href) } else { :plain(address) }
    )
    rest = rest[before.size + address.size..]
  }

  found + [:plain(rest)]
}

const closing_marks = ".,;:!?>\"'”’»…。"

// An address runs up to a space, but leaves out the punctuation of the sentence around it. It keeps
// a closing bracket only if it has the opening one too.
fn leading_address(text: Str) -> Str {
  var at = 0, end = 0, open_brackets = 0
  for letter in text.chars {
    if letter <= ' ' or "{letter}".is_blank() { break }
    at += letter.utf8_size()
    if letter is '(' | '[' { open_brackets += 1 }
    if letter is ')' | ']' {
      if open_brackets == 0 { continue }
      open_brackets -= 1
    }

    if not closing_marks.contains("{letter}") { end = at }
  }

  text.first_bytes(end)
}
