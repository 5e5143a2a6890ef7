// Draws what someone wrote. Line breaks are kept, web addresses become links, and whatever is
// between two lines of three backticks is shown as code.
import extra/code_view
import ../../share/marks

const fence = "```"

type Block = words(Text) | code(language: Text, source: Text)
type Piece = plain(Text) | link(Href)

pub const writing_hint = "To show code, put {fence} on a line before and after it."

pub view Prose(text: Str) {
  for i, block in blocks(text) key i {
    match block {
      :words(words) => <p class="prose"><Linked text={words}/></p>
      :code(language, source) => <code_view.Code
        text={source}
        language={language}
        line_numbers={false}
      />
    }
  }
}

pub view Linked(text: Str) {
  for i, piece in pieces(text) key i {
    match piece {
      :plain(words) => "{words}"
      :link(address) => <a href={address} target="_blank" rel="external noreferrer">"{address}"</a>
    }
  }
}

fn blocks(text: Str) -> List<Block> {
  var found = List<Block>(), lines = List<Text>()
  var language: Text? = none  // This is none outside of code.

  // The extra fence ends the last block, whichever kind that is.
  for line in text.lines() + [fence] {
    after_fence = line.trim().strip_prefix(fence)
    if after_fence is some(rest) and not rest.contains(fence) {
      joined = lines.join("\n")
      if not joined.is_blank() {
        found.push(if language is some(name) { :code(name, joined) } else { :words(joined.trim()) })
      } else if language is some(word) and not word.is_blank() {
        found.push(:code("", word))  // With nothing under it to label, the word is the code.
      }

      // One word after an opening fence names the language. Anything else there is kept as text.
      names_language = language is none and not rest.trim().has(' ')
      lines = if names_language { [] } else { [rest] }
      language = if names_language { rest.trim() } else if language is none { "" } else { none }
    } else {
      lines.push(line)
    }
  }

  found
}

fn pieces(text: Str) -> List<Piece> {
  var found = List<Piece>(), rest = text
  while rest.cut_text("http") is (before, some(_)) {
    address = leading_address(rest[before.size..])
    is_web = address.starts_with("http://") or address.starts_with("https://")
    found.push(:plain(before))
    found.push(
      if is_web and safe_href(address) is some(href) { :link(href) } else { :plain(address) }
    )
    rest = rest[before.size + address.size..]
  }

  found + [:plain(rest)]
}

// An address runs up to a space, a backtick or a closing bracket that it didn't open. It leaves out
// the punctuation and asterisks at its end, which belong to the sentence around it.
fn leading_address(text: Str) -> Str {
  var at = 0, end = 0, unclosed = Map<Char, Int>()
  for letter in text.chars {
    if letter <= ' ' or letter == '`' or "{letter}".is_blank() { break }
    at += letter.utf8_size()
    if marks.is_opening_bracket(letter) { unclosed.get_or_insert(letter, 0) += 1 }
    if marks.bracket_closed_by(letter) is some(opening) {
      edit count = unclosed.get_or_insert(opening, 0)
      if count == 0 { break }
      count -= 1
    } else if marks.is_stop(letter) or marks.is_quote(letter) or letter == '*' {
      continue
    }

    end = at
  }

  text.first_bytes(end)
}
