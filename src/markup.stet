// What the editor needs to know of Markdown.
import unicode

const numbering = ascii_set("0123456789.")

// CommonMark's own, and those that its common extensions use for math, links or curly quotes.
const special = ascii_set("\\`*_[]<>&#~|$^\{}@:'\"")

// Returns Markdown that reads as `text` does. It mustn't go at the very start of a line.
pub fn escaped(text: Str) -> Text {
  var markdown = ""
  for char in text.chars {
    is_special = match char {
      // These are common in names, and only matter in a dash, an ellipsis or a web address.
      '-' => markdown.ends_with("-")
      '.' => markdown.ends_with("..") or markdown.last_bytes(3).equals_no_case_ascii("www")
      else => u8.of(Int(char)) is some(byte) and special.has(byte)
    }

    if is_special { markdown.push('\\') }
    markdown.push_char(char)
  }

  markdown
}

// Whether it starts as an item of a numbered list does, with "2.", "2)" or "2.1.", but not "2.5".
pub fn is_numbered(line: Str) -> Bool {
  text = unicode.trim(line)
  end = text.skip(0, numbering)
  text.get(0) is some('0'..='9') and (text[..end].ends_with(".") or text.get(end) is some(')'))
}

// Returns how many lines come before the first heading with one or two #s. A line of code isn't
// one.
pub fn section_size(lines: [Str]) -> Size {
  var open_fence: Str? = none
  for at, line in lines {
    if open_fence is some(fence) {
      if fence_of(line) == line.trim() and line.trim().starts_with(fence) { open_fence = none }
    } else if starts_section(line) {
      return at
    } else {
      open_fence = fence_of(line)
    }
  }

  lines.size
}

fn starts_section(line: Str) -> Bool {
  indent = line.skip(0, " ")
  indent < 4 and line[indent..].starts_with("#") and unicode.words(line)[0] is "#" | "##"
}

// Returns the backticks or tildes that the line starts with, if they make a code fence.
fn fence_of(line: Str) -> Str? {
  text = line.trim()
  if text.starts_with("~~~") { return text[..text.skip(0, "~")] }

  end = text.skip(0, "`")
  if end >= 3 and not text[end..].has('`') { text[..end] } else { none }
}
