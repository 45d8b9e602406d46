// Cuts an XML file into pieces as it arrives, so that a huge one is never all in memory. Nothing is
// checked here.

const doctype_marks = ascii_set("\"'<[]>")

// The first opening that matches gives the kind. A piece with no closing runs up to the next `<`,
// so a tag comes with the text that follows it.
pub table Kind | opening: Str | closing: Str {
  comment      | "<!--"       | "-->"
  cdata        | "<![CDATA["  | "]]>"
  doctype      | "<!DOCTYPE"  | ">"
  instruction  | "<?"         | "?>"
  end_tag      | "</"         | ""
  start_tag    | "<"          | ""
  text         | ""           | ""
}

// `line` is where it starts. It's cut off if the file ends before its closing.
pub data Piece { kind: Kind, bytes: [u8], line: Int, is_cut_off: Bool = false }

// Calls `handle` with each piece, for as long as it returns true.
pub fn each_piece<E>(next_chunk: fn() -> List<u8>? fails E, handle: fn(Piece) -> Bool fails E) {
  var waiting = List<u8>(), line = 1, is_at_end = false
  while not is_at_end {
    // An unfinished piece is searched again from its start, so its size must double each time.
    unfinished = waiting.size
    while not is_at_end and waiting.size <= 2 * unfinished {
      if next_chunk() is some(chunk) { waiting.extend(chunk) } else { is_at_end = true }
    }

    var at = 0
    while at < waiting.size {
      rest = waiting[at..]
      kind = kind_of(rest)
      size = size_of(kind, rest)
      if size is none and not is_at_end { break }
      bytes = rest[..size else rest.size]
      is_cut_off = size is none and kind.closing != ""
      if not handle(Piece { kind, bytes, line, is_cut_off }) { return }
      line += bytes.count(byte => byte == '\n')
      at += bytes.size
    }

    waiting.remove_range(0, at)
  }
}

fn kind_of(bytes: [u8]) -> Kind {
  Kind.all.first_where(kind => bytes.starts_with(kind.opening)) else panic("text matches anything")
}

// Returns the size of the first piece, or none if its end isn't among these bytes.
fn size_of(kind: Kind, bytes: [u8]) -> Int? {
  if kind is :doctype { return size_of_doctype(bytes) }
  opened = kind.opening.size
  if kind.closing == "" { return opened + try bytes[opened..].find('<') }
  opened + (try bytes[opened..].find_bytes(kind.closing)) + kind.closing.size
}

// A DOCTYPE ends at the first `>` that's outside its brackets, quotes, comments and instructions.
// It also ends before a comment that has lost its end, so that the reader sees that.
fn size_of_doctype(bytes: [u8]) -> Int? {
  var at = Kind.doctype.opening.size, is_in_brackets = false
  loop {
    at += try bytes[at..].find_in(doctype_marks)
    mark = bytes[at]
    kind = kind_of(bytes[at..])
    size = if kind is :comment | :instruction { try size_of(kind, bytes[at..]) } else { 1 }
    if kind is :comment and has_lost_its_end(bytes[at..at + size]) { return at }
    at += size
    match mark {
      '"' | '\'' => at += 1 + try bytes[at..].find(mark)
      '[' => is_in_brackets = true
      ']' => is_in_brackets = false
      '>' if not is_in_brackets => return at
      else => {}
    }
  }
}

// A comment can't have `--` inside it, as it does if it has run on into the next one.
pub fn has_lost_its_end(comment: [u8]) -> Bool {
  comment[Kind.comment.opening.size..comment.size - "->".size].contains("--")
}
