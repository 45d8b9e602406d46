// Reads an XML file's elements and their attributes, and checks that it's well-formed.
import ./input { BadInput }
import ./xml_pieces { Piece, each_piece, has_lost_its_end }

const spaces = ascii_set(" \t\r\n")
const controls = ascii_set_where(byte => byte < ' ').without("\t\r\n")

const name_stops =
  ascii_set_where(byte => not byte.is_letter() and not byte.is_digit()).without("_:.-")

// The attributes are as they were written, and their escapes have been checked.
pub type Element { pub readonly name: Str, attributes: Map<Str, Str> }

pub fn Element.get(self, attribute: Str) -> Text? {
  var rest = try @attributes.get(attribute), value = ""
  while rest.cut('&') is (before, some(escape)) {
    (char, size) = parse_escape(escape) else panic("the escapes have been checked")
    value.add(before)
    value.push_char(char)
    rest = escape[size..]
  }

  value + rest
}

// The first element's name, and all that's before it.
pub data Start { prolog: Text, name: Text }

// Reads no further than the first tag, and returns none if the file is malformed or has ended by
// then. It needn't be in UTF-8, since a file's kind has to be known before it can be blamed.
pub fn read_start<E>(next_chunk: fn() -> List<u8>? fails E) -> Start? {
  var document = Document {}, prolog = "", name: Text? = none, is_utf16: Bool? = none
  each_piece(
    () => {
      chunk = try next_chunk()
      if is_utf16 is none { is_utf16 = chunk.be16(0) is some(0xfeff | 0xfffe) }

      // Without its zeros and its byte-order mark, the markup of UTF-16 is ASCII.
      if is_utf16 == true { chunk.filter(byte => 0 < byte < 0xfe) } else { chunk }
    },
    piece => {
      if piece.kind is :start_tag { name = name_of_tag(piece.bytes) }
      if piece.kind is :start_tag or piece.is_cut_off { return false }
      source = piece.bytes.utf8_lossy()
      document.add(Piece { ..piece, bytes: source.bytes }, _ => {}) catch _ { return false }
      prolog.add(source)
      true
    },
  )

  Start { prolog, name: try name }
}

// Returns none if the tag is broken, or its name isn't UTF-8.
fn name_of_tag(tag: [u8]) -> Text? {
  markup = tag[1..].utf8_lossy()
  (element, _) = try parse_element(markup)
  if tag[1..].starts_with(element.name) { element.name } else { none }
}

// Calls `handle` with each element at any depth, and the line that it starts on. Adds the line's
// number to any failure.
pub fn each_element<E>(
  next_chunk: fn() -> List<u8>? fails E,
  handle: fn(Int, Element) fails BadInput,
) {
  var document = Document {}
  each_piece(next_chunk, piece => {
    document.add(piece, element => handle(piece.line, element)) catch e {
      fail input.on_line(piece.line, e.message)
    }

    true
  })

  if document.open.last() is some(name) { fail malformed("it ends before </{name}>") }
  if not document.has_root { fail malformed("it has no element") }
}

// Says why the file isn't well-formed, or returns none if it is.
pub fn find_fault<E>(next_chunk: fn() -> List<u8>? fails E) -> BadInput? {
  each_element(next_chunk, (_, _) => {}) catch BadInput(fault) { return fault }
  none
}

// `open` has the names of the elements that haven't ended yet, outermost first.
type Document { open: List<Text> = [], has_root: Bool = false, has_begun: Bool = false }

fn Document.add(edit self, piece: Piece, handle: fn(Element) fails BadInput) {
  if piece.is_cut_off {
    fail malformed("it ends in the middle of {piece.kind.opening}")
  }

  source = piece.bytes.utf8() else fail malformed("it isn't UTF-8")
  if source.find_in(controls) is not none { fail malformed("it has a control character") }

  markup = source[piece.kind.opening.size..]
  match piece.kind {
    // Either of these, if it had lost its end, would hide all that's before the next one's.
    :instruction => if cut_name(markup) is some(("xml", rest)) and rest.has('<') {
      fail malformed("<?xml has no ?>")
    }

    :comment => if has_lost_its_end(piece.bytes) { fail malformed("a comment has --") }
    :doctype => if @has_root { fail malformed("a DOCTYPE comes after an element") }
    :cdata => if @open.is_empty() { fail malformed("there's CDATA outside the elements") }
    :text => @check_text(if @has_begun { markup } else { markup.trim_prefix("\u{feff}") })
    :start_tag => @read_start_tag(markup, handle)
    :end_tag => @read_end_tag(markup)
  }

  @has_begun = true
}

// The markup starts after the `<`, and includes the text that follows the tag.
fn Document.read_start_tag(edit self, markup: Str, handle: fn(Element) fails BadInput) {
  (element, ending) = parse_element(markup) else fail malformed("a tag is broken or cut off")
  if @has_root and @open.is_empty() { fail malformed("an element comes after the end") }
  check_escapes(markup)
  @has_root = true
  if ending.starts_with(">") { @open.push(element.name) }
  @check_text(ending.trim_prefix("/")[1..])
  handle(element)
}

fn Document.read_end_tag(edit self, markup: Str) {
  name = @open.pop() else fail malformed("an end tag has no start")
  text = markup.strip_prefix(name)?.trim_start_chars(spaces).strip_prefix(">")
    else fail malformed("</{name}> should come here")
  @check_text(text)
}

fn Document.check_text(self, text: Str) {
  if skip_spaces(text).is_empty() { return }
  if @open.is_empty() { fail malformed("there's text outside the elements") }
  if text.contains("]]>") { fail malformed("]]> has no start") }
  check_escapes(text)
}

// Returns the element, and the markup from its `>` or `/>` on. No attribute may be repeated.
fn parse_element(markup: Str) -> (Element, Str)? {
  (name, after_name) = try cut_name(markup)
  var attributes = Map<Str, Str>(), rest = after_name
  loop {
    next = skip_spaces(rest)
    if next.starts_with(">") or next.starts_with("/>") {
      return (Element { name, attributes }, next)
    }

    if next.size == rest.size { return none }
    (attribute, after_attribute) = try cut_name(next)
    quoted = skip_spaces(try skip_spaces(after_attribute).strip_prefix("="))
    (value, after_value) = match try quoted.get(0) {
      '"' => quoted[1..].cut('"')
      '\'' => quoted[1..].cut('\'')
      else => return none
    }

    if attributes.has(attribute) { return none }
    attributes[attribute] = value
    rest = try after_value
  }
}

fn skip_spaces(text: Str) -> Str { text.trim_start_chars(spaces) }

// Returns the name that the text starts with, and what follows it.
fn cut_name(text: Str) -> (Str, Str)? {
  size = text.find_in(name_stops) else text.size
  if size == 0 or text[0] is '0'..='9' | '.' | '-' { return none }
  (text[..size], text[size..])
}

fn check_escapes(text: Str) {
  var rest = text
  while rest.cut('&').1 is some(escape) {
    if parse_escape(escape) is none { fail malformed("an & doesn't start one of XML's escapes") }
    rest = escape
  }
}

// Reads an escape from after its `&`, and returns its character and its size.
fn parse_escape(text: Str) -> (Char, Int)? {
  name = text[..try text.find(';')]
  char: Char = match name {
    "lt" => '<'
    "gt" => '>'
    "amp" => '&'
    "quot" => '"'
    "apos" => '\''
    else => try numbered_char(try name.strip_prefix("#"))
  }

  (char, name.size + 1)
}

fn numbered_char(number: Str) -> Char? {
  (digits, radix) = if number.starts_with("x") { (number[1..], 16) } else { (number, 10) }
  code = try digits.parse_digits(radix)
  if u8.of(code) is some(byte) and controls.has(byte) { return none }
  Char.of(try u32.of(code))
}

fn malformed(reason: Str) -> BadInput { BadInput { message: "the XML is malformed: {reason}" } }
