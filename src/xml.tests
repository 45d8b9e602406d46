import ./samples { next_chunk }

// Lists each element's line, its name and its attribute b.
fn read(source: [u8]) -> List<Text> {
  var offset = 0, found = List<Text>()
  each_element(
    () => next_chunk(source, edit offset, 7),
    (line, element) => {
      found.push("{line} {element.name} {element.get("b") else "-"}")
    },
  )

  found
}

fn problem(source: [u8]) -> Text {
  _ = read(source) catch e { return e.message.replace("the XML is malformed: ", "") }
  "accepted"
}

fn first_name_in(source: [u8]) -> Text? {
  var offset = 0
  read_start(() => next_chunk(source, edit offset, 7))?.name
}

const document = [
  "\u{feff}<?xml version=\"1.0\"?>",
  "<!DOCTYPE root [ <!ELEMENT a ANY> <!-- <x> --> ]>",
  "<root ab='1' c=\" b='2'\">text &amp; more > <!-- <x b='3'/> -->",
  "<a\r\n\tb = '\"/>' /><![CDATA[<x> & ]]><é:a-1 b=\"\"><a b=\"é\"></a ></é:a-1>",
  "</root>",
].join("\n")

test "every element is found, and nothing that only looks like one" {
  expect read("{document}\n<!-- end -->\n") == ["3 root -", "4 a \"/>", "5 é:a-1 ", "5 a é"]
}

test "each escape is undone once" {
  expect read("<a b='&lt;&gt;&quot;&apos;&amp;lt;&#39;&#x2019;&#128512;;'/>")
    == ["1 a <>\"'&lt;'’😀;"]
}

test "a document that's cut off anywhere is refused" {
  for size in 0..document.size { expect read(document.bytes[..size]) fails BadInput { .. } }
}

test "a malformed document is refused with its line" {
  (source, message) = each(
    ("<a>\n<b></a>", "line 2: </b> should come here"),
    ("<a></ab>", "line 1: </a> should come here"),
    ("<a/></a>", "line 1: an end tag has no start"),
    ("<a/>\n<a/>", "line 2: an element comes after the end"),
    ("<a/><!DOCTYPE a>", "line 1: a DOCTYPE comes after an element"),
    ("<a/>x", "line 1: there's text outside the elements"),
    ("x<a/>", "line 1: there's text outside the elements"),
    ("<a/><![CDATA[]]>", "line 1: there's CDATA outside the elements"),
    ("<a>]]></a>", "line 1: ]]> has no start"),
    ("<a>\u{0}</a>", "line 1: it has a control character"),
    ("<a><!-- x <b/> <!-- y --></a>", "line 1: a comment has --"),
    ("<!DOCTYPE a [\n<!-- x <!-- y -->]><a/>", "line 2: a comment has --"),
    ("<?xml version='1.0'><a><?b?></a>", "line 1: <?xml has no ?>"),
    ("<a/><!-- x", "line 1: it ends in the middle of <!--"),
    ("<a><b>", "it ends before </b>"),
  )
  expect problem(source) == message
}

test "a broken tag is refused" {
  tag = each(
    "a b",
    "a b=1",
    "a b='1\"",
    "a b='1'c='2'",
    "a b='1' b='1'",
    "a b='<'",
    " a",
    "1",
    "a /",
  )
  expect problem("<r>\n<{tag}/></r>") == "line 2: a tag is broken or cut off"
}

test "a bad escape or a bad byte is refused, even where nothing is read" {
  escape = each("&", "&amp", "&nbsp;", "&#;", "&#0;", "&#xd800;", "&#x110000;", "&#-1;", "&#X41;")
  for source in ["<a c='{escape}'/>", "<a>{escape}</a>", "<a><b></b>{escape}</a>"] {
    expect problem(source) == "line 1: an & doesn't start one of XML's escapes"
  }

  expect problem(concat(["<a c='", [u8(255)], "'/>"])) == "line 1: it isn't UTF-8"
}

test "the first element is named, whatever follows it and whatever the encoding" {
  expect first_name_in(document) == "root"
  for source in ["<!DOCTYPE b><a/>", "<!-- <b> --><a>&nbsp;</b", "<a b='&c;'>"] {
    expect first_name_in(source) == "a"
  }

  expect first_name_in(concat([[u8(255), 254], "<\u{0}a\u{0}>\u{0}"])) == "a"
  expect first_name_in(concat(["<!-- caf", [u8(233)], " --><a>"])) == "a"
}

test "a file that's malformed or ends sooner has no first element" {
  source = each(
    "",
    "1 < 2",
    "<?xml?><!-- <a>",
    "junk <a>",
    "<a <b>",
    "\u{0}<a>",
    "<!DOCTYPE a [<!ELEM",
    "<!DOCTYPE root><ro",
  )
  expect first_name_in(source) is none
  expect first_name_in(concat(["<a", [u8(255)], ">"])) is none
}

// Changes one byte of a valid document.
test "a damaged document is read or refused" (position: u16, new_byte: u8) {
  var damaged = copy document.bytes
  damaged[Int(position) % damaged.size] = new_byte
  _ = first_name_in(damaged)
  _ = read(damaged) catch e { expect e.message.contains("the XML is malformed: ") }
}
