import ./samples { next_chunk }

fn pieces_of(text: Str, chunk_size: Int) -> List<(Kind, Text, Int, Bool)> {
  var offset = 0, found = List<(Kind, Text, Int, Bool)>()
  each_piece(
    () => next_chunk(text, edit offset, chunk_size),
    piece => {
      found.push((piece.kind, piece.bytes.utf8_lossy(), piece.line, piece.is_cut_off))
      true
    },
  )

  found
}

// Each holds what would end it early, if it were taken for another kind.
table Sample  | kind: Kind   | source: Str {
  comment     | :comment     | "<!--> <a b='c'/>\n]]> -->"
  cdata       | :cdata       | "<![CDATA[ <!-- <é> ]] > ]]]>"
  doctype     | :doctype     | "<!DOCTYPE a SYSTEM 'b>[' [\n<!-- it's ]> --><?c ]>?><!D \"']>\">\n]>"
  instruction | :instruction | "<?a <b> ? > ?>"
  end_tag     | :end_tag     | "</a>\r\n"
  start_tag   | :start_tag   | "<a b=\">\"\n c='é'>text >\n"
}

type ChunkSize = Int where 1 <= it <= 200

test "the pieces don't depend on how the file arrives" (parts: List<Sample>, size: ChunkSize) {
  var source = " ", expected: List<(Kind, Text, Int, Bool)> = [(:text, " ", 1, false)]
  for part in parts {
    expected.push((part.kind, part.source, 1 + source.count("\n"), false))
    source.add(part.source)
  }

  expect pieces_of(source, size) == expected
}

test "a piece that lacks its closing is cut off" {
  sample = each(Sample.comment, Sample.cdata, Sample.doctype, Sample.instruction)
  for size in sample.kind.opening.size..sample.source.size {
    source = sample.source.first_bytes(size)
    expect pieces_of(source, 3) == [(sample.kind, source, 1, true)]
  }
}
