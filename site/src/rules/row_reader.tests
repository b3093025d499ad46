test "rows follow the header, and a stray CR marks only its own" {
  var reader = RowReader(" \na,b\r\nc\r,\"d\n \ne\"\n \nf,\"g\r\"")
  expect reader.header() == ["a", "b"]
  expect reader.next_row() == Row { line: 3, has_stray_return: true }
  expect reader.next_row() == Row { line: 7, has_stray_return: false }
  expect reader.cells() == ["f", "g\r"]
  expect reader.next_row() is none
}

fn header_of(text: Str) -> List<Text> {
  var reader = RowReader(text)
  reader.header()
}

test "a header is read before any trouble below it, and may have none of its own" {
  expect header_of(" \n\n").is_empty()
  expect header_of("a\n\"b") == ["a"]
  expect header_of("\n\"a") fails csv.ParseError { line: 2, kind: :unclosed_quote }
  expect header_of("a\r,b") fails csv.ParseError { line: 1, kind: :bare_cr }
}
