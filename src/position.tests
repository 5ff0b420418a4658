test "half a line waits for the rest" {
  var position = Position.start()
  expect position.advance("one\ntw").map(line => line.utf8_lossy()) == ["one"]
  expect position.advance("o\n\nthr").map(line => line.utf8_lossy()) == ["two", ""]
  expect position.offset == 12
}

test "a huge line is one line, and the zeros before it are left out" {
  var position = Position.start()
  expect position.advance("\0".repeat(20_000)).is_empty()
  expect position.advance("a".repeat(20_000)).is_empty()
  expect position.advance("b\nc\n").map(line => line.utf8_lossy()) == ["a".repeat(16_384), "c"]
  expect position.head == "\0".repeat(1024).bytes
  expect position.tail == "{"a".repeat(1020)}b\nc\n".bytes
}

table Piece | text: Str {
  letter    | "a"
  word      | "log "
  newline   | "\n"
}

test "it doesn't matter where the reads end" (reads: List<List<Piece>>) {
  var position = Position.start(), file = "", found = List<Text>()
  for pieces in reads {
    chunk = pieces.map(piece => piece.text).join("")
    file.add(chunk)
    found.append(position.advance(chunk).map(line => line.utf8_lossy()))
  }

  expect found.map(line => "{line}\n").join("") + position.unfinished.utf8_lossy() == file
  expect position.head == file.bytes.first_items(1024)
  expect position.tail == file.bytes.last_items(1024)
}
