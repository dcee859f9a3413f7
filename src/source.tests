import system { FakeDisk }

with Fs, Disk, FileInfo, FileControl = FakeDisk.new()

// Joins the chunks of every extent, and checks that each is whole lines, at the offset given.
fn rejoined(text: [u8], extent_size: Size, read_size: Size) -> List<u8> {
  var joined = List<u8>()
  source = Source.of(text)
  for extent in source.extents(extent_size) {
    source.each_chunk(extent, read_size, (chunk, at) => {
      expect text[at..].starts_with(chunk)
      expect chunk.ends_with("\n") or at + chunk.size == text.size
      joined.extend(chunk)
    })
  }

  joined
}

test "every line is passed on once, however the file is cut" (
  lengths: List<u8>,
  extent_size: u8,
  read_size: u8,
) {
  text = lengths.first_items(12).map(length => "x".repeat(length % 3 * Int(length))).join("\n")
  expect rejoined(text, Int(extent_size) + 4, Int(read_size) + 1) == text.bytes
}

test "a byte order mark is left out only at the start" {
  expect rejoined("\u{feff}a\n\u{feff}b", each(4..12), each(1, 100)) == "a\n\u{feff}b".bytes
}

test "a file is read up to the size that it had, and mustn't get shorter" {
  io.save("map", "a\nb\nc\n")
  var bytes = [u8(0); 4]
  grown = Source { size: 4, content: :on_disk(io.open("map")) }
  grown.each_chunk(Extent { start: 0, end: 4 }, (chunk, _) => bytes.copy_from(chunk))
  expect bytes.starts_with("a\nb\n")
  shrunk = Source { size: 8, content: :on_disk(io.open("map")) }
  expect shrunk.read(4, edit bytes) fails io.Error { reason: :busy, .. }
}
