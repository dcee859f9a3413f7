import system { FakeDisk }

with Fs, Disk, FileInfo, FileControl = FakeDisk.new()

// Joins the chunks of every extent, and checks that each is whole lines, at the offset given.
fn rejoined(text: [u8], extent_size: Size, read_size: Size) -> List<u8> {
  var joined = List<u8>()
  source = Source.of(text)
  for extent in source.extents(extent_size) {
    source.each_chunk(extent, read_size, (chunk, at) => {
      expect text[at..].starts_with(chunk)
      expect chunk.ends_with("\n") or at + chunk.size == text.size
      joined.extend(chunk)
    })
  }

  joined
}

test "every line is passed on once, however the file is cut" (
  lengths: List<u8>,
  extent_size: u8,
  read_size: u8,
) {
  text = lengths.first_items(12).map(length => "x".repeat(length % 3 * Int(length))).join("\n")
  expect rejoined(text, Int(extent_size) + 4, Int(read_size) + 1) == text.bytes
}

test "a byte order mark is left out only at the start" {
  expect rejoined("\u{feff}a\n\u{feff}b", each(4..12), each(1, 100)) == "a\n\u{feff}b".bytes
}

test "a file can't be read once it has got longer or shorter" {
  io.save("map", "a".repeat(bytes_per_read + 10))
  source = Source.open("map")
  var bytes = [u8(0); 4]
  source.read(0, edit bytes)
  expect bytes.starts_with("aaaa")
  io.open_to_write("map").resize(source.size + each(-1, 1))
  expect source.read(0, edit bytes) fails io.Error { reason: :changed, .. }
}
