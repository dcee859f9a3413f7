// A map file's bytes, which several cores can read at once, and read again.
import io

const bytes_per_read = 1 << 16
const bytes_per_peek = 1024
const byte_order_mark: [u8; 3] = [0xef, 0xbb, 0xbf]

// Every read gives what the file had when it was opened, or fails.
pub type Source { pub readonly size: Size, content: Content }

type Content = on_disk(io.File, opened: io.Stat) | in_memory(List<u8>)

// The lines that begin at or after one offset, and before another.
pub data Extent { start: Size, end: Size }

pub fn Source.of(take bytes: List<u8>) -> Source {
  Source { size: bytes.size, content: :in_memory(bytes) }
}

// Opens a file, or standard input if there's no path. A pipe can't be read twice, so it's kept.
pub fn Source.open(path: Path?, may_stay_open: Bool = true) -> Source {
  opened = if path is some(name) { io.open(name) } else { io.open_stdin() }
  file = (take opened) else return Source.of(io.stdin().read_all())
  stat = file.stat()
  if may_stay_open and stat.kind is :file and stat.size > bytes_per_read {
    return Source { size: stat.size, content: :on_disk(file, stat) }
  }

  Source.of(file.read_all())
}

pub fn Source.read(self, at: Size, edit into: [u8]) {
  match @content {
    :on_disk(file, opened) => {
      filled = file.read_at(at, edit into)
      now = file.stat()  // Asking after the read also shows a change that was made during it.
      if filled < into.size or now.size != opened.size or now.modified != opened.modified {
        fail file.error(:changed)
      }
    }
    :in_memory(bytes) => into.copy_from(bytes[at..at + into.size])
  }
}

// The failure for when a second reading doesn't agree with the first.
pub fn Source.changed(self) -> io.Error {
  :on_disk(file, _) = @content else panic("bytes in memory don't change")
  file.error(:changed)
}

// Passes on the extent's lines, several whole ones at a time, with the offset of the first.
pub fn Source.each_chunk<E>(
  self,
  extent: Extent,
  read_size: Size = bytes_per_read,
  visit: fn([u8], Size) fails E | io.Error,
) {
  require read_size > 0

  var at = @first_line(extent), buffer = List<u8>(), kept = 0
  while at < extent.end {
    // Past the extent's end, only the rest of a line is wanted, which is probably short.
    wanted = min(read_size, max(extent.end - at - kept, 0) + max(kept, bytes_per_peek))
    filled = min(kept + wanted, @size - at)
    buffer.grow_to(filled, 0)
    @read(at + kept, edit buffer[kept..filled])

    last_byte = max(extent.end - 1 - at, kept)
    whole = if last_byte < filled and buffer[last_byte..filled].find('\n') is some(newline) {
      last_byte + newline + 1
    } else if at + filled == @size {
      filled
    } else if buffer[kept..filled].find_last('\n') is some(newline) {
      kept + newline + 1
    } else {
      0
    }

    kept = filled - whole
    if whole > 0 {
      visit(buffer[..whole], at)
      buffer.copy_items(whole, 0, kept)
      at += whole
    }
  }
}

// Where the extent's first line begins, or an offset past the extent if it has none.
fn Source.first_line(self, extent: Extent) -> Size {
  var buffer = [u8(0); bytes_per_peek]
  if extent.start == 0 {
    @read(0, edit buffer[..min(byte_order_mark.size, @size)])
    return if buffer.starts_with(byte_order_mark) { byte_order_mark.size } else { 0 }
  }

  for at in extent.start - 1..extent.end by bytes_per_peek {
    edit bytes = buffer.first_items(extent.end - at)
    @read(at, edit bytes)
    if bytes.find('\n') is some(newline) { return at + newline + 1 }
  }

  extent.end
}

// Cuts the file into extents of the given size, which has to reach past a byte order mark.
pub fn Source.extents(self, size: Size) -> List<Extent> {
  require size > byte_order_mark.size

  List.filled_by(@size.ceil_div(size), i => Extent {
    start: i * size,
    end: min((i + 1) * size, @size),
  })
}
