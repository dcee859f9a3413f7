// Maps for the tests to try, read from text.
import ./district { District }
import ./source { Source }

// More than any test's text, so that it's read as one page.
const whole_file = 1_000_000

pub fn read_text(file: [u8], page_size: Size = whole_file) -> District {
  District.read([Source.of(file)], page_size)
}

pub fn read_files(files: [Text], page_size: Size) -> District {
  District.read(files.map(file => Source.of(file.bytes)), page_size)
}
