// The areas and buildings to be checked, which are read from the map files on every core.
import cores
import parallel
import ./fingerprints { Fingerprints }
import ./geometry { Point }
import ./map_file { Entries, Mistake, Scratch }
import ./outline { Outline }
import ./register { Page, Register }
import ./source { Extent, Source }
import ./strips { Batch, max_batch }

const bytes_per_page = 2_500_000

pub data Area { name: Text, outline: Outline }
pub data Building { name: Text, at: Point }

// Areas are in order of name, and other modules refer to them by their positions here.
pub data District { areas: List<Area>, buildings: List<Batch>, names: Register }

pub data BadLine { file: Size, number: Int, mistake: Mistake }

pub type NameClash = areas(Text) | buildings(Text)

pub fn NameClash.message(self) -> Text {
  match self {
    :areas(name) => "two areas are named {name}"
    :buildings(name) => "two buildings are named {name}"
  }
}

// Fails with the first line that's wrong, if there is one.
pub fn District.read(take files: List<Source>, page_size: Size = bytes_per_page) -> District {
  var jobs = List<(Size, Extent)>()
  for file, content in files {
    for extent in content.extents(page_size) { jobs.push((file, extent)) }
  }

  readings = cores.map(jobs, ((file, extent)) => Reading(files[file], extent))
  var map = District { areas: [], buildings: [], names: Register { files } }
  var prints = List<Fingerprints>(), line = 0
  for index, reading in take readings {
    (file, extent) = jobs[index]
    line = reading.line_count + if extent.start == 0 { 0 } else { line }
    if reading.mistake is some(mistake) { fail BadLine { file, number: line, mistake } }
    first_building = map.names.size
    map.names.pages.push(Page {
      file,
      extent,
      first_building,
      bookmarks: take reading.bookmarks,
      length: reading.length,
    })

    map.names.size += reading.batches.sum(batch => batch.size)
    map.areas.append(take reading.areas)
    map.buildings.append(take reading.batches)
    prints.push(take reading.prints)
  }

  sort_by_name(edit map.areas)
  if map.names.repeated_name(prints) is some(name) { fail NameClash.buildings(name) }
  map
}

fn sort_by_name(edit areas: [Area]) {
  parallel.sort_owned(edit areas, (a, b) => a.name < b.name)
  for i in 1..areas.size {
    if areas[i].name == areas[i - 1].name { fail NameClash.areas(areas[i].name) }
  }
}

// What's kept of one page, up to its first mistake.
type Reading {
  areas: List<Area>,
  batches: List<Batch>,
  prints: Fingerprints,
  bookmarks: List<u32>,
  length: Size,
  line_count: Size,
  mistake: Mistake?,
}

fn Reading.new(file: Source, extent: Extent) -> Reading {
  var entries = Entries {}, scratch = Scratch(), mistake: Mistake? = none, length = 0
  file.each_chunk(extent, (text, at) => {
    entries.add_lines(text, at - extent.start, edit scratch)
    length = at + text.size - extent.start
  }) catch Mistake(found) {
    mistake = found
  }

  Reading {
    areas: take entries.areas,
    batches: entries.points.chunks(max_batch).map(batch => copy batch),
    prints: Fingerprints(entries.prints),
    bookmarks: copy entries.bookmarks,
    length,
    line_count: entries.line_count,
    mistake,
  }
}
