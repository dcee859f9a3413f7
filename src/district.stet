// The areas, buildings and assignments to be checked, read from the map files on every core.
import cores
import parallel
import ./fingerprints { Fingerprints }
import ./geometry { Point }
import ./map_file { AssignLine, Entries, Mistake, Scratch }
import ./outline { Outline }
import ./preview { Preview }
import ./register { Page, Part, Register }
import ./ruler { Ruler }
import ./source { Source }
import ./strips { Batch, Strips, max_batch }

const bytes_per_page = 2_500_000
const usual_line_bytes = 36

pub data Area { name: Text, outline: Outline }

// An assign line, with its names looked up. It may be good or bad.
pub data Assignment { building: Size, at: Point, area: Size }

// Areas are in order of name, and other modules refer to them by their positions here.
pub data District {
  areas: List<Area>,
  buildings: Strips,
  names: Register,
  assignments: List<Assignment> = [],  // In the buildings' order, and at most one for each.
}

pub data BadLine { file: Size, number: Int, mistake: Mistake }

// An assign line that names something which isn't on the map, or a building that has one already.
pub data BadReference { file: Size, number: Int, message: Text }

// A file with no area, building or assign line in it, which is what a failed export leaves.
pub data EmptyFile { file: Size }

pub type NameClash = areas(Text) | buildings(Text)

pub fn NameClash.message(self) -> Text {
  match self {
    :areas(name) => "two areas are named {name}"
    :buildings(name) => "two buildings are named {name}"
  }
}

// Fails with the first line that's wrong, or else a name that's repeated, or else the first bad
// reference, or else the first file that's empty.
pub fn District.read(take files: List<Source>, page_size: Size = bytes_per_page) -> District {
  guess = Preview(files)
  var parts = List<Part>()
  for file, content in files {
    for extent in content.extents(page_size) { parts.push(Part { file, extent }) }
  }

  (readings, repeated) = take read_parts(files, parts, guess)
  var areas = List<Area>(), batches = List<Batch>(), names = Register { files }, line = 0
  var is_empty = List.filled(names.files.size, true), pending = List<AssignLines>()
  areas.reserve_exact(readings.sum(reading => reading.areas.size))
  for reading in take readings {
    part = reading.part
    line = reading.line_count + if part.extent.start == 0 { 0 } else { line }
    if reading.mistake is some(mistake) { fail BadLine { file: part.file, number: line, mistake } }
    (size, bookmarks) = (reading.batches.sum(batch => batch.size()), take reading.bookmarks)
    names.pages.push(Page {
      part,
      first_building: names.size,
      size,
      bookmarks,
      length: reading.length,
    })

    if size + reading.areas.size + reading.assign_lines.size > 0 { is_empty[part.file] = false }
    if not reading.assign_lines.is_empty() {
      lines_before = line - reading.line_count
      pending.push(AssignLines { file: part.file, lines_before, lines: take reading.assign_lines })
    }

    names.size += size
    areas.append(take reading.areas)
    batches.append(take reading.batches)
  }

  sort_by_name(edit areas)
  if repeated is some(name) { fail NameClash.buildings(name) }
  var map = District { areas, buildings: Strips(guess.rows, batches), names }
  if not pending.is_empty() { map.assignments = map.resolve(pending) }
  if is_empty.find(true) is some(file) { fail EmptyFile { file } }
  map
}

// One part's assign lines. They wait until every file is read, since they can name what comes
// later.
type AssignLines { file: Size, lines_before: Int, lines: List<AssignLine> }

fn District.resolve(self, pending: [AssignLines]) -> List<Assignment> {
  sites = @buildings.sites()
  wanted = pending.flat_map(part => part.lines.map(line => line.building[..]))
  buildings = @names.find_all(wanted, sites)
  var assignments = List<Assignment>(), is_assigned = List.filled(sites.size, false)
  for part in pending {
    for line in part.lines {
      building = buildings[assignments.size]
        else fail part.refusal(line, "no building is named {line.building}")
      area = @area_named(line.area) else fail part.refusal(line, "no area is named {line.area}")
      if is_assigned[building] { fail part.refusal(line, "{line.building} is assigned twice") }
      is_assigned[building] = true
      assignments.push(Assignment { building, at: sites[building], area })
    }
  }

  assignments.sort_by_int(assignment => assignment.building)
  assignments
}

fn AssignLines.refusal(self, line: AssignLine, take message: Text) -> BadReference {
  BadReference { file: @file, number: @lines_before + line.number, message }
}

fn District.area_named(self, name: Str) -> Size? {
  position = @areas.partition_point(area => area.name < name)
  if @areas.get(position) is some(area) and area.name == name { position } else { none }
}

// Returns each part's reading, and the first name that two buildings have. A file that seems to
// have only areas is read last, so that they can have the memory that the fingerprints took.
fn read_parts(files: [Source], parts: [Part], guess: Preview) -> (List<Reading>, Text?) {
  early = parts.filter(part => not guess.has_only_areas[part.file])
  late = parts.filter(part => guess.has_only_areas[part.file])
  (first, repeated) = take read_together(files, early, guess.rows)
  (second, _) = take read_together(files, late, guess.rows)
  if second.any(reading => not reading.batches.is_empty()) {
    return read_together(files, parts, guess.rows)
  }

  var readings = first
  readings.append(second)
  readings.sort_by(reading => (reading.part.file, reading.part.extent.start))
  (readings, repeated)
}

fn read_together(files: [Source], parts: [Part], rows: Ruler) -> (List<Reading>, Text?) {
  var readings = List<Reading>(), all_prints = List<Fingerprints>()
  for (reading, prints) in take cores.map(parts, part => read_part(files[part.file], part, rows)) {
    readings.push(reading)
    all_prints.push(prints)
  }

  (readings, register.repeated_name(files, parts, all_prints))
}

fn sort_by_name(edit areas: [Area]) {
  parallel.sort_owned(edit areas, (a, b) => a.name < b.name)
  for i in 1..areas.size {
    if areas[i].name == areas[i - 1].name { fail NameClash.areas(areas[i].name) }
  }
}

// What's kept of one part, up to its first mistake.
type Reading {
  part: Part,
  areas: List<Area> = [],
  batches: List<Batch> = [],
  bookmarks: List<u32> = [],
  assign_lines: List<AssignLine> = [],
  length: Size = 0,
  line_count: Size = 0,
  mistake: Mistake? = none,
}

fn read_part(file: Source, part: Part, rows: Ruler) -> (Reading, Fingerprints) {
  var reading = Reading { part }, entries = Entries {}, scratch = Scratch()
  likely_buildings = (part.extent.end - part.extent.start) / usual_line_bytes
  entries.xs.reserve(likely_buildings)
  entries.ys.reserve(likely_buildings)
  entries.prints.reserve(likely_buildings)
  file.each_chunk(part.extent, (text, at) => {
    entries.add_lines(text, at - part.extent.start, edit scratch)
    reading.length = at + text.size - part.extent.start
  }) catch Mistake(mistake) {
    reading.mistake = mistake
  }

  prints = Fingerprints(entries.prints)
  reading.batches = List.filled_by(entries.xs.size.ceil_div(max_batch), batch => {
    Batch(rows, entries.xs.chunk_up_to(batch, max_batch), entries.ys.chunk_up_to(batch, max_batch))
  })

  reading.areas = take entries.areas
  reading.bookmarks = take entries.bookmarks
  reading.assign_lines = take entries.assign_lines
  reading.line_count = entries.line_count
  (reading, prints)
}
