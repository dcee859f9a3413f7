// Remembers where in the map files the buildings are listed, and reads the few names that are
// needed from there again.
import cores
import ./district { Building }
import ./fingerprints { Fingerprint, Fingerprints }
import ./geometry { Point }
import ./map_file { buildings_per_bookmark }
import ./source { Extent, Source }

const lookups_per_job = 512

pub data Part { file: Size, extent: Extent }

// The bookmarks count from the start of the part, and so does the length, which reaches to the end
// of its last line.
pub data Page { part: Part, first_building: Size, bookmarks: List<u32>, length: Size }

pub data Register { files: List<Source>, pages: List<Page> = [], size: Size = 0 }

// Looks up buildings by number. Each has to stand where it did when its file was first read.
pub fn Register.look_up(self, wanted: [(Size, Point)]) -> List<Building> {
  var found = List<Building>()
  jobs = wanted.chunks(lookups_per_job).list()
  for part in take cores.map(jobs, job => @look_up_in_turn(job)) { found.append(part) }
  found
}

fn Register.look_up_in_turn(self, wanted: [(Size, Point)]) -> List<Building> {
  var text = List<u8>(), loaded: (Size, Size)? = none
  wanted.map(((number, at)) => {
    index = @pages.partition_point(page => page.first_building <= number) - 1
    page = @pages[index]
    file = @files[page.part.file]
    mark = (number - page.first_building) / buildings_per_bookmark
    if loaded != (index, mark) {
      end = if mark + 1 < page.bookmarks.size { Int(page.bookmarks[mark + 1]) } else { page.length }
      size = end - page.bookmarks[mark]
      text.truncate(size)
      text.grow_to(size, 0)
      file.read(page.part.extent.start + page.bookmarks[mark], edit text)
      loaded = (index, mark)
    }

    skipped = (number - page.first_building) % buildings_per_bookmark
    building = map_file.building_after(text, skipped) else fail file.changed()
    if building.at != at { fail file.changed() }
    building
  })
}

// Returns the first name that two buildings have in these parts of the files, given each part's
// fingerprints.
pub fn repeated_name(files: [Source], parts: [Part], prints: [Fingerprints]) -> Text? {
  for last, repeats in fingerprints.repeats(prints) {
    if repeats.is_empty() { continue }
    suspects = Set.of(repeats)
    var seen = Set<Text>()
    for index, part in parts[..last + 1] {
      if not prints[index].has_any(suspects) { continue }
      for name in names_with(suspects, files[part.file], part.extent) {
        if seen.has(name) { return name }
        seen.add(name)
      }
    }
  }

  none
}

fn names_with(prints: Set<Fingerprint>, file: Source, extent: Extent) -> List<Text> {
  var names = List<Text>()
  file.each_chunk(extent, (text, _) => {
    for line in text.split('\n') {
      name = map_file.building_name(line) else continue
      if prints.has(fingerprints.of(name)) { names.push(name.utf8_lossy()) }
    }
  })

  names
}
