// Remembers where in the map files the buildings are listed, and reads the names that are needed
// from there again.
import cores
import ./building_lines { BuildingLines }
import ./fingerprints { Fingerprint, Fingerprints }
import ./geometry { Point }
import ./map_file { buildings_per_bookmark }
import ./source { Extent, Source }

pub data Part { file: Size, extent: Extent }

// The bookmarks count from the start of the part, and so does the length, which reaches to the end
// of its last line.
pub data Page { part: Part, first_building: Size, size: Size, bookmarks: List<u32>, length: Size }

pub data Register { files: List<Source>, pages: List<Page> = [], size: Size = 0 }

// Returns the names of buildings, which are in rising order of number. Each has to stand where it
// did when its file was first read.
pub fn Register.look_up(self, wanted: [(Size, Point)]) -> List<Text> {
  var text = List<u8>(), at = 0, next = 0, end = 0  // text[at..] has the buildings next..end.
  wanted.map(((number, site)) => {
    page = @pages[@pages.partition_point(page => page.first_building <= number) - 1]
    file = @files[page.part.file]
    if number >= end {
      mark = (number - page.first_building) / buildings_per_bookmark
      page.read_from(mark, file, edit text)
      (at, next) = (0, page.first_building + mark * buildings_per_bookmark)
      end = min(next + buildings_per_bookmark, page.first_building + page.size)
    }

    var lines = BuildingLines(text, at)
    for _ in next..number { _ = lines.next() }
    building = lines.next()?.parse() else fail file.changed()
    if building.at != site { fail file.changed() }
    (at, next) = (lines.at, number + 1)
    take building.name
  })
}

// Reads the lines from one bookmark up to the next.
fn Page.read_from(self, mark: Size, file: Source, edit text: List<u8>) {
  end = if mark + 1 < @bookmarks.size { Int(@bookmarks[mark + 1]) } else { @length }
  text.truncate(end - @bookmarks[mark])
  text.grow_to(end - @bookmarks[mark], 0)
  file.read(@part.extent.start + @bookmarks[mark], edit text)
}

// The names of one page's buildings, end to end.
type PageNames { first_building: Size, text: Text = "", starts: List<u32> = [0] }

// Every building's name.
pub type Names { pages: List<PageNames> }

pub fn Names.of(self, building: Size) -> Str {
  page = @pages[@pages.partition_point(page => page.first_building <= building) - 1]
  index = building - page.first_building
  page.text[page.starts[index]..page.starts[index + 1]]
}

// Reads all the names, given where each building stood when its file was first read.
pub fn Register.read_all(self, sites: [Point]) -> Names {
  pages = cores.map(@pages, page => {
    var names = PageNames { first_building: page.first_building }
    @each_name(page, sites, (_, name) => {
      names.text.add(name)
      names.starts.push(u32(names.text.size))
    })

    names
  })

  Names { pages }
}

// Returns the number of the building that has each of these names, if there is one.
pub fn Register.find_all(self, wanted: [Str], sites: [Point]) -> List<Size?> {
  var numbers = Map<Text, Size?>()
  for name in wanted { numbers[name] = none }
  finds = cores.map(@pages, page => {
    var found = List<(Text, Size)>()
    @each_name(page, sites, (number, name) => if numbers.has(name) { found.push((name, number)) })
    found
  })

  for found in finds {
    for (name, number) in found { numbers[name] = number }
  }

  wanted.map(name => try numbers.get(name))
}

// Visits the number and the name of each of a page's buildings, which have to be where they were.
fn Register.each_name(self, page: Page, sites: [Point], visit: fn(Size, Str)) {
  if page.size == 0 { return }

  (file, end) = (@files[page.part.file], page.first_building + page.size)
  var number = page.first_building
  file.each_chunk(page.part.extent, (text, _) => {
    for line in BuildingLines(text) {
      building = line.parse() else continue
      if number == end or building.at != sites[number] { fail file.changed() }
      visit(number, building.name)
      number += 1
    }
  })

  if number < end { fail file.changed() }
}

// Returns the first name that two buildings have in these parts of the files, given each part's
// fingerprints.
pub fn repeated_name(files: [Source], parts: [Part], prints: [Fingerprints]) -> Text? {
  // Trying twice as many suspects in each round keeps false alarms from causing many readings.
  var suspects = Set<Fingerprint>(), enough = 1
  for last, repeats in fingerprints.repeats(prints) {
    suspects.extend(repeats)
    if suspects.size < enough and last < parts.size - 1 { continue }
    enough = 2 * suspects.size
    var seen = Set<Text>()
    for index, part in parts[..last + 1] {
      if not prints[index].has_any(suspects) { continue }
      for name in names_with(suspects, files[part.file], part.extent) {
        if seen.has(name) { return name }
        seen.add(name)
      }
    }

    suspects = Set()
  }

  none
}

fn names_with(prints: Set<Fingerprint>, file: Source, extent: Extent) -> List<Text> {
  var names = List<Text>()
  file.each_chunk(extent, (text, _) => {
    for line in BuildingLines(text) {
      name = line.name() else continue
      if prints.has(fingerprints.of(name)) { names.push(name.utf8_lossy()) }
    }
  })

  names
}
