// Picks the buildings out of a map file's text, for a preview or to read their names again.
import ./geometry { Point }
import ./map_file { parse_line }

pub data Building { name: Text, at: Point }

// A line that starts as a building's does. If the reader has accepted it, then it is one.
pub type BuildingLine { line: [u8], after_kind: [u8] }

// The buildings' lines in some text, from an offset on.
pub type BuildingLines { text: [u8], pub readonly at: Size }

pub fn BuildingLines.new(text: [u8], at: Size = 0) -> BuildingLines { BuildingLines { text, at } }

pub BuildingLines is Iterator {
  inline fn next(edit self) -> BuildingLine? {
    while @at < @text.size {
      line = @text[@at..@at + @text[@at..].find_or_end('\n')]
      @at += line.size + 1
      after_kind = line.trim_start().strip_prefix("building") else continue
      return BuildingLine { line, after_kind }
    }

    none
  }
}

// Returns none if the line is wrong.
pub fn BuildingLine.parse(self) -> Building? {
  :building(name, at) = (parse_line(@line) catch _ { return none }) else return none
  Building { name, at }
}

// This is much faster than `parse`, as it checks nothing.
pub fn BuildingLine.name(self) -> [u8]? { @after_kind.words().first() }
