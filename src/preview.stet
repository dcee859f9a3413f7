// Looks at a few lines from all over the map files, to plan how to read them. A wrong guess costs
// time, and changes no answer.
import random
import ./building_lines { BuildingLines }
import ./ruler { Ruler }
import ./source { Extent, Source }
import ./strips

const most_looks = 2048
const bytes_per_look = 256
const least_spacing = 64 * bytes_per_look

// It takes this many looks to conclude that a file has no buildings.
const convincing_looks = 64

pub data Preview {
  rows: Ruler,                 // Divides the buildings into strips.
  has_only_areas: List<Bool>,  // One for each file.
}

pub fn Preview.new(files: [Source]) -> Preview {
  spacing = max(files.sum(file => file.size) / most_looks, least_spacing)
  var rng = random.new(1), ys = List<Int>(), has_only_areas = List<Bool>()
  for file in files {
    (stretches, found_before) = (file.extents(spacing), ys.size)
    for stretch in stretches {
      start = rng.between(stretch.start, stretch.end - 1)
      file.each_chunk(Extent { start, end: min(start + bytes_per_look, file.size) }, (text, _) => {
        for line in BuildingLines(text) {
          if line.parse() is some(building) { ys.push(building.at.y) }
        }
      })
    }

    has_only_areas.push(stretches.size >= convincing_looks and ys.size == found_before)
  }

  likely_buildings = ys.size * spacing / bytes_per_look
  Preview { rows: Ruler(ys, strips.best_count(likely_buildings)), has_only_areas }
}
