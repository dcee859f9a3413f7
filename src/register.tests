import file_details
import io
import system { FakeDisk }
import ./district { District }
import ./maps { read_text }
import ./shapes { point }

with Fs, Disk, FileInfo, FileControl = FakeDisk.new()

fn street(length: Size) -> Text {
  List
    .filled_by(length, i => {
      "{["", "# building no 1,1\n", " \t", "\r\n"][i % 4]}building house-{i} {i},7\n"
    })
    .join("")
}

test "finds every building again, among other lines" {
  map = read_text(street(70), each(20, 700, 9000))
  step = each(1, 3, 17)
  wanted = List.filled_by(70, i => i).filter(i => i % step == 0)
  expect map.names.look_up(wanted.map(i => (i, point(i, 7)))) == wanted.map(i => "house-{i}")
}

test "reads every name, and finds buildings by theirs" {
  map = read_text("\u{feff}{street(70)}", each(20, 700, 9000))
  sites = map.buildings.sites()
  names = map.names.read_all(sites)
  for i in 0..70 { expect names.of(i) == "house-{i}" }
  expect map.names.find_all(["house-69", "no", "house-0", "house-69"], sites) == [69, none, 0, 69]
}

test "a fingerprint that comes twice isn't enough to refuse a name" {
  map = read_text(street(2), 20)
  prints =
    map.names.pages.map(_ => Fingerprints([fingerprints.of("house-0"), fingerprints.of("house-1")]))
  expect repeated_name(map.names.files, map.names.pages.map(page => page.part), prints) is none
}

test "a file that has changed gives no wrong name, even if its time was put back" {
  comment = "#".repeat(300_000)
  io.save("map", "building a 1,1\n{comment}")
  map = District.read([Source.open("map")])
  expect map.names.look_up([(0, point(1, 1))]) == ["a"]
  file = io.open_to_write("map")
  modified = file.stat().modified
  file.write_at(0, each("building b 2,2", "building b 2;2", "#"))
  file_details.set_metadata(file, modified: modified)
  expect map.names.look_up([(0, point(1, 1))]) fails io.Error { reason: :changed, .. }
}

test "nor are all its names read, if a building has moved, gone or come" {
  io.save("map", "building a 1,1\n{"#".repeat(300_000)}")
  map = District.read([Source.open("map")])
  file = io.open_to_write("map")
  modified = file.stat().modified
  file.write_at(0, each("building b 2,2", "#", "building a 1,1\nbuilding b 1,1\n"))
  file_details.set_metadata(file, modified: modified)
  expect map.names.read_all([point(1, 1)]) fails io.Error { reason: :changed, .. }
  expect map.names.find_all(["a"], [point(1, 1)]) fails io.Error { reason: :changed, .. }
}
