import ./checks
import ./maps { read_text }

test "findings about buildings keep their order from one job to the next" {
  var file = "area a 0,0 9,0 0,9\narea b 1,1 4,1 1,4\narea c 20,0 29,0 20,9\n"
  var expected = "nested: b lies inside a\n"
  for i in 0..2 * lines_per_job {
    at = if i % 3 == 0 { "6,1" } else { "2,2" }
    file.add("building h{i} {at}\n")
    if i % 4 != 0 {
      file.add("assign h{i} c\n")
      expected.add("bad assignment: h{i} at {at} can't go to c\n")
    }

    if at == "2,2" { expected.add("claimed twice: h{i} at 2,2 by a, b\n") }
  }

  map = read_text(file)
  found = checks.run(map, 9999)
  expect of(map, found, Settings { limit: 9999 }).cut_text("summary: ").0 == expected
  expect found.problems(9999) == expected.lines().size
}
