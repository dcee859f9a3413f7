import ./maps { read_text }

// a and b are neighbors, and c touches a at a corner. d overlaps b, along whose edge it runs, and
// the tangled e has an edge of a's.
const five_areas = """
  area a 0,0 4,0 4,4 0,4
  area b 4,0 8,0 8,4 4,4
  area c -4,4 0,4 0,8
  area d 6,0 12,0 12,2 6,2
  area e 0,0 4,0 0,-4 4,-4
  """

// Whether a building at that point can go to the area, and where it's then counted and pinned.
fn judged(at: Str, area: Str) -> Text {
  map = read_text("{five_areas}\nbuilding h {at}\nassign h {area}")
  found = Ledger(map, Atlas(map.areas)).into_findings()
  expect found.pinned == found.workloads
  expect found.good_assignments + found.bad_assignments.size == 1
  expect found.miscounts.is_empty() == (found.workloads.sum() == 1)
  var verdict = if found.good_assignments == 1 { "good " } else { "bad " }
  for number, workload in found.workloads { verdict.add(map.areas[number].name.repeat(workload)) }
  verdict
}

test judged {
  "1,1", "a"   => "good a"
  "1,1", "b"   => "good b"
  "5,3", "a"   => "good a"
  "4,2", "b"   => "good b"
  "1,1", "c"   => "bad a"
  "0,4", "c"   => "bad a"
  "5,3", "d"   => "bad b"
  "7,1", "b"   => "good b"
  "7,1", "d"   => "good d"
  "7,1", "a"   => "bad bd"
  "50,50", "c" => "good c"
  "50,50", "e" => "good e"
  "2,-1", "e"  => "good e"
  "2,-1", "a"  => "bad e"
  "1,1", "e"   => "bad a"
}
