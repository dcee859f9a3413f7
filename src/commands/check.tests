// Runs `check` on a simulated machine.
import server/scenarios { run_command, write_file }
import ../main { with_tool }
import ./helpers { market_with, printed, refused_as_empty, three_flats, ward }

// So many buildings in a row, going east from just past a point.
fn homes(count: Size, x: Int, y: Int) -> Text {
  List.filled_by(count, i => "building h{i + 1} {x + i + 1},{y}\n").join("")
}

fn one_each(takers: Str, giver: Str) -> Text {
  takers.words().map(taker => "  transfer: {taker} could take 1 building from {giver}\n").join("")
}

test "the example ward" with scenarios {
  expected = """
    nested: Clinic lies inside River
    crossing: Mosque enters School on its edge 80,30 to 40,30
    claimed twice: B8 at 68,28 by Mosque, School
    never claimed: B10 at 90,15
    overloaded: Market has 6 buildings, 3 over the limit of 3
      transfer: River could take 2 buildings from Market
      transfer: Mosque could take 1 building from Market
    summary: 5 areas, 8 of 10 buildings counted once, 5 problems
    """
  with_tool(() => {
    write_file("ward.txt", ward)
    expect run_command("check ward.txt --limit 3") == printed(1, expected)
  })
}

test "a sound map in two files, with a building on the border" with scenarios {
  expected = """
    workload: a has 1 building
    workload: b has 0 buildings
    summary: 2 areas, 1 of 1 building counted once, 0 problems
    """
  with_tool(() => {
    expect run_command("check areas - --workloads --limit 1", input: "building h 4,2")
      == printed(0, expected)
  })
}

test "a map with no areas" with scenarios {
  with_tool(() => {
    expect run_command("check -") == refused_as_empty("-")
    expect run_command("check -", input: "building h 0,0") == printed(
      1,
      "never claimed: h at 0,0\nsummary: 0 areas, 0 of 1 building counted once, 1 problem",
    )
  })
}

test "an area that's drawn again with an extra corner covers the same ground" with scenarios {
  input = """
    area Market 0,0 10,0 10,10 0,10
    area Farm 10,10 20,10 20,20 10,20
    area Field 20,20 20,15 20,10 10,10 10,20
    area Knot 10,0 10,10 20,0 20,8
    building h1 1,1
    building h2 2,2
    """
  edges = "edge 10,10 to 20,0 meets its edge 20,8 to 10,0"
  expected = """
    tangled: Knot isn't compared with other areas, as its {edges}
    nested: Farm covers the same ground as Field
    overloaded: Market has 2 buildings, 1 over the limit of 1
      no room: Market would still have 1 building too many
    summary: 4 areas, 2 of 2 buildings counted once, 3 problems
    """
  with_tool(() => {
    expect run_command("check - --limit 1", input: input) == printed(1, expected)
  })
}

// Transfers.

test "an area that's just one building over is relieved" with scenarios {
  areas = "area Market 0,0 10,0 10,10 0,10\narea River 10,0 20,0 20,10 10,10\n"
  input = "{areas}building h1 1,1\nbuilding h2 2,2\nbuilding h3 3,3\n"
  expected = """
    overloaded: Market has 3 buildings, 1 over the limit of 2
      transfer: River could take 1 building from Market
    summary: 2 areas, 3 of 3 buildings counted once, 1 problem
    """
  with_tool(() => {
    expect run_command("check - --limit 2", input: input) == printed(1, expected)
  })
}

test "every one of a road's neighbors is asked" with scenarios {
  var input = "area Road 0,0 80,0 80,10 0,10\n"
  for farm in 1..=8 {
    (west, east) = (10 * farm - 10, 10 * farm)
    input.add("area F{farm} {west},10 {east},10 {east},20 {west},20\n")
  }

  expected = "overloaded: Road has 9 buildings, 8 over the limit of 1\n"
    + one_each("F1 F2 F3 F4 F5 F6 F7 F8", "Road")
    + "summary: 9 areas, 9 of 9 buildings counted once, 1 problem"
  with_tool(() => {
    expect run_command("check - --limit 1", input: input + homes(9, 0, 5)) == printed(1, expected)
  })
}

test "an area deep inside a district has all its neighbors" with scenarios {
  steps = [(0, 0), (5, 0), (10, 0), (10, 5), (10, 10), (5, 10), (0, 10), (0, 5)]
  var input = ""
  for area in 0..36 {
    corners = steps.map(((x, y)) => "{area % 6 * 10 + x},{area / 6 * 10 + y}")
    input.add("area A{(area + 1).zero_pad(2)} {corners.join(" ")}\n")
  }

  expected = "overloaded: A15 has 5 buildings, 4 over the limit of 1\n"
    + one_each("A09 A14 A16 A21", "A15")
    + "summary: 36 areas, 5 of 5 buildings counted once, 1 problem"
  with_tool(() => {
    expect run_command("check - --limit 1", input: input + homes(5, 20, 25)) == printed(1, expected)
  })
}

test "no transfer goes across a corner, or to a tangled area" with scenarios {
  input = """
    area busy 0,0 4,0 4,4 0,4
    area corner 4,4 8,4 8,8 4,8
    area copy 8,8 8,4 4,4 4,8
    area inner 5,5 6,5 5,6
    area knot 4,0 4,4 8,0 8,3
    building h1 1,1
    building h2 1,1
    """
  expected = """
    tangled: knot isn't compared with other areas, as its edge 4,4 to 8,0 meets its edge 8,3 to 4,0
    nested: copy covers the same ground as corner
    nested: inner lies inside copy
    nested: inner lies inside corner
    overloaded: busy has 2 buildings, 1 over the limit of 1
      no room: busy would still have 1 building too many
    summary: 5 areas, 2 of 2 buildings counted once, 5 problems
    """
  with_tool(() => {
    expect run_command("check - --limit 1", input: input) == printed(1, expected)
  })
}

test "a check counts buildings, and not compounds" with scenarios {
  expected = """
    overloaded: Market has 5 buildings, 1 over the limit of 4
      transfer: River could take 1 building from Market
    summary: 2 areas, 5 of 5 buildings counted once, 1 problem
    """
  with_tool(() => {
    expect run_command("check - --limit 4", input: market_with(three_flats)) == printed(1, expected)
  })
}

// Assignments.

test "good assignments change the counts, and bad ones are listed" with scenarios {
  input = "assign B9 Clinic\nassign B8 Market\nassign B10 River\nassign B1 School\nassign B7 Market"
  expected = """
    nested: Clinic lies inside River
    crossing: Mosque enters School on its edge 80,30 to 40,30
    bad assignment: B1 at 5,5 can't go to School
    bad assignment: B8 at 68,28 can't go to Market
    claimed twice: B8 at 68,28 by Mosque, School
    bad assignment: B9 at 30,40 can't go to Clinic
    workload: Clinic has 0 buildings
    workload: Market has 7 buildings
    workload: Mosque has 1 building
    workload: River has 2 buildings
    workload: School has 1 building
    summary: 5 areas, 9 of 10 buildings counted once, 2 assigned, 6 problems
    """
  with_tool(() => {
    write_file("ward.txt", ward)
    expect run_command("check ward.txt - --workloads", input: input) == printed(1, expected)
  })
}

test "no transfer moves a building that has an assign line, good or bad" with scenarios {
  input = """
    area A 0,0 10,0 10,10 0,10
    area B 10,0 20,0 20,10 10,10
    area C 20,0 30,0 30,10 20,10
    building h1 1,1
    building h2 2,2
    building h3 3,3
    building h4 -5,5
    assign h1 A
    assign h2 C
    assign h4 A
    """
  expected = """
    bad assignment: h2 at 2,2 can't go to C
    overloaded: A has 4 buildings, 2 over the limit of 2
      transfer: B could take 1 building from A
      no room: A would still have 1 building too many
    summary: 3 areas, 4 of 4 buildings counted once, 2 assigned, 2 problems
    """
  with_tool(() => {
    expect run_command("check - --limit 2", input: input) == printed(1, expected)
  })
}

test "the summary counts assignments even if none is good" with scenarios {
  expected = """
    bad assignment: h at 1,1 can't go to c
    summary: 3 areas, 1 of 1 building counted once, 0 assigned, 1 problem
    """
  input = "area c 9,9 9,12 12,9\nbuilding h 1,1\nassign h c"
  with_tool(() => {
    expect run_command("check areas -", input: input) == printed(1, expected)
  })
}
