// Runs `plan` on a simulated machine.
import server/scenarios { run_command, write_file }
import ../main { with_tool }
import ./helpers {
  decided_ward, market_and_river, market_with, refused_as_empty, summed_up, three_flats, ward,
  ward_decisions, with_buildings,
}

const school = "area School 0,10 10,10 10,20 0,20\n"
const town = "area Town 20,0 30,0 30,10 20,10\n"
const four_areas = "{market_and_river}{school}{town}"
const overlapping = "area Market 0,0 11,0 11,10 0,10\narea River 9,0 20,0 20,10 9,10\n"
const town_homes = "t1 21,5; t2 22,5; t3 23,5; t4 24,5; t5 25,5; t6 26,5"

// So many buildings on one point, as in "flat1 9,5; flat2 9,5".
fn compound(name: Str, count: Size, at: Str) -> Text {
  List.filled_by(count, number => "{name}{number + 1} {at}").join("; ")
}

fn assigned(buildings: Str, area: Str) -> Text {
  buildings.words().map(building => "assign {building} {area}\n").join("")
}

fn expect_plan(input: Str, limit: Size, lines: Str, summary: Str) {
  exit_code: u8 = if summary.ends_with(", 0 problems") { 0 } else { 1 }
  with_tool(() => {
    expect run_command("plan - --limit {limit}", input: input)
      == summed_up(exit_code, lines, summary)
  })
}

test "the plan for the example ward, which leaves nothing to plan" with scenarios {
  with_tool(() => {
    write_file("ward.txt", ward)
    expect run_command("plan ward.txt --limit 3") == summed_up(1, ward_decisions, decided_ward)
    expect run_command("plan ward.txt - --limit 3", input: ward_decisions)
      == summed_up(1, "", decided_ward)
  })
}

// Settling missed homes.

test "a plan compares distances exactly, over the whole grid" with scenarios {
  input = """
    area West -900000000,-1000000000 -900000000,1000000000 -1000000000,0
    area Yonder 899999999,-1000000000 900000001,1000000000 1000000000,0
    building h1 0,0
    """
  summary = "2 areas, 1 of 1 building counted once, 1 assigned, 0 problems"
  with_tool(() => {
    for reach in ["", "--reach 900000000", "--reach {Int.max_value()}"] {
      expect run_command("plan - {reach}", input: input)
        == summed_up(0, "assign h1 Yonder\n", summary)
    }

    expect run_command("plan - --reach 899999999", input: input)
      == summed_up(1, "", "2 areas, 0 of 1 building counted once, 1 problem")
    expect run_command("plan - --reach=-1", input: input).exit_code == 2
    expect run_command("plan areas -") == refused_as_empty("-")
  })
}

test "a home that's exactly the reach from a slanting edge is within it" with scenarios {
  input = """
    area South 0,0 30,40 -10,70 -40,30
    area North 30,40 60,80 20,110 -10,70
    building exact 400000015,-299999980
    building beyond 400000016,-299999980
    building tie 400000030,-299999960
    """
  summary = "2 areas, 2 of 3 buildings counted once, 2 assigned, 1 problem"
  with_tool(() => {
    expect run_command("plan - --reach 500000000", input: input)
      == summed_up(1, "assign exact South\nassign tie North\n", summary)
  })
}

test "a plan leaves homes that are out of reach or by a tangle, and breaks ties" with scenarios {
  input = """
    area B 10,0 20,0 20,10 10,10
    area A 0,0 10,0 10,10 0,10
    area Knot 0,12 10,22 10,12 0,22
    building h2 8,7
    building h1 8,3
    building tie 10,-2
    building far 24,14
    building knotted 5,13
    building edge -3,-4
    """
  with_tool(() => {
    expect run_command("plan - --limit 3 --reach 5", input: input) == summed_up(
      1,
      "assign tie A\nassign edge A\nassign h2 B\n",
      "3 areas, 4 of 6 buildings counted once, 3 assigned, 3 problems",
    )
  })
}

test "a missed compound is settled, and one on the border is handed over" with scenarios {
  input = market_with("gate1 10,4; lost1 -2,5; gate2 10,4; hut 5,5; lost2 -2,5")
  lines = assigned("lost1 lost2", "Market") + assigned("gate1 gate2", "River")
  expect_plan(input, 4, lines, "2 areas, 5 of 5 buildings counted once, 4 assigned, 0 problems")
}

// Settling homes that are claimed twice.

test "disputed homes go to another claimant once the first is full" with scenarios {
  input = with_buildings(overlapping, [
    compound("m", 3, "1,5"),
    compound("r", 3, "19,5"),
    "d1 10,2; d2 10,4; d3 10,6; d4 10,8",
  ])
  summary = "2 areas, 10 of 10 buildings counted once, 4 assigned, 1 problem"
  lines = assigned("d1 d2", "Market") + assigned("d3 d4", "River")
  expect_plan(input, 5, lines, summary)
}

test "a disputed compound has to fit whole, beside all the missed homes" with scenarios {
  miscounted = "flat1 10,5; hut 10,2; flat2 10,5; lost1 -1,5; lost2 -2,5"
  input =
    with_buildings(overlapping, [compound("m", 2, "1,5"), compound("r", 3, "19,5"), miscounted])
  summary = "2 areas, 10 of 10 buildings counted once, 5 assigned, 1 problem"
  lines = "assign flat1 River\nassign hut Market\nassign flat2 River\n"
    + assigned("lost1 lost2", "Market")
  expect_plan(input, 5, lines, summary)
}

test "a disputed compound that fits no claimant goes by the workloads" with scenarios {
  input = with_buildings(overlapping, [
    compound("m", 4, "1,5"),
    compound("r", 3, "19,5"),
    compound("flat", 3, "10,5"),
    "hut 10,2",
  ])
  summary = "2 areas, 11 of 11 buildings counted once, 4 assigned, 2 problems"
  lines = assigned("flat1 flat2 flat3", "River") + assigned("hut", "Market")
  expect_plan(input, 5, lines, summary)
}

// Transfers.

test "a plan hands over a whole compound" with scenarios {
  summary = "2 areas, 5 of 5 buildings counted once, 3 assigned, 0 problems"
  expect_plan(market_with(three_flats), 4, assigned("flat1 flat2 flat3", "River"), summary)
}

test "compounds go nearest first, until enough buildings have gone" with scenarios {
  input = market_with("c1 7,5; d1 3,3; d2 3,3; c2 7,5; shop 9,1; d3 3,3; hut 1,1")
  summary = "2 areas, 7 of 7 buildings counted once, 3 assigned, 0 problems"
  expect_plan(input, 5, assigned("shop c1 c2", "River"), summary)
}

test "compounds that are equally near go in order of their first buildings" with scenarios {
  input = market_with("q2 9,8; p1 9,2; p2 9,2; q1 9,8; next 9,3; h1 1,1; h2 2,2; h3 3,3")
  summary = "2 areas, 8 of 8 buildings counted once, 4 assigned, 0 problems"
  expect_plan(input, 5, assigned("q2 q1 p1 p2", "River"), summary)
}

test "a building that has a line is no part of a compound" with scenarios {
  input = "{market_with(three_flats)}assign flat2 Market\n"
  summary = "2 areas, 5 of 5 buildings counted once, 3 assigned, 0 problems"
  expect_plan(input, 4, assigned("flat1 flat3", "River"), summary)
}

test "each of a giver's takers gets whole compounds" with scenarios {
  input = market_with("e1 9,2; e2 9,2; e3 8,2; e4 8,2; n1 2,9; n2 2,9; h1 1,1; h2 2,2; h3 3,3")
    + "building s1 5,15\narea School 0,10 10,10 10,20 0,20\n"
  lines = assigned("e1 e2 e3 e4", "River") + assigned("n1 n2", "School")
  expect_plan(input, 4, lines, "3 areas, 10 of 10 buildings counted once, 6 assigned, 0 problems")
}

test "a compound that doesn't fit is passed over, however far off the next is" with scenarios {
  buildings = [compound("flat", 3, "9,5"), "gate 0,5; hut 1,1", compound("r", 3, "15,5")]
  summary = "2 areas, 8 of 8 buildings counted once, 1 assigned, 0 problems"
  expect_plan(with_buildings(market_and_river, buildings), 4, "assign hut River\n", summary)
}

test "a plan leaves an overload sooner than split a compound" with scenarios {
  input = with_buildings(market_and_river, [
    "shop 9,5",
    compound("flat", 3, "8,5"),
    compound("yard", 4, "1,5"),
    compound("r", 2, "15,5"),
  ])
  summary = "2 areas, 10 of 10 buildings counted once, 1 assigned, 1 problem"
  expect_plan(input, 5, "assign shop River\n", summary)
}

test "a compound that fits no neighbor isn't shared among them" with scenarios {
  input = with_buildings("{market_and_river}{school}area West -10,0 0,0 0,10 -10,10\n", [
    compound("flat", 8, "5,5"),
    compound("r", 3, "15,5"),
    compound("s", 3, "5,15"),
    compound("w", 3, "-5,5"),
  ])
  summary = "4 areas, 17 of 17 buildings counted once, 1 problem"
  expect_plan(input, 4, "", summary)
}

test "a transfer is skipped if its giver is already within the limit" with scenarios {
  input = with_buildings(four_areas, [
    compound("flat", 4, "9,5"),
    compound("yard", 3, "2,9"),
    "s1 5,15",
    town_homes,
  ])
  summary = "4 areas, 14 of 14 buildings counted once, 4 assigned, 1 problem"
  expect_plan(input, 4, assigned("flat1 flat2 flat3 flat4", "River"), summary)
}

test "a transfer stops once its giver is within the limit" with scenarios {
  others = "n1 2,9; n2 3,8; h1 1,1; h2 2,2; h3 3,3; s1 5,15; s2 5,15"
  input = with_buildings(four_areas, [compound("flat", 3, "9,5"), others, town_homes])
  summary = "4 areas, 16 of 16 buildings counted once, 5 assigned, 1 problem"
  lines = assigned("flat1 flat2 flat3", "River") + "assign n1 School\nassign t1 River\n"
  expect_plan(input, 4, lines, summary)
}

// Later rounds of transfers.

test "an area that has given a compound may then take a building" with scenarios {
  input = with_buildings("{market_and_river}{town}", [
    compound("flat", 2, "11,5"),
    "r1 15,1; r2 15,2; t1 21,5; t2 22,5; t3 23,5; t4 24,5",
  ])
  lines = assigned("flat1 flat2", "Market") + assigned("t1", "River")
  expect_plan(input, 3, lines, "3 areas, 8 of 8 buildings counted once, 3 assigned, 0 problems")
}

test "a giver turns to another neighbor once a compound has filled the first" with scenarios {
  input = with_buildings("{market_and_river}{town}area Well 30,0 40,0 40,10 30,10\n", [
    compound("flat", 2, "9,5"),
    "hut 1,1; shop 21,5",
    compound("yard", 2, "29,5"),
  ])
  lines = assigned("flat1 flat2", "River") + assigned("yard1 yard2", "Well")
  expect_plan(input, 2, lines, "4 areas, 6 of 6 buildings counted once, 4 assigned, 0 problems")
}
