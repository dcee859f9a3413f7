// Runs `sample` on a simulated machine.
import server/scenarios { run_command }
import ../main { with_tool }
import ./helpers { printed }

test "a sample can be piped into a check" with scenarios {
  with_tool(() => {
    made_up = run_command("sample --areas 7 --buildings 0 --mistakes 0 --seed 5")
    expect made_up.exit_code == 0
    expect run_command("check -", input: made_up.stdout)
      == printed(0, "summary: 7 areas, 0 of 0 buildings counted once, 0 problems")
  })
}

test "a seed always gives the same sample" with scenarios {
  expected = "area EA1 60,-67 338,-53 583,-75 848,-4 1103,-35 1056,285 472,1042 953,831 "
    + "913,1136 718,1101 1034,540 220,1026 -1,1016 13,761 17,486 61,184\n"
    + "building EA1-1 301,766\nbuilding EA1-2 237,775\nbuilding EA1-3 850,417\n"
    + "area EA2a 400,1400 600,1400 500,1600\n"
    + "area EA2 -1,1016 220,1026 472,1042 718,1101 913,1136 939,1405 915,1658 923,1915 "
    + "958,2150 742,2103 593,2043 365,1990 150,1906 144,1663 62,1436 10,1203\n"
    + "building EA2-1 584,1479\nbuilding EA2-2 598,2041\nbuilding EA2-3 474,1604"
  with_tool(() => {
    expect run_command("sample --areas 2 --buildings 3 --mistakes 100 --seed 7")
      == printed(0, expected)
  })
}
