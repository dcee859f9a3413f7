// Runs `lists` on a simulated machine.
import server/scenarios { run_command, write_file }
import ../main { with_tool }
import ./helpers { decided_ward, refused_as_empty, summed_up, ward, ward_decisions }

test "the lists for the example ward" with scenarios {
  expected = """
    area,building,x,y
    Market,B1,5,5
    Market,B3,25,8
    Market,B5,20,15
    Mosque,B6,40,10
    Mosque,B7,60,10
    Mosque,B10,90,15
    River,B2,12,20
    River,B4,33,25
    River,B9,30,40
    School,B8,68,28
    """
  with_tool(() => {
    write_file("ward.txt", ward)
    write_file("decisions.txt", ward_decisions)
    expect run_command("lists decisions.txt ward.txt --limit 3")
      == summed_up(1, "{expected}\n", decided_ward)
  })
}

test "buildings that aren't counted once are listed last, and quotes are doubled" with scenarios {
  input = """
    area B 5,0 15,0 15,10 5,10
    area A 0,0 10,0 10,10 0,10
    building lost -1,-1
    building both 7,5
    building h2 12,5
    building Chief"s 1,1
    """
  expected = "area,building,x,y\nA,\"Chief\"\"s\",1,1\nB,h2,12,5\n,lost,-1,-1\n,both,7,5\n"
  with_tool(() => {
    expect run_command("lists -", input: input)
      == summed_up(1, expected, "2 areas, 2 of 4 buildings counted once, 3 problems")
    quoted = run_command("lists -", input: "area \"Ọ̀yọ́\" 0,0 4,0 0,4\nbuilding =h +01,1")
    expect quoted.stdout.lines()[1] == `"""Ọ̀yọ́""",=h,1,1`
  })
}

test "lists with no buildings have just the header, and a refused map has none" with scenarios {
  with_tool(() => {
    expect run_command("lists areas")
      == summed_up(0, "area,building,x,y\n", "2 areas, 0 of 0 buildings counted once, 0 problems")
    expect run_command("lists areas -") == refused_as_empty("-")
  })
}

test "names go by their bytes, however the map is spaced and its points are written"
    with scenarios {
  input = "\u{feff}# Ward 3\r\narea market 0,0 10,0 10,10 0,10 0,0\r\n"
    + "area\tRiver  10,0 20,0 20,10 10,10\r\n"
    + "  building \u{1ecc}ja +05,-0\r\nbuilding O\u{323}ja 5,0\r\nbuilding gate\t10,5"
  expected = "area,building,x,y\nRiver,gate,10,5\nmarket,\u{1ecc}ja,5,0\nmarket,O\u{323}ja,5,0\n"
  with_tool(() => {
    expect run_command("lists -", input: input)
      == summed_up(0, expected, "2 areas, 3 of 3 buildings counted once, 0 problems")
  })
}
