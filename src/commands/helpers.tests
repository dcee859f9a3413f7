// The results and the maps that the commands' tests share.
import server/scenarios { CommandResult }

pub fn printed(exit_code: u8, lines: Str) -> CommandResult {
  CommandResult { exit_code, stdout: "{lines}\n" }
}

pub fn refused(message: Str) -> CommandResult {
  CommandResult { exit_code: 2, stderr: "counted: {message}\n" }
}

pub fn refused_as_empty(file: Str) -> CommandResult {
  refused("{file}: there are no areas or buildings in it")
}

pub fn summed_up(exit_code: u8, stdout: Str, summary: Str) -> CommandResult {
  CommandResult { exit_code, stdout, stderr: "summary: {summary}\n" }
}

pub const ward: [u8] = embed "../../examples/ward.txt"

pub const ward_decisions =
  "assign B8 School\nassign B10 Mosque\nassign B4 River\nassign B2 River\nassign B6 Mosque\n"

pub const decided_ward = "5 areas, 10 of 10 buildings counted once, 5 assigned, 2 problems"
pub const market_and_river = "area Market 0,0 10,0 10,10 0,10\narea River 10,0 20,0 20,10 10,10\n"

// Adds buildings that are given as in "hut 1,1; shop 2,2".
pub fn with_buildings(areas: Str, buildings: [Text]) -> Text {
  "{areas}building {buildings.join("; ").replace("; ", "\nbuilding ")}\n"
}

pub fn market_with(buildings: Str) -> Text { with_buildings(market_and_river, [buildings]) }

pub const three_flats = "flat1 9,5; hut1 1,1; flat2 9,5; hut2 2,2; flat3 9,5"
