// What the command says when it fails or warns. The words are written out here, and never taken
// from the code that's tested.
import server/scenarios { CommandResult }

pub fn failure(message: Str) -> CommandResult {
  CommandResult { exit_code: 1, stderr: "flightlog: {message}\n" }
}

// Why a salvage is refused.

pub const only_flights_6_and_7 =
  failure("the log has no intact page of that flight, only of [6, 7]")

pub const different_salvage =
  failure("the store holds a different salvage, of flight 7, so choose a new folder")

pub const would_lose_pages =
  failure("the folder holds pages that this salvage would lose, so choose a new folder")

pub fn missing_file(name: Str) -> CommandResult { failure("\"{name}\": no such file or folder") }

pub fn inside_store(name: Str) -> CommandResult {
  failure("\"{name}\": the log is inside the store's folder, so choose another folder")
}

pub fn same_file(earlier: Str, later: Str) -> CommandResult {
  failure("{earlier} and {later} are the same file")
}

pub fn contradiction(earlier: Str, later: Str) -> CommandResult {
  failure("the pages that begin with records {earlier} and {later} contradict each other")
}

// Why a lookup fails.

pub const unfinished_store = failure("the store holds no finished salvage")
pub const damaged_index = failure("the store's index is damaged, so salvage into a new folder")
pub const damaged_records = failure("the store's records are damaged, so run the salvage again")
pub const damaged_places = failure("the store's places are damaged, so run the salvage again")
pub const no_places = failure("the store has no places, so run the salvage again")

// Why a report isn't saved.

pub fn not_saved(name: Str, reason: Str) -> CommandResult {
  failure("\"{name}\": the report can't be saved there: {reason}")
}

pub const is_spared = "it's a copy of the log or a file of the store"
pub const not_text = "it isn't text, so it may be a log or a store's file"
pub const not_a_report = "it's neither empty nor a report of this flight"

pub const draft_is_spared =
  "its hidden draft would replace a copy of the log or a file of the store"

// A line of a report.
pub fn recorder_warning(name: Str) -> Text {
  "warning: {name} shares no page of this flight with another copy, "
    + "so check that it is from the same recorder"
}
