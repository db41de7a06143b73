// Compares the commands with a small model, on flights whose pages all have one shape: two records
// in the new format, 10 ms apart, in a log that wraps around as the recorder's does. So the model
// works out the answers by arithmetic, from the runs of lost pages, and a period can be drawn from
// anywhere in the flight.
//
// The model in ../flights.tests varies the pages' shapes, formats and order, and works from a list
// of the surviving records. The two are kept apart, so that one slip can't be in both.
import server/scenarios { CommandResult, run_command }
import ../main { salvage_7, with_log }
import ../recorder { Fate, left_in_log, recorded }

type Fates = List<Fate> where 1 <= it.size <= 8

// Builds flight 7's log, with the pages starting at any place in it.
fn log_with(fates: Fates, landed: Bool, rotation: u8) -> List<u8> {
  var slots = List<List<u8>>()
  for number, fate in fates {
    is_last = number == fates.size - 1
    (new, before) = (recorded(7, number, is_last and landed), recorded(6, number, is_last))
    slots.push(left_in_log(fate, new, before))
  }

  first = Int(rotation) % slots.size
  concat([slots[first..].join([]), slots[..first].join([])])
}

// The model knows what happened to each page, and never looks at the log's bytes.
fn survives(fates: Fates, number: Int) -> Bool { fates.get(number) is some(:intact | :repeated) }

fn model_records(fates: Fates, from: Int, to: Int) -> Text {
  var text = ""
  for sequence in 0..2 * fates.size {
    time = 10 * ((sequence + 1) / 2)
    if survives(fates, sequence / 2) and from <= time <= to {
      text += "{sequence} {time} f7r{sequence}\n"
    }
  }

  text
}

fn model_gaps(fates: Fates, landed: Bool, from: Int, to: Int) -> Text {
  var text = ""
  for start in 0..=fates.size {
    if survives(fates, start) or (start > 0 and not survives(fates, start - 1)) { continue }
    var end = start
    while end < fates.size and not survives(fates, end) { end += 1 }

    if end < fates.size {
      if (from > 10 * end) or (to < 10 * start) { continue }
      text += "missing: records {2 * start} to {2 * end - 1}, "
      text += "between {10 * start} ms and {10 * end} ms\n"
    } else if (start < fates.size or not landed) and to >= 10 * start {
      text += "ending unconfirmed: any records from {2 * start} on, from {10 * start} ms\n"
    }
  }

  text
}

type NearbyTime = Int where 0 <= it <= 90

test "any mix of damage gives what the model says" (
  fates: Fates,
  landed: Bool,
  rotation: u8,
  from: NearbyTime,
  length: NearbyTime,
) with scenarios {
  with_log(log_with(fates, landed, rotation), () => {
    has_survivor = fates.any(fate => fate is :intact | :repeated)
    expect run_command(salvage_7).exit_code == if has_survivor { 0 } else { 1 }
    if not has_survivor { return }

    all_gaps = model_gaps(fates, landed, 0, 1000)
    expect run_command("gaps store").stdout == if all_gaps == "" { "no gaps\n" } else { all_gaps }
    expect run_command("find store").stdout == model_records(fates, 0, 1000)

    to = from + length
    expect run_command("find store --from {from} --to {to}") == CommandResult {
      stdout: model_records(fates, from, to),
      stderr: model_gaps(fates, landed, from, to),
    }
  })
}
