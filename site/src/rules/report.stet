// Writes every flight's boarding times and bags for a spreadsheet.
import csv
import ./clock
import ./comparison { Comparison }
import ./workspace { Plan }

// There's a row for each flight, and a column of seconds for each plan that has been studied.
// After those come two columns of bags for each.
pub fn times_as_csv(comparison: Comparison, plans: [Plan]) -> Text {
  var rows = List<List<Text>>.filled_by(comparison.trial.flights, i => ["{i + 1}"])
  var heading: List<Text> = ["Flight"]
  for plan in plans {
    study = comparison.studies.get(plan.id) else continue
    heading.push("{plan.name} (seconds)")
    for i, ticks in study.ticks { rows[i].push("{clock.seconds(ticks)}") }
  }

  for plan in plans {
    study = comparison.studies.get(plan.id) else continue
    heading.append(["{plan.name} (bags checked)", "{plan.name} (bags with no bin)"])
    for i, tally in study.bag_tallies { rows[i].append(["{tally.checked}", "{tally.with_no_bin}"]) }
  }

  var out = csv.Writer.for_people(',')
  out.write_row(heading)
  for row in rows { out.write_row(row) }

  // Excel needs the byte-order mark to read a name that isn't ASCII.
  "\u{feff}{out.take_text()}"
}
