// What the commands print.
import unicode
import ./approximation
import ./chance { Chance }
import ./filter { Count, Filter, Layout, can_build }
import ./notation
import ./rotation { Peak, Schedule }

// A filter, and its fullest moment.
data Row { filter: Filter, peak: Peak }

pub fn odds(bits: Count, marks: Count, schedule: Schedule, with_fractions: Bool) -> Text {
  require marks <= bits

  var rows = List<Row>(), notes = ""
  for layout in Layout.all {
    if can_build(layout, bits, marks) {
      filter = Filter { layout, bits, marks }
      rows.push(Row { filter, peak: schedule.fullest(filter) })
    } else {
      notes.add("There's no sectioned filter, as {bits} bits don't make {marks} equal sections.\n")
    }
  }

  paragraphs([comparison(rows, schedule), notes, if with_fractions { fractions(rows) } else { "" }])
}

fn comparison(rows: [Row], schedule: Schedule) -> Text {
  var lines: List<List<Text>> = [
    ["layout", "bits", "marks", "total bits", "exact odds", "approximation", "exact/approx"],
  ]
  periods_differ = schedule.periods.size > 1
  if periods_differ { lines[0].push("fullest at") }

  for row in rows {
    Row { filter, peak } = row
    estimate = approximation.estimate(filter, schedule, peak.period)
    var cells: List<Text> = [
      filter.layout.name,
      "{filter.bits}",
      "{filter.marks}",
      "{filter.bits * schedule.generations}",
      notation.rounded(peak.chance),
      notation.rounded(estimate),
      times_as_likely(peak.chance, estimate),
    ]
    if periods_differ { cells.push("end of period {peak.period + 1}") }
    lines.push(cells)
  }

  unicode.format_table(lines, [:left, :right, :right, :right])
}

fn times_as_likely(exact: Chance, estimate: Chance) -> Text {
  if estimate.hits.is_zero() { return "-" }
  notation.quotient(exact.hits.mul(estimate.total), estimate.hits.mul(exact.total), 4)
}

fn fractions(rows: [Row]) -> Text {
  rows
    .map(row => "{row.filter.layout.name}: {notation.in_lowest_terms(row.peak.chance)}\n")
    .join("")
}

// Puts a blank line between the parts that aren't empty.
fn paragraphs(parts: [Text]) -> Text { parts.filter(part => not part.is_empty()).join("\n") }
