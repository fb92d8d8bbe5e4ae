// What the commands print. It's handed their answers, and adds the approximation, which
// nothing else may use.
import big { Nat }
import unicode
import ./approximation
import ./chance { Chance, nat }
import ./design { Design }
import ./filter { Count, Filter, Layout, Messages }
import ./notation
import ./odds { Odds }
import ./plan { Assessment, Plan }
import ./rotation { Schedule }
import ./search { Advice }
import ./traffic { Traffic }

const assumption =
  "These odds assume that every mark is hashed independently. Double hashing can be far worse.\n"

pub fn advice(found: Advice, word_bits: Count?, with_fractions: Bool) -> Text {
  require found.recommended is not none

  best = found.recommended else never
  var designs = List<Design>(), notes = schedule_note(best.schedule)
  for layout in Layout.all {
    match found.of_layout(layout) {
      some(design) => designs.push(design)
      none => notes.add("No {layout.name} design meets the target within the memory limit.\n")
    }
  }

  paragraphs([
    recommendation(best.filter, best.schedule.generations) + words_note(best.filter, word_bits),
    comparison(designs),
    notes + assumption,
    if with_fractions { fractions(designs) } else { "" },
  ])
}

pub fn no_design(max_bits: Count) -> Text {
  "No design meets the target within {max_bits.with_noun("bit", "bits")}.\n"
}

fn recommendation(filter: Filter, generations: Count) -> Text {
  kind = "{filter.layout.name} filter"
  filters = generations.with_noun(kind, "{kind}s")
  bits = filter.bits.with_noun("bit", "bits")
  marks = filter.marks.with_noun("mark", "marks")
  "Recommended: {filters} of {bits}, with {marks} for each message.\n"
}

// `word_bits` is none if the option wasn't given.
fn words_note(filter: Filter, word_bits: Count?) -> Text {
  bits = word_bits else return ""
  words = (filter.bits / bits).with_noun("word", "words")
  "Each filter is {words} of {bits.with_noun("bit", "bits")}.\n"
}

fn schedule_note(schedule: Schedule) -> Text { list_note("schedule", "periods", schedule.periods) }

// Says how a list was read, since 1,500 may have been meant as one count.
fn list_note(name: Str, parts: Str, counts: [Messages]) -> Text {
  if counts.size == 1 { return "" }
  most = counts.max() else panic("a list has a count")
  busiest = most.with_noun("message", "messages")
  "The {name} has {counts.size} {parts} that repeat, and the busiest has {busiest}.\n"
}

// The last of the plans is the recommendation.
pub fn plans(
  traffic: Traffic,
  found: [Assessment],
  word_bits: Count?,
  with_fractions: Bool,
) -> Text {
  require not found.is_empty()

  rows = found.map(assessed => Row {
    first_cells: ["{assessed.plan.generations}", "{assessed.plan.period}"],
    design: assessed.design,
    fullest_at: "end of step {assessed.fullest_step + 1}",
  })

  Assessment { plan: best, design, .. } = found[found.size - 1]
  paragraphs([
    recommendation(best.filter, best.generations)
      + words_note(best.filter, word_bits)
      + rotation_note(best),
    odds_table(["generations", "period"], rows),
    list_note("traffic", "steps", traffic.steps) + assumption,
    if with_fractions { fraction(design) } else { "" },
  ])
}

fn rotation_note(plan: Plan) -> Text {
  period = plan.period.with_noun("step", "steps")
  reach = ((plan.generations - 1) * plan.period).with_noun("more step", "more steps")
  "Rotate every {period}. A message is remembered for at least {reach}.\n"
}

pub fn no_plan(max_bits: Count, most_that_fits: Size) -> Text {
  refusal = "No plan meets the target within {max_bits.with_noun("bit", "bits")}.\n"
  if most_that_fits == 0 { return refusal + "Not even --remember 1 fits.\n" }
  refusal + "The most that fits is --remember {most_that_fits}.\n"
}

// The designs are of one size, and the first is plain.
pub fn odds(designs: [Design], with_fractions: Bool) -> Text {
  require not designs.is_empty()

  var notes = schedule_note(designs[0].schedule)
  if not designs.any(design => design.filter.layout is :sectioned) {
    Filter { bits, marks, .. } = designs[0].filter
    notes.add("There's no sectioned filter, as {bits} bits don't make {marks} equal sections.\n")
  }

  paragraphs([
    comparison(designs),
    notes + assumption,
    if with_fractions { fractions(designs) } else { "" },
  ])
}

// `counts` has the placements of `marks` marks on `bits` bits that leave each number of them set.
pub fn occupancies(
  layout: Layout,
  bits: Count,
  marks: Size,
  counts: [Nat],
  with_fractions: Bool,
) -> Text {
  placements = nat(bits).pow(marks)
  var lines: List<List<Text>> = [["bits set", "chance"]], total = Nat.zero()
  if with_fractions { lines[0].push("placements") }

  for set, count in counts {
    if count.is_zero() { continue }
    lines.push(occupancy_line("{set}", count, placements, with_fractions))
    total = total.add(count)
  }

  lines.push(occupancy_line("total", total, placements, with_fractions))
  place = if layout is :plain { "The filter" } else { "Each section" }
  heading = "{place} has {marks.with_noun("mark", "marks")} on {bits.with_noun("bit", "bits")}.\n"
  paragraphs([heading, unicode.format_table(lines, [:right, :left, :right])])
}

fn occupancy_line(label: Str, count: Nat, placements: Nat, with_fractions: Bool) -> List<Text> {
  chance = Chance.checked(count, placements) else panic("a count is at most all the placements")
  var cells: List<Text> = [label, notation.rounded(chance)]
  if with_fractions { cells.push("{count}/{placements}") }
  cells
}

fn comparison(designs: [Design]) -> Text {
  rows = designs.map(design => {
    Row { first_cells: [], design, fullest_at: "end of period {design.peak.position + 1}" }
  })

  odds_table([], rows)
}

// `first_cells` are numbers that come before the design's own cells.
data Row { first_cells: List<Text>, design: read Design, fullest_at: Text }

// It names the fullest moments only if there's a list of messages for them to be in.
fn odds_table(first_headings: [Text], rows: [Row]) -> Text {
  has_list = rows.any(row => row.design.schedule.periods.size > 1)
  var lines: List<List<Text>> = [first_headings + design_headings]
  if has_list { lines[0].push("fullest at") }

  for row in rows {
    var cells = row.first_cells + design_cells(row.design)
    if has_list { cells.push(row.fullest_at) }
    lines.push(cells)
  }

  alignments =
    List.filled(first_headings.size, unicode.Align.right) + [:left, :right, :right, :right]
  unicode.format_table(lines, alignments)
}

const design_headings: List<Text> = [
  "layout", "bits", "marks", "total bits", "exact odds", "approximation", "exact/approx",
]

fn design_cells(design: Design) -> List<Text> {
  Design { filter, schedule, peak } = design
  estimate = approximation.estimate(filter, schedule, peak.position)
  (odds, times) = exact_figures(peak.odds, estimate)
  [
    filter.layout.name,
    "{filter.bits}",
    "{filter.marks}",
    "{filter.bits * schedule.generations}",
    odds,
    notation.rounded(estimate),
    times,
  ]
}

// The exact odds as they're printed, and as a multiple of the estimate. They can take minutes to
// work out, but whatever lies between two chances that print the same prints that way too.
fn exact_figures(odds: Odds, estimate: Chance) -> (Text, Text) {
  floor = figures(odds.floor, estimate)
  if odds.floor == odds.ceiling or floor == figures(odds.ceiling, estimate) { return floor }
  figures(odds.exact(), estimate)
}

fn figures(odds: Chance, estimate: Chance) -> (Text, Text) {
  (notation.rounded(odds), times_as_likely(odds, estimate))
}

fn times_as_likely(exact: Chance, estimate: Chance) -> Text {
  if estimate.hits.is_zero() { return "-" }
  notation.quotient(exact.hits.mul(estimate.total), estimate.hits.mul(exact.total), 4)
}

fn fractions(designs: [Design]) -> Text { designs.map(design => fraction(design)).join("") }

fn fraction(design: Design) -> Text {
  // The total counts the ways to choose bits, so it's a power of the number to choose from.
  exact = notation.in_lowest_terms(design.peak.odds.exact(), nat(design.filter.width()))
  "{design.filter.layout.name}: {exact}\n"
}

// Puts a blank line between the parts that aren't empty.
fn paragraphs(parts: [Text]) -> Text { parts.filter(part => not part.is_empty()).join("\n") }
