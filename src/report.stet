// What the commands print.
import big { Nat }
import unicode
import ./approximation
import ./chance { Chance, nat }
import ./filter { Count, Filter, Layout, Messages, can_build }
import ./notation
import ./occupancy { count_placements }
import ./odds { Odds }
import ./peak { Design, fullest }
import ./plan { Plan }
import ./rotation { Schedule }
import ./search { Advice, Goal }
import ./traffic { Traffic }

const assumption =
  "These odds assume that every mark is hashed independently. Double hashing can be far worse.\n"

pub fn advice(goal: Goal, found: Advice, word_bits: Count?, with_fractions: Bool) -> Text {
  best = found.recommended
    else return "No design meets the target within {goal.max_bits.with_noun("bit", "bits")}.\n"

  var designs = List<Design>(), notes = schedule_note(goal.schedule)
  for layout in Layout.all {
    match found.of_layout(layout) {
      some(design) => designs.push(design)
      none => notes.add("No {layout.name} design meets the target within the memory limit.\n")
    }
  }

  paragraphs([
    recommendation(best.filter, goal.schedule.generations) + words_note(best.filter, word_bits),
    comparison(designs, goal.schedule),
    notes + assumption,
    if with_fractions { fractions(designs) } else { "" },
  ])
}

fn recommendation(filter: Filter, generations: Count) -> Text {
  kind = "{filter.layout.name} filter"
  filters = generations.with_noun(kind, "{kind}s")
  bits = filter.bits.with_noun("bit", "bits")
  marks = filter.marks.with_noun("mark", "marks")
  "Recommended: {filters} of {bits}, with {marks} for each message.\n"
}

// `word_bits` is none if the option wasn't given.
fn words_note(filter: Filter, word_bits: Count?) -> Text {
  bits = word_bits else return ""
  words = (filter.bits / bits).with_noun("word", "words")
  "Each filter is {words} of {bits.with_noun("bit", "bits")}.\n"
}

fn schedule_note(schedule: Schedule) -> Text { list_note("schedule", "periods", schedule.periods) }

// Says how a list was read, since 1,500 may have been meant as one count.
fn list_note(name: Str, parts: Str, counts: [Messages]) -> Text {
  if counts.size == 1 { return "" }
  most = counts.max() else panic("a list has a count")
  busiest = most.with_noun("message", "messages")
  "The {name} has {counts.size} {parts} that repeat, and the busiest has {busiest}.\n"
}

// The last of the plans is the recommendation.
pub fn plans(traffic: Traffic, found: [Plan], word_bits: Count?, with_fractions: Bool) -> Text {
  require not found.is_empty()

  var lines: List<List<Text>> = [["generations", "period"]], designs = List<Design>()
  lines[0].extend(design_headings)
  steps_differ = traffic.steps.size > 1
  if steps_differ { lines[0].push("fullest at") }

  for plan in found {
    schedule = traffic.schedule(plan.generations, plan.period)
    design = Design { filter: plan.filter, peak: plan.fullest(traffic) }
    var cells: List<Text> = ["{plan.generations}", "{plan.period}"]
    cells.append(design_cells(design, schedule))
    step = traffic.first_as_full(plan.period, design.peak.position)
    if steps_differ { cells.push("end of step {step + 1}") }
    lines.push(cells)
    designs.push(design)
  }

  best = found[found.size - 1]
  paragraphs([
    recommendation(best.filter, best.generations)
      + words_note(best.filter, word_bits)
      + rotation_note(best),
    unicode.format_table(lines, [:right, :right, :left, :right, :right, :right]),
    list_note("traffic", "steps", traffic.steps) + assumption,
    if with_fractions { fractions(designs.last_items(1)) } else { "" },
  ])
}

fn rotation_note(plan: Plan) -> Text {
  period = plan.period.with_noun("step", "steps")
  reach = ((plan.generations - 1) * plan.period).with_noun("more step", "more steps")
  "Rotate every {period}. A message is remembered for at least {reach}.\n"
}

pub fn no_plan(max_bits: Count, most_that_fits: Size) -> Text {
  refusal = "No plan meets the target within {max_bits.with_noun("bit", "bits")}.\n"
  if most_that_fits == 0 { return refusal + "Not even --remember 1 fits.\n" }
  refusal + "The most that fits is --remember {most_that_fits}.\n"
}

pub fn odds(bits: Count, marks: Count, schedule: Schedule, with_fractions: Bool) -> Text {
  require marks <= bits

  var designs = List<Design>(), notes = schedule_note(schedule)
  for layout in Layout.all {
    if can_build(layout, bits, marks) {
      filter = Filter { layout, bits, marks }
      designs.push(Design { filter, peak: fullest(schedule, filter) })
    } else {
      notes.add("There's no sectioned filter, as {bits} bits don't make {marks} equal sections.\n")
    }
  }

  paragraphs([
    comparison(designs, schedule),
    notes + assumption,
    if with_fractions { fractions(designs) } else { "" },
  ])
}

pub fn occupancies(filter: Filter, messages: Messages, with_fractions: Bool) -> Text {
  (bits, marks) = (filter.width(), filter.load(messages))
  placements = nat(bits).pow(marks)
  var lines: List<List<Text>> = [["bits set", "chance"]], total = Nat.zero()
  if with_fractions { lines[0].push("placements") }

  for set, count in count_placements(bits, marks) {
    if count.is_zero() { continue }
    lines.push(occupancy_line("{set}", count, placements, with_fractions))
    total = total.add(count)
  }

  lines.push(occupancy_line("total", total, placements, with_fractions))
  place = if filter.layout is :plain { "The filter" } else { "Each section" }
  heading = "{place} has {marks.with_noun("mark", "marks")} on {bits.with_noun("bit", "bits")}.\n"
  paragraphs([heading, unicode.format_table(lines, [:right, :left, :right])])
}

fn occupancy_line(label: Str, count: Nat, placements: Nat, with_fractions: Bool) -> List<Text> {
  chance = Chance.checked(count, placements) else panic("a count is at most all the placements")
  var cells: List<Text> = [label, notation.rounded(chance)]
  if with_fractions { cells.push("{count}/{placements}") }
  cells
}

fn comparison(designs: [Design], schedule: Schedule) -> Text {
  var lines: List<List<Text>> = [design_headings]
  periods_differ = schedule.periods.size > 1
  if periods_differ { lines[0].push("fullest at") }

  for design in designs {
    var cells = design_cells(design, schedule)
    if periods_differ { cells.push("end of period {design.peak.position + 1}") }
    lines.push(cells)
  }

  unicode.format_table(lines, [:left, :right, :right, :right])
}

const design_headings: List<Text> = [
  "layout", "bits", "marks", "total bits", "exact odds", "approximation", "exact/approx",
]

fn design_cells(design: Design, schedule: Schedule) -> List<Text> {
  Design { filter, peak } = design
  estimate = approximation.estimate(filter, schedule, peak.position)
  (odds, times) = exact_figures(peak.odds, estimate)
  [
    filter.layout.name,
    "{filter.bits}",
    "{filter.marks}",
    "{filter.bits * schedule.generations}",
    odds,
    notation.rounded(estimate),
    times,
  ]
}

// The exact odds as they're printed, and as a multiple of the estimate. They can take minutes to
// work out, but whatever lies between two chances that print the same prints that way too.
fn exact_figures(odds: Odds, estimate: Chance) -> (Text, Text) {
  floor = figures(odds.floor, estimate)
  if odds.floor == odds.ceiling or floor == figures(odds.ceiling, estimate) { return floor }
  figures(odds.exact(), estimate)
}

fn figures(odds: Chance, estimate: Chance) -> (Text, Text) {
  (notation.rounded(odds), times_as_likely(odds, estimate))
}

fn times_as_likely(exact: Chance, estimate: Chance) -> Text {
  if estimate.hits.is_zero() { return "-" }
  notation.quotient(exact.hits.mul(estimate.total), estimate.hits.mul(exact.total), 4)
}

fn fractions(designs: [Design]) -> Text {
  var lines = ""
  for design in designs {
    // The total counts the ways to choose bits, so it's a power of the number to choose from.
    fraction = notation.in_lowest_terms(design.peak.odds.exact(), nat(design.filter.width()))
    lines.add("{design.filter.layout.name}: {fraction}\n")
  }

  lines
}

// Puts a blank line between the parts that aren't empty.
fn paragraphs(parts: [Text]) -> Text { parts.filter(part => not part.is_empty()).join("\n") }
