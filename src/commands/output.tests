// What the tests of the commands share: ways to read what's printed, and to check it against the
// model.
import server/scenarios { CommandResult, run_command }
import ../fractions { read_fraction, whole }
import ../model { Instant, Schedule, Shape }

pub fn prints(text: Str) -> CommandResult { CommandResult { stdout: "{text}\n" } }

pub fn refuses(message: Str) -> CommandResult {
  CommandResult { exit_code: 2, stderr: "smallfilter: {message} (see --help)\n" }
}

// The words of the line that begins with this one, after it.
pub fn line_of(output: Str, first_word: Str) -> List<Text>? {
  found = output.lines().filter(line => line.words().first() == first_word)
  expect found.size <= 1
  words: List<Text> = (try found.first()).words().map(word => "{word}")
  words[1..]
}

// Reads the first line of design's output, and returns the number of filters and their shape.
pub fn read_recommendation(output: Str) -> (Int, Shape)? {
  words = try line_of(output, "Recommended:")
  (bits, marks) = (try words[4].to_int(), try words[7].to_int())
  (try words[0].to_int(), Shape { layout: words[1], bits, marks })
}

pub const assumption =
  "These odds assume that every mark is hashed independently. Double hashing can be far worse."

// Whatever shows odds of a false match ends the paragraph below them with what they assume, and
// only fractions follow. Nothing else mentions it.
fn expect_assumption(output: Str, with_fractions: Bool) {
  paragraphs = output.trim_end().split_text("\n\n").list()
  table = paragraphs.find_where(paragraph => paragraph.contains("exact odds"))
  expect output.count(assumption) == Int(table is not none)
  if table is some(at) {
    expect paragraphs.size == at + 2 + Int(with_fractions)
    expect paragraphs[at + 1].lines().last() == assumption
  }
}

// Runs a command that has to succeed, and returns what it prints.
pub fn output_of(command: Str, with_fractions: Bool) -> Text {
  result = run_command(if with_fractions { "{command} --fractions" } else { "{command}" })
  expect result.exit_code == 0 and result.stderr == ""
  expect_assumption(result.stdout, with_fractions)
  result.stdout
}

fn number(text: Str) -> F64 { text.to_float() else panic("it isn't a number") }

// Checks the six cells that follow a row's layout.
pub fn expect_figures(cells: [Text], shape: Shape, generations: Int, worst: Instant) {
  expect cells[..3].join(" ") == "{shape.bits} {shape.marks} {shape.bits * generations}"
  expect worst.odds.is_printed_as(cells[3])
  if worst.odds.top.is_zero() {
    expect cells[4] == "0" and cells[5] == "-"
  } else {
    // These allow just for rounding, to six digits and to four.
    approximation = shape.approximation(worst.held)
    expect (number(cells[4]) / approximation - 1.0).abs() <= 0.0000051
    expect (number(cells[5]) * approximation / number(cells[3]) - 1.0).abs() <= 0.00051
    expect cells[4] != "1" and cells[5] != "1"
  }
}

pub fn expect_fraction(output: Str, shape: Shape, worst: Instant, with_fractions: Bool) {
  written = line_of(output, "{shape.layout}:")
  expect (written is not none) == with_fractions
  if written is some(words) {
    exact = read_fraction(words.join(" ")) else panic("it isn't a fraction")
    expect exact.equals(worst.odds) and exact.top.gcd(exact.bottom) == whole(1)
  }
}

// Checks a layout's row of the table, and its fraction.
pub fn expect_row(output: Str, shape: Shape, schedule: Schedule, with_fractions: Bool) {
  worst = schedule.worst(shape)
  cells = line_of(output, shape.layout) else panic("a row is missing")
  expect_figures(cells, shape, schedule.generations, worst)
  expect cells[6..].join(" ")
    == if schedule.periods.size > 1 { "end of period {worst.number}" } else { "" }
  expect_fraction(output, shape, worst, with_fractions)
}

pub fn word_option(word_bits: Int?) -> Text {
  if word_bits is some(bits) { " --word-bits {bits}" } else { "" }
}

// Checks the line below the recommendation, which is there only if words were asked for.
pub fn expect_words(output: Str, shape: Shape, word_bits: Int?) {
  bits = word_bits else {
    expect line_of(output, "Each") is none
    return
  }

  expect shape.bits % bits == 0
  words = (shape.bits / bits).with_noun("word", "words")
  expect output.lines()[1] == "Each filter is {words} of {bits.with_noun("bit", "bits")}."
}
