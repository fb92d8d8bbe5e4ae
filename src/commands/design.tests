// The design command: first on fixed command lines, and then on drawn ones, against the model.
import server/scenarios { CommandResult, run_command }
import ../fractions { Form, Fraction, whole }
import ../main { with_tool }
import ../model { Schedule, Shape }
import ./output {
  assumption, expect_row, expect_words, line_of, output_of, prints, read_recommendation, refuses,
  word_option,
}

test "design says what its odds assume" with scenarios {
  with_tool(() => {
    alone = run_command("design --target 1e-6 --max-bits 256 --messages 2 --generations 3")
    expect alone == prints("""
      Recommended: 3 plain filters of 67 bits, with 17 marks for each message.

      layout     bits  marks  total bits  exact odds  approximation  exact/approx
      plain        67     17         201  9.78210e-7  4.72869e-7     2.069
      sectioned    75     15         225  6.63222e-7  1.77219e-7     3.742

      These odds assume that every mark is hashed independently. Double hashing can be far worse.
      """)
  })
}

test "design sizes both layouts for the fullest moment" with scenarios {
  with_tool(() => {
    result = run_command("design --target 0.1% --max-bits 4096 --messages 20,20,60 --generations 2")
    expect result == prints("""
      Recommended: 2 plain filters of 866 bits, with 10 marks for each message.

      layout     bits  marks  total bits  exact odds   approximation  exact/approx  fullest at
      plain       866     10        1732  0.000993269  0.000973712    1.020         end of period 1
      sectioned   870     10        1740  0.000981617  0.000943067    1.041         end of period 1

      The schedule has 3 periods that repeat, and the busiest has 60 messages.
      These odds assume that every mark is hashed independently. Double hashing can be far worse.
      """)
    expect run_command("design --target 13/64 --max-bits 4 --messages 1 --fractions") == prints("""
      Recommended: 1 plain filter of 4 bits, with 2 marks for each message.

      layout  bits  marks  total bits  exact odds  approximation  exact/approx
      plain      4      2           4  0.203125    0.154818       1.312

      No sectioned design meets the target within the memory limit.
      These odds assume that every mark is hashed independently. Double hashing can be far worse.

      plain: 13/64
      """)
  })
}

test "a design that only the approximation likes isn't recommended" with scenarios {
  with_tool(() => {
    rotation = "--messages 2 --generations 3"
    expect run_command("odds --bits 63 --marks 22 {rotation}").stdout
      .contains("189  2.45212e-6  8.02614e-7")
    expect run_command("design --target 1e-6 --max-bits 200 {rotation}")
      == CommandResult { exit_code: 1, stdout: "No design meets the target within 200 bits.\n" }
    expect run_command("design --target 1e-6 --max-bits 201 {rotation}").stdout
      .starts_with("Recommended: 3 plain filters of 67 bits, with 17 marks")
  })
}

test "design rounds each filter up to whole words, and gives it the fewest marks" with scenarios {
  with_tool(() => {
    bytes =
      run_command("design --target 1e-6 --max-bits 256 --messages 2 --generations 3 --word-bits 8")
    expect bytes == prints("""
      Recommended: 3 plain filters of 72 bits, with 13 marks for each message.
      Each filter is 9 words of 8 bits.

      layout     bits  marks  total bits  exact odds  approximation  exact/approx
      plain        72     13         216  8.51986e-7  5.46650e-7     1.559
      sectioned    80     16         240  2.38760e-7  5.84254e-8     4.087

      These odds assume that every mark is hashed independently. Double hashing can be far worse.
      """)

    one_word = run_command(
      "design --target 1% --max-bits 1000 --messages 3 --generations 2 --word-bits 64 --fractions"
    )
    expect one_word == prints("""
      Recommended: 2 plain filters of 64 bits, with 3 marks for each message.
      Each filter is 1 word of 64 bits.

      layout     bits  marks  total bits  exact odds  approximation  exact/approx
      plain        64      3         128  0.00469669  0.00451015     1.041
      sectioned    64      4         128  0.00191921  0.00170818     1.124

      These odds assume that every mark is hashed independently. Double hashing can be far worse.

      plain: 25571226429301481653095886265315787727/5444517870735015415413993718908291383296
      sectioned: 152055565458443254985059711/79228162514264337593543950336
      """)
  })
}

test "design says how many words a filter is, even if they're of one bit" with scenarios {
  with_tool(() => {
    uneven = run_command(
      "design --target 1e-3 --max-bits 8000 --messages 20,20,80 --generations 2 --word-bits 32"
    )
    expect uneven == prints("""
      Recommended: 2 plain filters of 1,184 bits, with 8 marks for each message.
      Each filter is 37 words of 32 bits.

      layout     bits  marks  total bits  exact odds   approximation  exact/approx  fullest at
      plain      1184      8        2368  0.000934236  0.000924351    1.011         end of period 1
      sectioned  1184      8        2368  0.000943426  0.000924351    1.021         end of period 1

      The schedule has 3 periods that repeat, and the busiest has 80 messages.
      These odds assume that every mark is hashed independently. Double hashing can be far worse.
      """)

    single_bits = run_command("design --target 1/10 --max-bits 100 --messages 2 --word-bits 1")
    expect single_bits == prints("""
      Recommended: 1 plain filter of 11 bits, with 3 marks for each message.
      Each filter is 11 words of 1 bit.

      layout     bits  marks  total bits  exact odds  approximation  exact/approx
      plain        11      3          11  0.0895611   0.0743114      1.205
      sectioned    12      2          12  0.0933642   0.0803545      1.162

      These odds assume that every mark is hashed independently. Double hashing can be far worse.
      """)

    grouped = run_command("design --target 1% --max-bits 9999 --messages 1 --word-bits 1024")
    expect grouped.stdout.lines()[1] == "Each filter is 1 word of 1,024 bits."
    many = run_command("design --target 1% --max-bits 9999 --messages 300 --word-bits 2")
    expect many.stdout.lines()[1] == "Each filter is 1,440 words of 2 bits."
  })
}

test "the memory limit is for the rounded filters" with scenarios {
  with_tool(() => {
    design = "design --target 1e-6 --messages 2 --generations 3 --word-bits 8"
    expect run_command("{design} --max-bits 215")
      == CommandResult { exit_code: 1, stdout: "No design meets the target within 215 bits.\n" }
    expect run_command("{design} --max-bits 216").stdout
      .ends_with("No sectioned design meets the target within the memory limit.\n{assumption}\n")

    // Even a filter that holds nothing takes a word.
    empty = "design --target 1% --messages 0 --generations 2 --word-bits 64"
    expect run_command("{empty} --max-bits 127").exit_code == 1
    expect read_recommendation(run_command("{empty} --max-bits 128").stdout)
      == (2, Shape { layout: "plain", bits: 64, marks: 1 })
  })
}

test "a sectioned filter takes more words if the rounded size can't be cut well" with scenarios {
  with_tool(() => {
    // 75 bits would round up to 77, but neither 7 sections nor 11 meet the target there.
    design = "design --target 1e-6 --max-bits 999 --messages 2 --generations 3 --word-bits 7"
    cells = line_of(run_command(design).stdout, "sectioned") else panic("a row is missing")
    expect cells[..2] == ["84", "12"]
  })
}

test "design refuses a target that isn't between 0 and 1" with scenarios {
  with_tool(() => {
    for bad in ["0", "0%", "1", "100%", "2", "-0.1", "often"] {
      expect run_command("design --target {bad} --max-bits 64 --messages 1")
        == refuses("--target must be above 0 and below 1, such as 0.001, 1e-3, 0.1% or 1/1000")
    }
  })
}

test "ten thousand messages, written with a comma, aren't sized as ten" with scenarios {
  with_tool(() => {
    result = run_command("design --target 1e-6 --max-bits 1000000 --messages 10,000")
    expect result.exit_code == 2 and result.stdout == ""
    expect run_command("design --target 1% --max-bits 100000 --messages 10,000") == refuses(
      "--messages must be counts from 0 to 100000000, with commas between them and none inside one"
    )
  })
}

// What design is asked. `typed` is the target as it's written on the command line.
data Question {
  typed: Text,
  target: Fraction,
  max_bits: Int,
  schedule: Schedule,
  word_bits: Int? = none,
}

// Runs design, and returns the total bits that it recommends.
fn expect_design(question: Question, with_fractions: Bool) -> Int? {
  Question { typed, target, max_bits, schedule, word_bits } = question
  command =
    "design --target {typed} --max-bits {max_bits} {schedule.options()}" + word_option(word_bits)
  candidates = ["plain", "sectioned"].filter_map(
    layout => schedule.smallest(layout, target, max_bits, word_bits)
  )
  if candidates.is_empty() {
    refusal = "No design meets the target within {max_bits.with_noun("bit", "bits")}.\n"
    expect run_command(command) == CommandResult { exit_code: 1, stdout: refusal }
    return none
  }

  output = output_of(command, with_fractions)
  (filters, shape) = read_recommendation(output) else panic("nothing was recommended")
  expect filters == schedule.generations and filters * shape.bits <= max_bits
  expect shape.exists() and schedule.worst(shape).odds.is_at_most(target)
  expect candidates.min_by(other => (other.bits, other.marks, other.layout != "plain")) == shape
  expect_words(output, shape, word_bits)

  for layout in ["plain", "sectioned"] {
    smallest = candidates.first_where(other => other.layout == layout)
    expect output.contains("No {layout} design meets") == (smallest is none)
    match smallest {
      some(shown) => expect_row(output, shown, schedule, with_fractions)
      none => expect line_of(output, layout) is none
    }
  }

  filters * shape.bits
}

// Asks as it is, then with just the memory that's needed, and then with a bit less.
fn expect_design_to_the_bit(question: Question, with_fractions: Bool) {
  needed = expect_design(question, with_fractions) else return
  expect expect_design(Question { ..question, max_bits: needed }, with_fractions) == needed
  if needed > 1 {
    expect expect_design(Question { ..question, max_bits: needed - 1 }, false) is none
  }
}

type Figures = Int where 1 <= it <= 99
type Places = Int where 2 <= it <= 4
type Memory = Int where 1 <= it <= 32
type WordBits = Int where 1 <= it <= 13

test "design prints the smallest filters for what was typed, with whole words and without" (
  form: Form,
  figures: Figures,
  places: Places,
  spare: Memory,
  schedule: Schedule,
  word_bits: WordBits,
  with_fractions: Bool,
) with scenarios {
  // Drawn numbers lean small, and this makes the limits lean large, so that most have a design.
  in_bits = Question {
    typed: form.write(whole(figures), places),
    target: Fraction { top: whole(figures), bottom: whole(10).pow(places) },
    max_bits: 33 * schedule.generations - spare,
    schedule,
  }

  // Rounding up takes more room, so this has a looser target and more memory.
  in_words = Question {
    typed: "{figures}/200",
    target: Fraction { top: whole(figures), bottom: whole(200) },
    max_bits: 40 * schedule.generations - spare,
    schedule,
    word_bits,
  }

  with_tool(() => {
    for question in [in_bits, in_words] { expect_design_to_the_bit(question, with_fractions) }
  })
}

type FewBits = Int where 2 <= it <= 20

test "design tells a filter's own odds from a target that's a hair below them" (
  is_plain: Bool,
  bits: FewBits,
  schedule: Schedule,
) with scenarios {
  // The best filter of its size, since it's the one that the search has to decide on.
  var odds = Fraction { top: whole(1), bottom: whole(1) }
  for marks in 1..=bits {
    shape = Shape { layout: if is_plain { "plain" } else { "sectioned" }, bits, marks }
    if not shape.exists() { continue }
    worst = schedule.worst(shape).odds
    if worst.is_at_most(odds) { odds = worst }
  }

  if odds.top.is_zero() { return }
  just_below = Fraction {
    top: odds.top.shl(200).checked_sub(whole(1)) else panic("it's above zero"),
    bottom: odds.bottom.shl(200),
  }

  max_bits = bits * schedule.generations
  tie = Question { typed: "{odds.top}/{odds.bottom}", target: odds, max_bits, schedule }
  below_tie = Question { ..tie, typed: "{just_below.top}/{just_below.bottom}", target: just_below }
  with_tool(() => {
    expect expect_design(tie, true) is not none
    _ = expect_design(below_tie, true)
  })
}
