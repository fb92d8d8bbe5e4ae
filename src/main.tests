// These tests run the real main on a simulated machine.
import server/scenarios { CommandResult, run_command }
import ./commands/output {
  assumption, expect_figures, expect_fraction, expect_row, expect_words, line_of, output_of, prints,
  read_recommendation, refuses, word_option,
}
import ./fractions { Form, Fraction, whole }
import ./model { Choice, Shape, Traffic, Wish }

pub fn with_tool(scene: fn()) { scenarios.run(main, autostart: false, scene) }

test "design sizes both layouts for the fullest moment" with scenarios {
  with_tool(() => {
    result = run_command("design --target 0.1% --max-bits 4096 --messages 20,20,60 --generations 2")
    expect result == prints("""
      Recommended: 2 plain filters of 866 bits, with 10 marks for each message.

      layout     bits  marks  total bits  exact odds   approximation  exact/approx  fullest at
      plain       866     10        1732  0.000993269  0.000973712    1.020         end of period 1
      sectioned   870     10        1740  0.000981617  0.000943067    1.041         end of period 1

      The schedule has 3 periods that repeat, and the busiest has 60 messages.
      These odds assume that every mark is hashed independently. Double hashing can be far worse.
      """)
    expect run_command("design --target 13/64 --max-bits 4 --messages 1 --fractions") == prints("""
      Recommended: 1 plain filter of 4 bits, with 2 marks for each message.

      layout  bits  marks  total bits  exact odds  approximation  exact/approx
      plain      4      2           4  0.203125    0.154818       1.312

      No sectioned design meets the target within the memory limit.
      These odds assume that every mark is hashed independently. Double hashing can be far worse.

      plain: 13/64
      """)
  })
}

test "a design that only the approximation likes isn't recommended" with scenarios {
  with_tool(() => {
    rotation = "--messages 2 --generations 3"
    expect run_command("odds --bits 63 --marks 22 {rotation}").stdout
      .contains("189  2.45212e-6  8.02614e-7")
    expect run_command("design --target 1e-6 --max-bits 200 {rotation}")
      == CommandResult { exit_code: 1, stdout: "No design meets the target within 200 bits.\n" }
    expect run_command("design --target 1e-6 --max-bits 201 {rotation}").stdout
      .starts_with("Recommended: 3 plain filters of 67 bits, with 17 marks")
  })
}

test "design refuses a target that isn't between 0 and 1" with scenarios {
  with_tool(() => {
    for bad in ["0", "0%", "1", "100%", "2", "-0.1", "often"] {
      expect run_command("design --target {bad} --max-bits 64 --messages 1")
        == refuses("--target must be above 0 and below 1, such as 0.001, 1e-3, 0.1% or 1/1000")
    }
  })
}

test "ten thousand messages, written with a comma, aren't sized as ten" with scenarios {
  with_tool(() => {
    result = run_command("design --target 1e-6 --max-bits 1000000 --messages 10,000")
    expect result.exit_code == 2 and result.stdout == ""
  })
}

test "plan lists each number of generations that saves bits, within the limits" with scenarios {
  with_tool(() => {
    free = run_command("plan --target 1e-3 --max-bits 2000 --remember 24")
    expect free == prints("""
      Recommended: 7 plain filters of 77 bits, with 11 marks for each message.
      Rotate every 4 steps. A message is remembered for at least 24 more steps.

      generations  period  layout  bits  marks  total bits  exact odds   approximation  exact/approx
                2      24  plain    383     11         766  0.000987289  0.000935674    1.055
                3      12  plain    203     11         609  0.000991665  0.000894388    1.109
                4       8  plain    141     12         564  0.000996753  0.000840783    1.186
                5       6  plain    110     11         550  0.000957258  0.000788442    1.214
                7       4  plain     77     11         539  0.000982095  0.000743765    1.320

      These odds assume that every mark is hashed independently. Double hashing can be far worse.
      """)

    limited = run_command("plan --target 1e-3 --max-bits 660 --remember 25 --max-generations 4")
    expect limited == prints("""
      Recommended: 4 plain filters of 159 bits, with 11 marks for each message.
      Rotate every 9 steps. A message is remembered for at least 27 more steps.

      generations  period  layout  bits  marks  total bits  exact odds   approximation  exact/approx
                3      13  plain    220     11         660  0.000981017  0.000891747    1.100
                4       9  plain    159     11         636  0.000968812  0.000847633    1.143

      These odds assume that every mark is hashed independently. Double hashing can be far worse.
      """)
  })
}

test "plan sizes uneven traffic for its worst start, and names the step" with scenarios {
  with_tool(() => {
    short = run_command("plan --target 1% --max-bits 2000 --remember 4 --messages 5,0,1,5,3,2")
    expect short == prints("""
      Recommended: 3 plain filters of 86 bits, with 7 marks for each message.
      Rotate every 2 steps. A message is remembered for at least 4 more steps.

      generations  period  layout  bits  marks  total bits  exact odds  approximation  exact/approx  fullest at
                2       4  plain    148      7         296  0.00990837  0.00933798     1.061         end of step 5
                3       2  plain     86      7         258  0.00961018  0.00864812     1.111         end of step 1

      The traffic has 6 steps that repeat, and the busiest has 5 messages.
      These odds assume that every mark is hashed independently. Double hashing can be far worse.
      """)

    long = run_command("plan --target 0.01 --max-bits 2000 --remember 9 --messages 3,5,3,5,0,2")
    expect long == prints("""
      Recommended: 4 plain filters of 146 bits, with 7 marks for each message.
      Rotate every 3 steps. A message is remembered for at least 9 more steps.

      generations  period  layout  bits  marks  total bits  exact odds  approximation  exact/approx  fullest at
                2       9  plain    312      7         624  0.00994105  0.00965863     1.029         end of step 1
                3       5  plain    199      8         597  0.00979873  0.00925657     1.059         end of step 4
                4       3  plain    146      7         584  0.00985394  0.00925430     1.065         end of step 1

      The traffic has 6 steps that repeat, and the busiest has 5 messages.
      These odds assume that every mark is hashed independently. Double hashing can be far worse.
      """)
  })
}

test "plan gives the fraction of the recommendation alone" with scenarios {
  with_tool(() => {
    result = run_command("plan --target 1/10 --max-bits 100 --remember 2 --fractions")
    expect result == prints("""
      Recommended: 3 plain filters of 9 bits, with 3 marks for each message.
      Rotate every 1 step. A message is remembered for at least 2 more steps.

      generations  period  layout  bits  marks  total bits  exact odds  approximation  exact/approx
                2       2  plain     14      3          28  0.0965541   0.0829033      1.165
                3       1  plain      9      3          27  0.0841459   0.0667893      1.260

      These odds assume that every mark is hashed independently. Double hashing can be far worse.

      plain: 17324887931065/205891132094649
      """)
  })
}

test "when no plan qualifies, plan says how much could be remembered" with scenarios {
  with_tool(() => {
    expect run_command("plan --target 1e-3 --max-bits 500 --remember 24") == CommandResult {
      exit_code: 1,
      stdout: "No plan meets the target within 500 bits.\nThe most that fits is --remember 21.\n",
    }

    expect run_command("plan --target 1e-3 --max-bits 20 --remember 5 --messages 2")
      == CommandResult {
        exit_code: 1,
        stdout: "No plan meets the target within 20 bits.\nNot even --remember 1 fits.\n",
      }

    // The number can be typed back in, and the cap on generations counts too.
    capped = "plan --target 1/2 --max-bits 6000 --max-generations 2"
    expect run_command("{capped} --remember 5000").stdout.lines()
      == ["No plan meets the target within 6,000 bits.", "The most that fits is --remember 1168."]
    expect run_command("{capped} --remember 1168").exit_code == 0
    expect run_command("{capped} --remember 1169").exit_code == 1
  })
}

test "plan refuses what's outside its limits, and what design refuses" with scenarios {
  with_tool(() => {
    plan = "plan --target 1e-3 --max-bits 2000"
    for bad in ["0", "100000001"] {
      expect run_command("{plan} --remember {bad}") == refuses("--remember must be 1 to 100000000")
    }

    for bad in ["1", "100000001"] {
      expect run_command("{plan} --remember 24 --max-generations {bad}")
        == refuses("--max-generations must be 2 to 100000000")
    }

    expect run_command("{plan} --remember 25000000 --messages 1,4").exit_code == 1
    expect run_command("{plan} --remember 25000001 --messages 1,4")
      == refuses("--remember times the busiest step's --messages can't be more than 100000000")

    for shared in [
      "--target 1 --max-bits 9 --messages 1",
      "--target 1% --max-bits 0 --messages 1",
      "--target 1% --max-bits 9 --messages 10,000",
      "--target 1% --max-bits 9 --messages 1 --messages 2",
    ] {
      refusal = run_command("design {shared}")
      expect refusal.exit_code == 2 and run_command("plan --remember 1 {shared}") == refusal
    }
  })
}

test "design rounds each filter up to whole words, and gives it the fewest marks" with scenarios {
  with_tool(() => {
    bytes =
      run_command("design --target 1e-6 --max-bits 256 --messages 2 --generations 3 --word-bits 8")
    expect bytes == prints("""
      Recommended: 3 plain filters of 72 bits, with 13 marks for each message.
      Each filter is 9 words of 8 bits.

      layout     bits  marks  total bits  exact odds  approximation  exact/approx
      plain        72     13         216  8.51986e-7  5.46650e-7     1.559
      sectioned    80     16         240  2.38760e-7  5.84254e-8     4.087

      These odds assume that every mark is hashed independently. Double hashing can be far worse.
      """)

    one_word = run_command(
      "design --target 1% --max-bits 1000 --messages 3 --generations 2 --word-bits 64 --fractions"
    )
    expect one_word == prints("""
      Recommended: 2 plain filters of 64 bits, with 3 marks for each message.
      Each filter is 1 word of 64 bits.

      layout     bits  marks  total bits  exact odds  approximation  exact/approx
      plain        64      3         128  0.00469669  0.00451015     1.041
      sectioned    64      4         128  0.00191921  0.00170818     1.124

      These odds assume that every mark is hashed independently. Double hashing can be far worse.

      plain: 25571226429301481653095886265315787727/5444517870735015415413993718908291383296
      sectioned: 152055565458443254985059711/79228162514264337593543950336
      """)
  })
}

test "design says how many words a filter is, even if they're of one bit" with scenarios {
  with_tool(() => {
    uneven = run_command(
      "design --target 1e-3 --max-bits 8000 --messages 20,20,80 --generations 2 --word-bits 32"
    )
    expect uneven == prints("""
      Recommended: 2 plain filters of 1,184 bits, with 8 marks for each message.
      Each filter is 37 words of 32 bits.

      layout     bits  marks  total bits  exact odds   approximation  exact/approx  fullest at
      plain      1184      8        2368  0.000934236  0.000924351    1.011         end of period 1
      sectioned  1184      8        2368  0.000943426  0.000924351    1.021         end of period 1

      The schedule has 3 periods that repeat, and the busiest has 80 messages.
      These odds assume that every mark is hashed independently. Double hashing can be far worse.
      """)

    single_bits = run_command("design --target 1/10 --max-bits 100 --messages 2 --word-bits 1")
    expect single_bits == prints("""
      Recommended: 1 plain filter of 11 bits, with 3 marks for each message.
      Each filter is 11 words of 1 bit.

      layout     bits  marks  total bits  exact odds  approximation  exact/approx
      plain        11      3          11  0.0895611   0.0743114      1.205
      sectioned    12      2          12  0.0933642   0.0803545      1.162

      These odds assume that every mark is hashed independently. Double hashing can be far worse.
      """)

    grouped = run_command("design --target 1% --max-bits 9999 --messages 1 --word-bits 1024")
    expect grouped.stdout.lines()[1] == "Each filter is 1 word of 1,024 bits."
    many = run_command("design --target 1% --max-bits 9999 --messages 300 --word-bits 2")
    expect many.stdout.lines()[1] == "Each filter is 1,440 words of 2 bits."
  })
}

test "the memory limit is for the rounded filters" with scenarios {
  with_tool(() => {
    design = "design --target 1e-6 --messages 2 --generations 3 --word-bits 8"
    expect run_command("{design} --max-bits 215")
      == CommandResult { exit_code: 1, stdout: "No design meets the target within 215 bits.\n" }
    expect run_command("{design} --max-bits 216").stdout
      .ends_with("No sectioned design meets the target within the memory limit.\n{assumption}\n")

    // Even a filter that holds nothing takes a word.
    empty = "design --target 1% --messages 0 --generations 2 --word-bits 64"
    expect run_command("{empty} --max-bits 127").exit_code == 1
    expect read_recommendation(run_command("{empty} --max-bits 128").stdout)
      == (2, Shape { layout: "plain", bits: 64, marks: 1 })
  })
}

test "a sectioned filter takes more words if the rounded size can't be cut well" with scenarios {
  with_tool(() => {
    // 75 bits would round up to 77, but neither 7 sections nor 11 meet the target there.
    design = "design --target 1e-6 --max-bits 999 --messages 2 --generations 3 --word-bits 7"
    cells = line_of(run_command(design).stdout, "sectioned") else panic("a row is missing")
    expect cells[..2] == ["84", "12"]
  })
}

test "plan rounds the filter of every row up to whole words" with scenarios {
  with_tool(() => {
    level = run_command(
      "plan --target 1e-3 --max-bits 2000 --remember 24 --max-generations 4 --word-bits 16"
    )
    expect level == prints("""
      Recommended: 4 plain filters of 144 bits, with 10 marks for each message.
      Each filter is 9 words of 16 bits.
      Rotate every 8 steps. A message is remembered for at least 24 more steps.

      generations  period  layout  bits  marks  total bits  exact odds   approximation  exact/approx
                2      24  plain    384     10         768  0.000984761  0.000939756    1.048
                3      12  plain    208      9         624  0.000948620  0.000879632    1.078
                4       8  plain    144     10         576  0.000900370  0.000791663    1.137

      These odds assume that every mark is hashed independently. Double hashing can be far worse.
      """)

    uneven = run_command(
      "plan --target 1% --max-bits 2000 --remember 4 --messages 5,0,1,5,3,2 --word-bits 32"
    )
    expect uneven == prints("""
      Recommended: 3 plain filters of 96 bits, with 5 marks for each message.
      Each filter is 3 words of 32 bits.
      Rotate every 2 steps. A message is remembered for at least 4 more steps.

      generations  period  layout  bits  marks  total bits  exact odds  approximation  exact/approx  fullest at
                2       4  plain    160      5         320  0.00850912  0.00821770     1.035         end of step 5
                3       2  plain     96      5         288  0.00768686  0.00724429     1.061         end of step 1

      The traffic has 6 steps that repeat, and the busiest has 5 messages.
      These odds assume that every mark is hashed independently. Double hashing can be far worse.
      """)
  })
}

test "a word has 1 to 100,000,000 bits, and odds and occupancy don't take one" with scenarios {
  with_tool(() => {
    for bad in ["0", "-8", "100000001"] {
      expect run_command("design --target 1e-3 --max-bits 2000 --messages 2 --word-bits {bad}")
        == refuses("--word-bits must be 1 to 100000000")
      expect run_command("plan --target 1e-3 --max-bits 2000 --remember 24 --word-bits {bad}")
        == refuses("--word-bits must be 1 to 100000000")
    }

    expect run_command("design --help").stdout.contains("--word-bits W")
    expect run_command("plan --help").stdout.contains("--word-bits W")
    for command in ["odds", "occupancy"] {
      expect run_command("{command} --bits 8 --marks 2 --messages 1 --word-bits 8")
        == refuses("unknown option --word-bits")
    }
  })
}

test "design says what its odds assume" with scenarios {
  with_tool(() => {
    alone = run_command("design --target 1e-6 --max-bits 256 --messages 2 --generations 3")
    expect alone == prints("""
      Recommended: 3 plain filters of 67 bits, with 17 marks for each message.

      layout     bits  marks  total bits  exact odds  approximation  exact/approx
      plain        67     17         201  9.78210e-7  4.72869e-7     2.069
      sectioned    75     15         225  6.63222e-7  1.77219e-7     3.742

      These odds assume that every mark is hashed independently. Double hashing can be far worse.
      """)
  })
}

type Thousands = Int where 1 <= it <= 999
type Group = Int where 0 <= it <= 999
type Grouped = List<(Thousands, Group)> where 1 <= it.size <= 3

test "counts with commas in them are refused, or else the output says how they were read" (
  is_design: Bool,
  counts: Grouped,
) with scenarios {
  typed = counts.map(((thousands, rest)) => (thousands * 1000 + rest).with_commas()).join(",")
  command = if is_design {
    "design --target 0.99 --max-bits 999"
  } else {
    "odds --bits 9 --marks 1"
  }

  with_tool(() => {
    result = run_command("{command} --messages {typed}")

    // Nobody would write a period's count as 000 or 024, but 1,500 may well be two periods.
    if counts.any(((_, rest)) => rest < 100) {
      expect result.exit_code == 2 and result.stdout == ""
    } else {
      most = counts.map(((thousands, rest)) => max(thousands, rest)).max() else 0
      expect result.stdout.contains(
        "{counts.size * 2} periods that repeat, and the busiest has {most} messages."
      )
    }
  })
}

// Runs design with a target that's `typed` as given, and returns the bits that it recommends.
fn expect_design(
  typed: Str,
  target: Fraction,
  max_bits: Int,
  traffic: Traffic,
  with_fractions: Bool,
  word_bits: Int? = none,
) -> Int? {
  command =
    "design --target {typed} --max-bits {max_bits} {traffic.options()}" + word_option(word_bits)
  candidates = ["plain", "sectioned"].filter_map(
    layout => traffic.smallest(layout, target, max_bits, word_bits)
  )
  if candidates.is_empty() {
    refusal = "No design meets the target within {max_bits.with_noun("bit", "bits")}.\n"
    expect run_command(command) == CommandResult { exit_code: 1, stdout: refusal }
    return none
  }

  output = output_of(command, with_fractions)
  (filters, shape) = read_recommendation(output) else panic("nothing was recommended")
  expect filters == traffic.generations and filters * shape.bits <= max_bits
  expect shape.exists() and traffic.worst(shape).odds.is_at_most(target)
  expect candidates.min_by(other => (other.bits, other.marks, other.layout != "plain")) == shape
  expect_words(output, shape, word_bits)

  for layout in ["plain", "sectioned"] {
    smallest = candidates.first_where(other => other.layout == layout)
    expect output.contains("No {layout} design meets") == (smallest is none)
    match smallest {
      some(shown) => expect_row(output, shown, traffic, with_fractions)
      none => expect line_of(output, layout) is none
    }
  }

  filters * shape.bits
}

type Figures = Int where 1 <= it <= 99
type Places = Int where 2 <= it <= 4
type Memory = Int where 1 <= it <= 32

test "design prints the smallest filters for the target and the memory as they were typed" (
  form: Form,
  figures: Figures,
  places: Places,
  spare: Memory,
  traffic: Traffic,
  with_fractions: Bool,
) with scenarios {
  typed = form.write(whole(figures), places)
  target = Fraction { top: whole(figures), bottom: whole(10).pow(places) }
  with_tool(() => {
    // Drawn numbers lean small, and this makes the limits lean large, so that most have a design.
    max_bits = 33 * traffic.generations - spare
    needed = expect_design(typed, target, max_bits, traffic, with_fractions) else return
    expect expect_design(typed, target, needed, traffic, with_fractions) == needed
    if needed > 1 {
      expect expect_design(typed, target, needed - 1, traffic, false) is none
    }
  })
}

type WordBits = Int where 1 <= it <= 13

test "design prints the smallest filters of whole words, also at the very edge of the memory" (
  word_bits: WordBits,
  figures: Figures,
  spare: Memory,
  traffic: Traffic,
  with_fractions: Bool,
) with scenarios {
  (typed, target) = ("{figures}/200", Fraction { top: whole(figures), bottom: whole(200) })
  with_tool(() => {
    max_bits = 40 * traffic.generations - spare
    needed = expect_design(typed, target, max_bits, traffic, with_fractions, word_bits) else return
    expect expect_design(typed, target, needed, traffic, false, word_bits) == needed
    if needed > 1 {
      expect expect_design(typed, target, needed - 1, traffic, false, word_bits) is none
    }
  })
}

type FewBits = Int where 2 <= it <= 20

test "design tells a filter's own odds from a target that's a hair below them" (
  is_plain: Bool,
  bits: FewBits,
  traffic: Traffic,
) with scenarios {
  // The best filter of its size, since it's the one that the search has to decide on.
  var odds = Fraction { top: whole(1), bottom: whole(1) }
  for marks in 1..=bits {
    shape = Shape { layout: if is_plain { "plain" } else { "sectioned" }, bits, marks }
    if not shape.exists() { continue }
    worst = traffic.worst(shape).odds
    if worst.is_at_most(odds) { odds = worst }
  }

  if odds.top.is_zero() { return }
  just_below = Fraction {
    top: odds.top.shl(200).checked_sub(whole(1)) else panic("it's above zero"),
    bottom: odds.bottom.shl(200),
  }

  max_bits = bits * traffic.generations
  with_tool(() => {
    expect expect_design("{odds.top}/{odds.bottom}", odds, max_bits, traffic, true) is not none
    _ = expect_design("{just_below.top}/{just_below.bottom}", just_below, max_bits, traffic, true)
  })
}

// Runs plan, and returns the total bits that it recommends.
fn expect_plan(wish: Wish, remember: Int, with_fractions: Bool) -> Int? {
  command = "plan --target {wish.target.top}/{wish.target.bottom} --max-bits {wish.max_bits}"
    + " --remember {remember} --max-generations {wish.max_generations}"
    + " --messages {wish.steps.map(count => "{count}").join(",")}"
    + word_option(wish.word_bits)
  rows = wish.choices(remember)
  best = rows.last() else {
    expect run_command(command) == CommandResult { exit_code: 1, stdout: no_plan(wish, remember) }
    return none
  }

  output = output_of(command, with_fractions)
  Choice { shape, rotation } = best
  expect read_recommendation(output) == (rotation.generations, shape)
  expect_words(output, shape, wish.word_bits)
  word_lines = Int(wish.word_bits is not none)
  expect output.lines()[1 + word_lines]
    == "Rotate every {rotation.period.with_noun("step", "steps")}. A message"
      + " is remembered for at least {rotation.remembers().with_noun("more step", "more steps")}."
  expect_fraction(output, shape, shape.worst_of(rotation.step_ends(wish.steps)), with_fractions)

  has_list = wish.steps.size > 1
  expect output.lines().size == 6 + word_lines + rows.size + Int(has_list) + 2 * Int(with_fractions)
  for row in rows {
    worst = row.shape.worst_of(row.rotation.step_ends(wish.steps))
    cells = line_of(output, "{row.rotation.generations}") else panic("a row is missing")
    expect cells[..2].join(" ") == "{row.rotation.period} {row.shape.layout}"
    expect_figures(cells[2..], row.shape, row.rotation.generations, worst)
    expect cells[8..].join(" ") == if has_list { "end of step {worst.period}" } else { "" }
  }

  rotation.generations * shape.bits
}

fn no_plan(wish: Wish, remember: Int) -> Text {
  refusal = "No plan meets the target within {wish.max_bits.with_noun("bit", "bits")}.\n"
  for fewer in reverse 1..remember {
    if wish.choices(fewer).is_empty() { continue }
    return refusal + "The most that fits is --remember {fewer}.\n"
  }

  refusal + "Not even --remember 1 fits.\n"
}

type Arrivals = Int where 0 <= it <= 2
type Steps = List<Arrivals> where 1 <= it.size <= 5
type Remember = Int where 1 <= it <= 6
type Spare = Int where 0 <= it <= 5
type OddsAgainst = Int where 2 <= it <= 12

test "plan prints the model's plans, also at the very edge of the memory" (
  steps: Steps,
  remember: Remember,
  odds_against: OddsAgainst,
  unused_generations: Spare,
  with_fractions: Bool,
) with scenarios {
  wish = Wish {
    steps: steps.map(count => Int(count)),
    target: Fraction { top: whole(1), bottom: whole(odds_against) },
    max_bits: 56,
    max_generations: 7 - unused_generations,
  }

  with_tool(() => {
    needed = expect_plan(wish, remember, with_fractions) else return
    expect expect_plan(Wish { ..wish, max_bits: needed }, remember, false) == needed
    expect expect_plan(Wish { ..wish, max_bits: needed - 1 }, remember, false) is none
  })
}

test "plan prints the model's plans of whole words, also at the very edge of the memory" (
  word_bits: WordBits,
  steps: Steps,
  remember: Remember,
  odds_against: OddsAgainst,
  with_fractions: Bool,
) with scenarios {
  wish = Wish {
    steps: steps.map(count => Int(count)),
    target: Fraction { top: whole(1), bottom: whole(odds_against) },
    max_bits: 72,
    max_generations: 7,
    word_bits,
  }

  with_tool(() => {
    needed = expect_plan(wish, remember, with_fractions) else return
    expect expect_plan(Wish { ..wish, max_bits: needed }, remember, false) == needed
    expect expect_plan(Wish { ..wish, max_bits: needed - 1 }, remember, false) is none
  })
}

test "plan recommends a longer period than remembering needs, if it's smaller" with scenarios {
  steps = List.filled(5, 1) + List.filled(7, 0)
  wish = Wish {
    steps,
    target: Fraction { top: whole(1), bottom: whole(4) },
    max_bits: 64,
    max_generations: 3,
  }

  expect wish.choices(14).last()?.rotation.period == 8
  with_tool(() => { _ = expect_plan(wish, 14, false) })
}

// With 0,0,1,1, the worst period ends with step 2, but its odds are there by the end of step 1.
test "plan names the first step with the worst odds, even inside a period" with scenarios {
  wish = Wish {
    steps: [each(0, 1), each(0, 1), each(0, 1), each(0..3)],
    target: Fraction { top: whole(1), bottom: whole(4) },
    max_bits: 56,
    max_generations: 4,
  }

  remember = each(2, 3)
  with_tool(() => { expect expect_plan(wish, remember, false) is not none })
}
