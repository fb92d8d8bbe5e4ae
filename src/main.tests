// The options that several commands share. Each command's own tests are in commands/.
import server/scenarios { run_command }
import ./commands/output { refuses }

// Runs the real main on a simulated machine.
pub fn with_tool(scene: fn()) { scenarios.run(main, autostart: false, scene) }

test "a word has 1 to 100,000,000 bits, and odds and occupancy don't take one" with scenarios {
  with_tool(() => {
    for bad in ["0", "-8", "100000001"] {
      expect run_command("design --target 1e-3 --max-bits 2000 --messages 2 --word-bits {bad}")
        == refuses("--word-bits must be 1 to 100000000")
      expect run_command("plan --target 1e-3 --max-bits 2000 --remember 24 --word-bits {bad}")
        == refuses("--word-bits must be 1 to 100000000")
    }

    expect run_command("design --help").stdout.contains("--word-bits W")
    expect run_command("plan --help").stdout.contains("--word-bits W")
    for command in ["odds", "occupancy"] {
      expect run_command("{command} --bits 8 --marks 2 --messages 1 --word-bits 8")
        == refuses("unknown option --word-bits")
    }
  })
}

type Thousands = Int where 1 <= it <= 999
type Group = Int where 0 <= it <= 999
type Grouped = List<(Thousands, Group)> where 1 <= it.size <= 3

test "counts with commas in them are refused, or else the output says how they were read" (
  is_design: Bool,
  counts: Grouped,
) with scenarios {
  typed = counts.map(((thousands, rest)) => (thousands * 1000 + rest).with_commas()).join(",")
  command = if is_design {
    "design --target 0.99 --max-bits 999"
  } else {
    "odds --bits 9 --marks 1"
  }

  with_tool(() => {
    result = run_command("{command} --messages {typed}")

    // Nobody would write a period's count as 000 or 024, but 1,500 may well be two periods.
    if counts.any(((_, rest)) => rest < 100) {
      expect result.exit_code == 2 and result.stdout == ""
    } else {
      most = counts.map(((thousands, rest)) => max(thousands, rest)).max() else 0
      expect result.stdout.contains(
        "{counts.size * 2} periods that repeat, and the busiest has {most} messages."
      )
    }
  })
}
