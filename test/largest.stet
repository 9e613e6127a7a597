// Takes each view of the largest reports and cores, in shapes that would show up any work that's
// quadratic, and fails if one is slow or the wrong size.

import renamer { Config, Core, Report }

const largest = Config { registers: 1 << 16, checkpoints: 1 << 16, window: 1 << 16, width: 64 }

// Each view takes a second or two at most, so this leaves room for a slow machine.
const time_limit = 20s

fn main() {
  // Each of these has close to the million events that a report keeps by default.
  view_report("results", counted_loop(140_000, ""), Config {})
  view_report("stalls", counted_loop(47_000, "div r2, r2, 1\n"), Config { registers: 10 })
  view_report("the smallest core", "add r1, r1, 1\n".repeat(199_000), Config { registers: 3 })
  view_report("jumps", List.filled_by(499_000, at => "jump @{at + 1}\n").join(""), largest)
  view_report("one shared register", counted_loop(60_000, "move r2, r7\n".repeat(4)), largest)
  view_report("many charges", "add r1, r1, 1\n".repeat(199_000), Config { window: 1 })

  wrong_path =
    "div r1, r1, 1\n".repeat(100) + "beq r1, r1, end\n" + "mul r2, r1, r1\n".repeat(70_000)
  view_report("restores", counted_loop(14, "{wrong_path}end:\n"), largest)
  view_report("walks", counted_loop(7, "{wrong_path}end:\n"), Config { ..largest, checkpoints: 0 })

  view_endless("jumps", "top: jump top", 7_800)
  view_endless("divisions", "top: div r1, r1, 1\njump top", 620_000)

  view_full_core("results", "div r1, r1, r1\n")
  view_full_core("checkpoints", "bne r1, r1, end\n")
  view_full_core("moves", "move r2, r1\n")

  refuse_long_program()
}

// The core is too small for only the last instruction, and finds that out with no events kept.
fn refuse_long_program() {
  program = renamer.assemble("add r1, r1, 1\n".repeat(1_000_000) + "set r2, 1\nset r3, 1")
  var core = Core(program, Config { ..largest, registers: 3 })
  start = Clock.monotonic()
  core.run(Size.largest()) catch refusal {
    elapsed = Clock.monotonic() - start
    Console.print("Refused in {elapsed}: {refusal}")
    insist(refusal.address == 1_000_001 and refusal.enough == 5, "the refusal is wrong")
    insist(elapsed < time_limit, "the refusal took {elapsed}")
    return
  }

  fail Unmet { problem: "the program wasn't refused" }
}

fn counted_loop(passes: Int, body: Str) -> Text {
  "set r7, 1\nset r6, {passes}\ntop:\n{body}sub r6, r6, 1\nbne r6, 0, top"
}

fn view_report(label: Str, source: Str, config: Config) {
  report = renamer.run(renamer.assemble(source), config)
  insist(report.listing().size == report.stats.retired + report.stats.discarded, "all have left")
  take_views(label, report)
}

fn view_endless(label: Str, source: Str, cycles: Size) {
  var core = Core(renamer.assemble(source), largest)
  core.run(cycles)
  take_views("endless {label}", renamer.report_so_far(core))
}

fn take_views(label: Str, report: Report) {
  stats = report.stats
  Console.print("A report of {label}, with {report.events.size} events")
  insist(report.events.size > 900_000, "the report is too small")

  insist(rows_in("listing", () => report.listing_table()) == stats.renamed, "rows")
  insist(rows_in("lives", () => report.lives_table()) == report.lives().size, "lives")
  insist(rows_in("charges", () => report.charges_table()) == report.charges.size, "charges")
  insist(
    report.charges.sum(charge => charge.total()) == stats.register_stalls + stats.window_stalls,
    "the charges don't add up",
  )
}

// A chain of divisions keeps the filler from retiring until it has filled the core.
fn view_full_core(label: Str, filler: Str) {
  source = "div r1, r1, 1\n".repeat(200) + filler.repeat(70_000) + "end:"
  var core = Core(renamer.assemble(source), largest)
  core.run(1100)
  Console.print("A core full of {label}, with {core.counts().sum()} references")
  insist(core.stats.renamed - core.stats.retired >= 65_534, "the core isn't full")

  insist(rows_in("holders", () => core.holders_table()) > 65_534, "holders")
  insist(rows_in("charges", () => core.charges_table()) > 0, "charges")
  insist(core.holders(0).size == core.counts()[0], "p0 has the wrong holders")
  insist(core.held_registers().all(held => held.holders.size == held.count), "counts")
}

// Times a table, and returns its number of rows.
fn rows_in(view: Str, make_table: fn() -> Text) -> Int {
  start = Clock.monotonic()
  text = make_table()
  elapsed = Clock.monotonic() - start
  Console.print("  {view}: {text.size} bytes in {elapsed}")
  insist(elapsed < time_limit, "the {view} took {elapsed}")
  text.count("\n") - 1
}

data Unmet { problem: Text }

Unmet is Shown {
  fn text(self) -> Text { @problem }
}

fn insist(condition: Bool, problem: Str) {
  if not condition { fail Unmet { problem } }
}
