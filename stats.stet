// The totals of a run, and how they're shown.

import unicode

pub data Stats {
  cycles: Size = 0,
  renamed: Size = 0,
  retired: Size = 0,
  // These two count only instructions that retired.
  moves_eliminated: Size = 0,
  zeroings_eliminated: Size = 0,
  // These two count the cycles in which renaming stopped short.
  register_stalls: Size = 0,
  window_stalls: Size = 0,
  // Each wrong branch is either a restore from a checkpoint or a backward walk.
  restores: Size = 0,
  walks: Size = 0,
  walk_cycles: Size = 0,
  // The instructions that were renamed after a wrong branch, and thrown away.
  discarded: Size = 0,
}

// Returns a line for each total.
pub fn format_summary(stats: Stats) -> Text {
  totals = [
    ("cycles", stats.cycles),
    ("instructions retired", stats.retired),
    ("moves eliminated", stats.moves_eliminated),
    ("zeroings eliminated", stats.zeroings_eliminated),
    ("cycles stalled for a register", stats.register_stalls),
    ("cycles stalled for the window", stats.window_stalls),
    ("checkpoints restored", stats.restores),
    ("backward walks", stats.walks),
    ("cycles spent walking", stats.walk_cycles),
    ("instructions thrown away", stats.discarded),
  ]

  unicode.format_table(totals.map(((label, total)) => ["{total}", "{label}"]), [:right])
}
