// The totals of a run.

pub data Stats {
  cycles: Size = 0,
  renamed: Size = 0,
  retired: Size = 0,
  // These two count only instructions that retired.
  moves_eliminated: Size = 0,
  zeroings_eliminated: Size = 0,
  // These two count the cycles in which renaming stopped short.
  register_stalls: Size = 0,
  window_stalls: Size = 0,
  // Each wrong branch is either a restore from a checkpoint or a backward walk.
  restores: Size = 0,
  walks: Size = 0,
  walk_cycles: Size = 0,
  // The instructions that were renamed after a wrong branch, and thrown away.
  discarded: Size = 0,
}
