# Notes

## Open questions
- The spec doesn't say what a register's count counts. Here it's every place that names the
  register: the map, each unretired instruction and each checkpoint. Real cores count fewer places
  and rely on the order of retirement for the rest. Both free a register in the same cycle.
- The spec doesn't say what the instruction set has. It has no loads or stores, since they add
  nothing to renaming. A slow `mul` or `div` stands in for a cache miss.
- Should a stall have an instruction's number? It has the next one to be given out, so after a wrong
  branch, one number can stand for two instructions. The alternative is to make `Event.id` optional,
  which would change the interface.
- Should a lone CR end a line of assembly? Only LF and CR LF do, so in a text with lone CRs, the
  first comment silently runs to the end. The alternatives are to accept that ending, or refuse it.

## Rules that must always hold
1. Every hidden register is either free or referenced, never both, and its count is exact.
2. A register is never reused while a name, an unfinished instruction or a checkpoint needs it,
   and it keeps its value for all that time.
3. Overwriting one of two names that share a value never changes the other.
4. After a wrong branch the map is just what it was at that branch, whether a checkpoint brought it
   back or a backward walk did.
5. No more checkpoints are in use than the core was given.
6. A program computes what it would if it ran one instruction at a time, on a core of any size.
7. A stall always ends: running out of registers slows a program, but never stops it.
8. No program, and no Config that's in range, makes the core panic.
9. A Core's memory is in proportion to its program and its window, however long it runs.

## Other rules that a user would notice
- Free registers are handed out in the order that they were freed.
- Only moves and zeroings that retire count as eliminated, though the events show wrong-path ones too.
- Zeroing is recognized from an instruction's text, so `xor r1, r2, r3` runs even if r2 and r3 share
  a register.
- A stall is a cycle in which renaming stopped short, even if it renamed something first. If the
  window is full and no register is free, it's a window stall.
- A branch takes its checkpoint when it's renamed, and gives it up when it runs. It never waits for
  one, and never borrows another branch's.
- Nothing is renamed in the cycle that finds a wrong branch, so a walk takes at least one cycle.
  Older instructions go on running and retiring during a walk, and an older wrong branch takes it over.
- A branch to itself counts as backward. A wrong guess costs a recovery even if the target is the
  next instruction.
- A jump and an eliminated instruction each take a place in the window until they retire.
- Assembly is case-sensitive, and its numbers are decimal.
