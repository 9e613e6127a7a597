# Reviews

## 2027-01-09, of 7ced231: no bug found

### What was tried
All of it ran in a separate project that had added the package with `stet add`.
- 30,500 random programs of up to 90 instructions were compared with a new model, written for this
  review. Cores had 3 to 200 registers, widths up to 64, and the least and the most checkpoints and
  window. About 3,600 were refused as too small, and 4,300 stopped at `max_events`. Every row of
  the timeline, the summary and the four views agreed, as did each refusal's words.
- 46 odd texts for the assembler: a byte order mark, odd spaces and line ends, the largest numbers
  and addresses, labels that look like names, numbers or mnemonics, and comments that look like code.
- README.md's examples, which print what it shows, and the holders of registers that a core lacks.
- Endless loops, 300,000 labels, 700,000 instructions dropped at once and a walk of 480,000. No run,
  timeline or view took a second. Two loops took no more memory for 20 million cycles than for one
  million.

### For the owner to decide
Each of these is deliberate or already known, but could catch a user out.
1. **A size that's out of range stops the caller's program.** `Config { registers: n }`, where n
   turns out to be 2, panics with "The value doesn't meet its type's `where` clause", which doesn't
   give the range. A student who tries ever smaller cores will get there. The ticket keeps this "as
   today", and `RegisterCount.of` avoids it. Should there be a refusal in words?
2. **The new failure can stop an old caller from compiling,** though the ticket says that nothing
   changes from 10 registers up. `renamer.run(program) catch e { … e.max_events … }` compiles at
   04f191f, and now doesn't, even with the default core. Is that acceptable?
3. **A comment can swallow instructions without a warning.** `"# c\rset r1, 1\rset r2, 2"`, whose
   lines end in a lone CR, is an empty program, and runs to all zeros. You've settled that a lone CR
   doesn't end a line. Should the assembler refuse one inside a comment?

## 2027-01-09, of 4ff4709: no bug found

### What was tried
This looked where the review above didn't, from a separate project and scratch copies.
- **The version before small cores (04f191f).** 20,000 random programs on 10 to 21 registers gave
  the same timeline, summary, listing, lives, charges and values in both, or the same failure. The
  benchmark's times differed only by noise, and the demo runs as README.md says.
- **Mixing the ways to run.** The same programs ran on 3 to 14 registers, by `step` and `Core.run`
  in turn, while copies of the Core ran ahead and were looked at. Events, totals, counts, holders,
  charges and about 2,300 refusals matched those of a core that only stepped.
- **Known answers.** The primes below 1,000 and a Fibonacci number that wraps ran on 1,560 Configs,
  with registers around 256, 32,768 and 65,536, and up to 2^56 checkpoints and window. Each run gave
  the right answer, or was refused on a core below `enough`. No Config took over 32 ms.
- **Other targets.** The project's tests pass as JavaScript (108) and as Wasm (106, since two count
  memory).
- **Memory and size.** Loops were built to throw away wrong paths that are due far in the future.
  With a window of 65,536, one stayed under 55 MB for 500 million cycles. A run that retired 400,500
  instructions with no limit on its window, and used p65535, took 1.2 s with three of its tables.
- **Other input.** Programs built as data, with targets at 2^56, ran and assembled back to
  themselves. Habits from other assemblers (`#5`, `//`, `;`, `1_000`, no commas), rows pasted from
  the views and a program pasted twice were all refused with a line number.

### For the owner to decide
The three above still stand. Neither of these breaks a stated rule, but each could catch a user out.
1. **A Report that's made by hand can panic, or leave rows out.** A stepped or refused Core has no
   timeline, listing or lives, and `Report`'s fields are public, so a student may fill one with the
   events from `step`. Take README.md's stalling program, on 10 registers. With the events of cycles
   1 to 5, the timeline is right, but the listing has 1 row for the 9 instructions renamed, and no
   warning. With the events that follow `core.run(5)`, `listing()` panics with "The index is out of
   range", and `lives()` with "a register that's in use has been taken". Should part of a run have a
   report, or should README.md say that only `run` may make one?
2. **A limit that's out of range stops the caller's program, as a size does.** `core.run(n)` panics
   with "not a valid Size" if n turns out to be -1, or `Int.max_value()`, an easy way to ask for no
   limit. So does `run` with either number as `max_events`. A `window` of 0 or of `Int.max_value()`
   panics too. README.md gives no range for any of the three, and warns only about a Config.
   `Size.largest()` works for all of them. Should it say so?
