# Reviews

## 2027-01-09, of 7ced231: no bug found

### What was tried
All of it ran in a separate project that had added the package with `stet add`.
- 30,500 random programs of up to 90 instructions were compared with a new model, written for this
  review. Cores had 3 to 200 registers, widths up to 64, and the least and the most checkpoints and
  window. About 3,600 were refused as too small, and 4,300 stopped at `max_events`. Every row of
  the timeline, the summary and the four views agreed, as did each refusal's words.
- 46 odd texts for the assembler: a byte order mark, odd spaces and line ends, the largest numbers
  and addresses, labels that look like names, numbers or mnemonics, and comments that look like code.
- README.md's examples, which print what it shows, and the holders of registers that a core lacks.
- Endless loops, 300,000 labels, 700,000 instructions dropped at once and a walk of 480,000. No run,
  timeline or view took a second. Two loops took no more memory for 20 million cycles than for one
  million.

### For the owner to decide
Each of these is deliberate or already known, but could catch a user out.
1. **A size that's out of range stops the caller's program.** `Config { registers: n }`, where n
   turns out to be 2, panics with "The value doesn't meet its type's `where` clause", which doesn't
   give the range. A student who tries ever smaller cores will get there. The ticket keeps this "as
   today", and `RegisterCount.of` avoids it. Should there be a refusal in words?
2. **The new failure can stop an old caller from compiling,** though the ticket says that nothing
   changes from 10 registers up. `renamer.run(program) catch e { … e.max_events … }` compiles at
   04f191f, and now doesn't, even with the default core. Is that acceptable?
3. **A comment can swallow instructions without a warning.** `"# c\rset r1, 1\rset r2, 2"`, whose
   lines end in a lone CR, is an empty program, and runs to all zeros. You've settled that a lone CR
   doesn't end a line. Should the assembler refuse one inside a comment?
