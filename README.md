# renamer
This package shows a student of processor design how eight named registers become many hidden ones.
It's a model of an out-of-order core that runs a small, invented instruction set. You give it a
program, and it shows you the register map as it changes, the copies that cost nothing, the recovery
from each wrong branch, and the stalls when the registers run out.

## How the core works
A program uses the **names** r0 to r7, but its values are kept in **hidden registers**, which are
p0, p1 and so on. The **map** says which register each name has now. Every name starts on p0, which
always holds zero. An instruction goes through three stages.

1. It's **renamed**, in the program's order. It looks up its inputs in the map, takes a free
   register for its result, and points its name at that register. The register that the name had
   until then is the instruction's **displaced** register. The instruction now joins the **window**,
   which is the queue of instructions that have been renamed and haven't yet left.
2. It runs as soon as its inputs have their values, even if an older instruction is still waiting,
   and then it's **finished**. There are always enough execution units.
3. It **retires**, which means that it leaves the window for good, once it has finished and all
   older instructions have retired. Until then it keeps its displaced register, in case it has to be
   taken back and the name needs that value again.

In each cycle, the core retires what it can, finishes what's due, and then renames more. If the next
instruction finds no free register, or the window is full, it has to wait. That's a **stall**.

A move or a zeroing is **eliminated**. The core only points the name at the source's register, or at
p0, so the instruction takes no new register and no time to run.

The core doesn't wait for a branch. It guesses that a backward branch is taken and a forward one
isn't, and goes on renaming. If the guess was wrong, the instructions after the branch are on a
**wrong path**, so they're thrown away and the map has to be brought back. A **checkpoint** is a
copy of the map that the branch saved, and it restores the map in one cycle. There are only a few
checkpoints, and a branch that didn't get one needs a **walk**, which undoes the wrong path a few
instructions a cycle, youngest first.

Since names can share a register, each register has a **count** of the places that refer to it, and
it's free when that's 0. Those places are the map, each checkpoint, and each unretired instruction's
inputs, result and displaced register. An eliminated instruction reads nothing, so it has no inputs.
The core itself has one more reference to p0, so p0 is never free.

## Running a program
Add the package to your project with `stet add PATH/TO/THIS/FOLDER study/renamer`. Each example here
is a whole program, which you can save in that project and run with `stet run FILE`.

```stet
import study/renamer { Config }

const source = """
  set r1, 7
  move r2, r1
  add r1, r1, 1
  """

fn main() {
  report = renamer.run(renamer.assemble(source), Config { registers: 12 })
  Console.print(report.timeline())
  Console.print("r2 is {report.value_of(:r2)}, after {report.stats.register_stalls} stalls")
}
```
```text
cycle  #  instruction    what happened         free  r0  r1   r2   r3  r4  r5  r6  r7  freed
    1  0  set r1, 7      renamed, r1 is p1       10  p0  p1*  p0   p0  p0  p0  p0  p0
    1  1  move r2, r1    eliminated, r2 is p1    10  p0  p1   p1*  p0  p0  p0  p0  p0
    1  2  add r1, r1, 1  renamed, r1 is p2        9  p0  p2*  p1   p0  p0  p0  p0  p0
    2  0  set r1, 7      computed p1 = 7          9
    3  0  set r1, 7      retired                  9
    3  1  move r2, r1    retired                  9
    3  2  add r1, r1, 1  computed p2 = 8          9
    4  2  add r1, r1, 1  retired                  9

r2 is 7, after 0 stalls
```

### Reading the timeline
Each row is an **event**, which is one thing that happened to one instruction.
- The # column numbers the instructions as they're renamed. A stalled instruction has no number yet,
  so its row shows the next one, which goes to another instruction if a wrong branch is found first.
- The `free` column has the number of free registers after the event, and `freed` lists any that the
  event set free.
- The map is shown only where it changes, with a star on each name that changed.

Here all three instructions are renamed in cycle 1. The move points r2 at p1, before p1 even has its
value. The addition then gives r1 a new register, p2, and displaces p1. Since r2 still has p1, it
keeps the 7, and nothing is freed when the addition retires.

`report.events` has the same story as data, with each event's cycle, instruction and action, the map
after it, and the registers that it freed. `report.stats` has the totals, which `report.summary()`
returns as text. `run` fails with `TooLong` once a run has more events than its `max_events`, which
is a million by default. It also fails if the core is too small for the program (see "Choosing a
size").

The demo shows both kinds of recovery, explains a stall, and compares six cores on one loop. Build
and run it in this folder with `stet build demo/main.stet -o tmp/demo && tmp/demo`.

### The instructions
Each name holds a signed 64-bit number, and starts at 0. A program ends when it goes past its last
instruction.

| Instruction | Meaning | Cycles to run |
|-|-|-|
| `move r1, r2` | r1 = r2 | eliminated |
| `zero r1`, `set r1, 0`, `xor r1, r2, r2`, `sub r1, r2, r2` | r1 = 0 | eliminated |
| `set r1, 5` | r1 = 5 | 1 |
| `add r1, r2, x`, `sub`, `xor` | r1 = r2 + x, and so on, where x is a name or a number | 1 |
| `mul r1, r2, x` | r1 = r2 × x | 3 |
| `div r1, r2, x`, `rem` | The quotient or the remainder, rounding toward 0 | 12 |
| `beq r1, x, label`, `bne`, `blt`, `bge` | Goes to the label if r1 =, ≠, < or ≥ x | 1 |
| `jump label` | Goes to the label | 0 |

Arithmetic wraps. Dividing by 0 gives -1, with the dividend as its remainder.

A line may begin with `label:` and end with `# a comment`. An **address** such as `@4`, which counts
instructions from 0 and has no sign, can stand in for a label. Only LF or CR LF ends a line. An
editor may also show a new line after a lone CR, VT, FF, NEL, U+2028 or U+2029, so a comment is
refused if one of those is followed by more than white space, in words like these:

```
line 2: the comment goes on after a carriage return (CR), since only LF or CR LF ends a line
```

### Going a cycle at a time
To watch a program as it runs, or to run a long one without keeping its events, make a
`renamer.Core(program, config)`.

| Call | What it does |
|-|-|
| `step()` | Runs one cycle, and returns its events |
| `run(cycles)` | Runs up to that many cycles, and keeps only `stats` and the charges, which are described below |
| `is_done()` | Says whether the program has ended |
| `register_of(name)`, `value_of(name)` | Read the map as it is now, even on a wrong path |
| `counts()` | Returns each hidden register's count |

## Explaining a stall
Four views say why a run went as it did. Looking at one never changes the run.

| View | As data | As a table |
|-|-|-|
| Charges | `report.charges`, `core.charges()` | `report.charges_table()`, `core.charges_table()` |
| Holders | `core.held_registers()`, `core.holders(3)` | `core.holders_table()` |
| Listing | `report.listing()` | `report.listing_table()` |
| Lives | `report.lives()` | `report.lives_table()` |

On 4 registers, these five instructions stall for 16 of their 19 cycles. The example prints the four
tables that follow it.

```stet
import study/renamer { Config, Core }

const source = """
  set r1, 9
  div r1, r1, 2
  add r2, r2, 1
  add r2, r2, 1
  add r2, r2, 1
  """

fn main() {
  program = renamer.assemble(source)
  config = Config { registers: 4 }
  report = renamer.run(program, config)
  var core = Core(program, config)
  core.run(5)

  Console.print(report.charges_table())
  Console.print(core.holders_table())
  Console.print(report.listing_table())
  Console.print(report.lives_table())
}
```

**The charges** say what the core was waiting for. Each stalled cycle is charged to the address of
the oldest instruction in the window, finished or not. The largest sum comes first, and ties go to
the lower address. Here the division has the most, though it's an addition that has no register.
```text
at  instruction    for a register  for the window
@1  div r1, r1, 2              12               0
@0  set r1, 9                   2               0
@3  add r2, r2, 1               2               0
```

**The holders** say who has the registers, with one holder for each reference. The core's permanent
hold on p0 comes first, then the names, and then the unretired instructions, oldest first, each with
its number and address. After cycle 5, r1 has p2 and r2 has p3. No name has p1, but the division
reads it and displaced it, so p1 can't be freed until the division retires.
```text
register     value  count  holders
p0               0      9  permanent, r0, r3, r4, r5, r6, r7
                           #2 @2 first input, displaced
p1               9      2  #1 @1 first input, displaced
p2        none yet      2  r1
                           #1 @1 result
p3               1      2  r2
                           #2 @2 result
```
A checkpoint's hold reads `r2 in checkpoint`. An instruction that a walk hasn't reached is still a
holder, and is marked `(yet to be undone)`. `holders` returns nothing for a free register, and fails
with `NoSuchRegister` for one that the core lacks. Each call searches the whole window, so use
`held_registers` to look at many.

**The listing** has each instruction that was renamed, and the cycles when it was renamed, finished
and left the window. #2 finishes in cycle 2, but it can't retire before the division does, in cycle
15. #3 isn't renamed until then.
```text
#  at  as written     as renamed     renamed  finished  left  how
0  @0  set r1, 9      set p1, 9            1         2     3  retired
1  @1  div r1, r1, 2  div p2, p1, 2        1        14    15  retired
2  @2  add r2, r2, 1  add p3, p0, 1        1         2    15  retired
3  @3  add r2, r2, 1  add p1, p3, 1       15        16    17  retired
4  @4  add r2, r2, 1  add p3, p1, 1       17        18    19  retired
```
An eliminated instruction reads `shares p1`. One on a wrong path is `dropped` by a checkpoint or
`undone` by a walk. A row's `as_renamed()` returns that column's text. Its `departure` has the
`cycle` when it left and its `exit`, or is none if it's still in the window.

**The lives** follow each register from a new result taking it until it's freed, with the eliminated
moves that shared it. The long stall ends when the division retires and frees p1, which #3 takes in
the same cycle. #4 then waits in the same way for #3 to free p3.
```text
register  #  taken by       cycle  value  cycle  highest count  freed by     cycle  shared by
p1        0  set r1, 9          1      9      2              3  #1 retiring     15
p2        1  div r1, r1, 2      1      4     14              2  still held
p3        2  add r2, r2, 1      1      1      2              2  #3 retiring     17
p1        3  add r2, r2, 1     15      2     16              2  #4 retiring     19
p3        4  add r2, r2, 1     17      3     18              2  still held
```

### Reporting on part of a run
`renamer.report_so_far(core)` returns a report of all the cycles that a Core has run, however few.
That's how to get a timeline, a listing or lives for a program that's stepped, refused or endless.

```stet
import study/renamer { Config, Core }

fn main() {
  program = renamer.assemble("loop: add r1, r1, 1\njump loop")
  var core = Core(program, Config { width: 2 })
  core.run(4)
  report = renamer.report_so_far(core)
  Console.print(report.listing_table())
  Console.print("r1 is {report.value_of(:r1)}")
}
```
```text
#  at  as written     as renamed     renamed  finished  left  how
0  @0  add r1, r1, 1  add p1, p0, 1        1         2     3  retired
1  @1  jump @0        jump @0              1         1     3  retired
2  @0  add r1, r1, 1  add p2, p1, 1        2         3     4  retired
3  @1  jump @0        jump @0              2         2     4  retired
4  @0  add r1, r1, 1  add p3, p2, 1        3         4        still in the window
5  @1  jump @0        jump @0              3         3        still in the window
6  @0  add r1, r1, 1  add p4, p3, 1        4   not yet        still in the window
7  @1  jump @0        jump @0              4         4        still in the window

r1 is 2
```
- The totals and the charges are those so far. An instruction counts as thrown away once its branch
  is found wrong.
- Each name has the value that the retired instructions left. `core.value_of` reads the map instead,
  which may be further on, or on a wrong path.
- An instruction is `still in the window` until it leaves, even if a walk is going to undo it. If it
  hasn't finished, it reads `not yet`. `never` is for one that left unfinished.

A Core keeps no events, so each call runs its cycles again on a new one, and leaves yours as it was.
Like `run`, it takes a `max_events`, and fails with `TooLong` if there are more.

Only `run` and `report_so_far` make a Report, and its fields can be read but not changed. So it's
always one run of its own program, from cycle 1 and with nothing left out. To look at later cycles
alone, filter its events or its rows.

## Changing the core
A `Config` has these settings.

| Setting | Default | Meaning |
|-|-|-|
| `registers` | 32 | The hidden registers, including p0 |
| `checkpoints` | 4 | The copies of the map that branches can hold at once |
| `window` | 32 | The instructions that the window can hold |
| `width` | 4 | The instructions that can be renamed, retired or undone in a cycle |
| `eliminates` | true | If this is false, moves and zeroing take a register and a cycle |

### Choosing a size
A core can have as few as 3 registers, counting p0. It's the same machine, with all eight names,
but below 10 registers it can't run every program.

**Count the names that the program writes, and add 2.** That many registers are always enough: p0,
one for each of those names, and one for the next result. So 10 are enough for any program, and 4
for the one that stalled above.

Fewer may do. To find the least, follow the program one instruction at a time. Just before each new
result, count the different registers other than p0 that the names hold, and add 2. The program
fits if the core has the largest of those numbers.
- A name keeps its register until it's overwritten, even if nothing reads it again. That includes
  the name being written, so `add r1, r1, 1` needs a free register while r1 still has its own.
- Names that share a register after a move count once, and a zeroed name is back on p0. So `zero` a
  name that you've finished with to make room. Equal values that were computed apart count apart.
- If `eliminates` is false, moves and zeroing are new results too, and make no room.
- Only the path that the program really takes counts, since a wrong path just stalls until its
  branch runs. `window`, `width` and `checkpoints` make no difference to what fits.

A program that doesn't fit is refused when it gets to the result that has no register, once all
before it have retired. `run`, and a Core's `step` and `run`, then fail with `TooFewRegisters`,
which has the core's `registers`, the `address` and `instruction`, and a size that's `enough`. This
program would fit in 4 registers, but it's given 3.

```stet
import study/renamer { Config }

fn main() {
  program = renamer.assemble("set r1, 1\nset r2, 2\nadd r3, r1, r2")
  _ = renamer.run(program, Config { registers: 3 }) catch refusal { Console.print("{refusal}") }
}
```
```text
3 registers are too few: `add r3, r1, r2` at @2 needs one for its result, but p0 and the names hold them all. Ask for more: 5 are enough for this program
```
`run` returns no report then. A Core stays as its last cycle left it, so `holders_table()` shows who
has the registers, and `renamer.report_so_far(core)` shows how it got there. It isn't done, and it
refuses each further cycle in the same way.

### Ranges, and asking for no limit
| Setting or limit | Range | To check a number | For no limit |
|-|-|-|-|
| `registers` | 3 to 65,536 | `renamer.RegisterCount.of(n)` | Not possible |
| `width` | 1 to 64 | `renamer.Width.of(n)` | Not possible |
| `window` | 1 to 2^56 | `renamer.WindowSize.of(n)` | `Size.largest()` |
| `checkpoints` | 0 to 2^56 | `Size.of(n)` | `Size.largest()` |
| `max_events`, of `run` and `report_so_far` | 0 to 2^56 | `Size.of(n)` | `Size.largest()` |
| `cycles`, of a Core's `run` | 0 to 2^56 | `Size.of(n)` | `Size.largest()` |

**For no limit, write `Size.largest()`,** which is 2^56, and more than a run could reach.
`Int.max_value()` and -1 are out of range.

**A number that's out of range panics,** which stops your program with words such as "not a valid
Size", and `catch` doesn't handle that. If it's a literal, your program doesn't compile. So check a
number that was typed in or worked out. Each `of` returns the number, or none if it's out of range.

```stet
import study/renamer { Config, WindowSize }

fn main() {
  program = renamer.assemble("set r1, 1\nset r2, 2")
  for size in 0..=2 {
    window = WindowSize.of(size) else {
      Console.print("The window can't be {size}")
      continue
    }

    config = Config { window, checkpoints: Size.largest() }
    report = renamer.run(program, config, max_events: Size.largest())
    Console.print("With a window of {window}, it takes {report.stats.cycles} cycles")
  }
}
```
```text
The window can't be 0
With a window of 1, it takes 5 cycles
With a window of 2, it takes 3 cycles
```
Keep a limit for a program that may never end. Without one, a Core's `run` would never return, and
`renamer.run` would fill the memory with events.

## What's proved
The compiler proves all of this for any program and any Config. The package's three promises come
first.

1. **Every hidden register is either free or referenced, and its count is exact.** A register is
   free just when its count is 0, and is never on the free list twice.
2. **A register is never reused while an unfinished instruction or a checkpoint needs it.** A new
   result never gets a register that a name, an unretired instruction or a checkpoint needs. The
   register keeps its value for all that time, and no instruction reads it before its value is
   there.
3. **Overwriting one of two names that share a value never changes the other.** Writing one name
   leaves every other name's register and value alone.

**A program gets the right answers.**
- What has retired is what the program would have done one instruction at a time, as meaning.stet
  defines that. A report from `run`, or a Core that's done, has the right value for each name, and
  `stats.retired` is the number of instructions that the program ran.
- In any report, even of part of a run, each name has the value that the program's first
  `stats.retired` instructions leave in it.
- The six operations and the four comparisons give the answers that are described above.

**Copies cost nothing.** Unless `eliminates` is false, a move or a zeroing needs only a place in the
window once its turn comes, though a stall ahead of it still holds it up. It shares its source's
register, or p0, and is finished as soon as it's renamed.

**A wrong branch is undone.**
- After a wrong branch, renaming goes on from the very map that the branch was renamed with.
- A checkpoint brings back the map as it was at its branch, and each step of a walk brings back the
  map as it was before that instruction.
- A branch that asks for a checkpoint gets one if any is left, and no more are in use than were
  given.

**Running out of registers ends in progress or in a refusal.**
- A new result that asks for a register gets one if any is free. With the window empty, none is free
  only if p0 and the names hold them all, which can't happen with 10 registers or more.
- Every stall ends. Given `window` + 15 cycles or more, a Core's `run` always retires an
  instruction, leaves the core done or refuses the program. No cycle runs forever.
- `step` refuses a program just when the core can't go on, which is when the window is empty, p0 and
  the names hold every register, and the next instruction needs one. The refusal names that
  instruction, and changes nothing. A Core's `run` refuses only in that state too.
- A program always fits if the core has 2 more registers than the names that it writes, so any
  program fits in 10. A refusal's `enough` is that count of names plus 2.

**The holders, the charges and the listing's length add up.**
- A register's holders are exactly what refers to it, each in its right role, and as many as its
  count. `holders` refuses just the registers that the core lacks. `held_registers` lists each
  register that isn't free once, with its value and count.
- A core's charges and a report's add up to the two stall totals. The largest sum comes first, and
  ties go to the lower address.
- Any report's listing has as many rows as `stats.renamed`.

**The main calls never panic.** Those are `assemble`, `run`, making a Core, and its `step`, `run`,
`value_of`, `holders`, `held_registers` and `charges`. The exceptions are if the memory runs out, or
a count outgrows its type, which would take decades of running. Giving a setting or a limit that's
out of range does panic.

## What's only tested
These things about the core are only tested:
- It asks for a checkpoint or a register whenever it should, and hands out the free registers in the
  right order.
- A branch takes its checkpoint, uses it and gives it up at the right times.
- The timing is right, which means the latencies, the width, the guesses and how long a recovery
  takes. Of the timing, only the limit on a stall is proved.
- The core stalls only when it has to, and `step` runs just one cycle.
- A program fits in the least size that "Choosing a size" gives, and in no less.

So are these things about what it reports:
- The events are right, and so are the totals other than `stats.retired`.
- The holders and the held registers are in order, and each stall is charged to the right address.
- The listing's rows and the lives, which are worked out from the events, say what happened.
- `report_so_far` has just the cycles that its Core has run, and neither it nor a report's views
  panic.

To test those, thousands of random programs are compared, cycle by cycle, with a plain model that
never reuses a register. That compares every total, all four views, and every field of every event,
apart from the order of registers that one action frees together. Each retired value is also
compared with an interpreter that has no renaming. The same runs test that a register's lives never
overlap, that the open lives, the free registers and p0 are all the registers after every event, and
that the listing has a row for each instruction renamed. Of those programs, 3,000 run on cores of 3
to 9 registers, which have to refuse just the ones that need more by the rule for the least size.
Another 500 are stopped at each of their first 20 cycles, even in a walk, and shown in every table.

Other tests cover what the assembler makes of a text, the timeline, the summary, the views' tables
and their speed, a refusal's words, the ranges, `max_events` and a long run's memory. They also
check that a Report can't be made by hand, and that the examples here print what's shown.

When it was timed by bench/main.stet, the core took about 75 to 130 ns an instruction, on cores of
10 to 65,536 registers. Each view of a report with a million events, or of a full core with 65,536
registers and as large a window, took under a second.

## Finding your way in the code
Start at renamer.stet, which has all that a caller can import. pipeline.stet has the Core and its
cycle, and pipeline/ has a file for each stage. They change the map and the counts only through
renaming.stet. report.stet makes a Report, and each of its views has a file of its own.

The claims are measured against meaning.stet and the terms in proofs/pipeline.stet, and the random
programs against tests/model.tests. Those are kept apart from the code that they check, on purpose.
NOTES.md has the rules that must always hold, and the finer ones that this page leaves out. To check
a change, run `stet prove --thorough` and then `stet test --thorough --scripts`.
