# renamer
A model of an out-of-order processor core, for seeing how eight named registers become many hidden
ones. Each new result gets a hidden register. A move or a zeroing only changes the register map, so
it takes no register and no execution time. After a wrong branch the map comes back from a
checkpoint, or by a backward walk if the branch didn't get one.

## Using it
Add the package with `stet add PATH/TO/THIS/FOLDER study/renamer`, and then:

```stet
import study/renamer { Config }

const source = """
  set r1, 7
  move r2, r1
  add r1, r1, 1
  """

fn main() {
  report = renamer.run(renamer.assemble(source), Config { registers: 12 })
  Console.print(report.timeline())
  Console.print("r2 is {report.value_of(:r2)}, after {report.stats.register_stalls} stalls")
}
```
```text
cycle  #  instruction    what happened         free  r0  r1   r2   r3  r4  r5  r6  r7  freed
    1  0  set r1, 7      renamed, r1 is p1       10  p0  p1*  p0   p0  p0  p0  p0  p0
    1  1  move r2, r1    eliminated, r2 is p1    10  p0  p1   p1*  p0  p0  p0  p0  p0
    1  2  add r1, r1, 1  renamed, r1 is p2        9  p0  p2*  p1   p0  p0  p0  p0  p0
    2  0  set r1, 7      computed p1 = 7          9
    3  0  set r1, 7      retired                  9
    3  1  move r2, r1    retired                  9
    3  2  add r1, r1, 1  computed p2 = 8          9
    4  2  add r1, r1, 1  retired                  9

r2 is 7, after 0 stalls
```
Hidden registers are p0, p1 and so on, and p0 always holds zero. The map is shown where it changes,
with a star on each name that changed. The # column numbers instructions as they're renamed. A
stalled one has no number yet, so its row shows the next, which goes to another instruction if a
wrong branch is found first.

`report.events` has the same story as data: each event's cycle, instruction and action, the map
after it, and the registers that it freed. `report.stats` has the totals, which `report.summary()`
returns as text. `run` fails once a run has more than `max_events`, which is a million by default,
or if the core is too small for the program (see "Choosing a size"). To lift a limit, see "Ranges,
and asking for no limit".

To go a cycle at a time, make a `renamer.Core(program, config)`:

| Call | What it does |
|-|-|
| `step()` | Runs one cycle, and returns its events |
| `run(cycles)` | Runs up to that many cycles, and keeps only `stats` and the charges |
| `is_done()` | Says whether the program has ended |
| `register_of(name)`, `value_of(name)` | Read the map as it is now, even on a wrong path |
| `counts()` | Returns each hidden register's count of references |

The demo shows both kinds of recovery, explains a stall, and compares six cores on one loop. Build
and run it with `stet build demo/main.stet -o tmp/demo && tmp/demo`. bench/main.stet times the core,
which took about 75 to 130 ns an instruction, on cores of 10 to 65,536 registers.

## Explaining a stall
Four views say why a run went as it did. Looking at one never changes the run.

| View | As data | As a table |
|-|-|-|
| Stall charges | `report.charges`, `core.charges()` | `report.charges_table()`, `core.charges_table()` |
| Holders | `core.held_registers()`, `core.holders(3)` | `core.holders_table()` |
| Renamed listing | `report.listing()` | `report.listing_table()` |
| Lives | `report.lives()` | `report.lives_table()` |

With 10 registers, this program stalls for 13 cycles:

```stet
program = renamer.assemble("set r1, 9\ndiv r2, r1, 2\n" + "add r3, r3, 1\n".repeat(10))
report = renamer.run(program, Config { registers: 10 })
var core = renamer.Core(program, Config { registers: 10 })
core.run(5)
Console.print(report.charges_table())
Console.print(core.holders_table())
Console.print(report.listing_table())
Console.print(report.lives_table())
```

**The charges** say what the core was waiting for. Each stalled cycle goes to the address of the
oldest instruction in the window, finished or not, and the largest sum comes first. Here that's the
division, though it's an addition that has no register.
```text
at  instruction    for a register  for the window
@1  div r2, r1, 2              12               0
@5  add r3, r3, 1               1               0
```

**The holders** say who has the registers, with one holder for each reference: p0's permanent hold,
the names, and then the unretired instructions, by number and address. After cycle 5 no name has p3,
but #2 and #3 still do, and they can't retire before the division.
```text
register     value  count  holders
p0               0      9  permanent, r0, r4, r5, r6, r7
                           #1 @1 displaced
                           #2 @2 first input, displaced
p1               9      2  r1
                           #1 @1 first input
p2        none yet      2  r2
                           #1 @1 result
p3               1      3  #2 @2 result
                           #3 @3 first input, displaced
...
```
A checkpoint's hold reads `r2 in checkpoint`, and an instruction that a walk hasn't reached is
marked `(yet to be undone)`. `holders` returns nothing for a free register, and fails with
`NoSuchRegister` for one that the core lacks. Each call searches the whole window, so use
`held_registers` to look at many.

**The listing** has each instruction that was renamed, and the cycles when it was renamed, finished
and left. #2 and #3 finish early and leave in cycle 15, and #9 isn't renamed until then.
```text
 #   at  as written     as renamed     renamed  finished  left  how
 0   @0  set r1, 9      set p1, 9            1         2     3  retired
 1   @1  div r2, r1, 2  div p2, p1, 2        1        14    15  retired
 2   @2  add r3, r3, 1  add p3, p0, 1        1         2    15  retired
 3   @3  add r3, r3, 1  add p4, p3, 1        1         3    15  retired
...
 9   @9  add r3, r3, 1  add p3, p9, 1       15        16    17  retired
...
```
An eliminated instruction reads `shares p1`. One on a wrong path is `dropped` by a checkpoint or
`undone` by a walk. A row's `as_renamed()` returns that column's text, and its `departure` has the
`cycle` when it left and its `exit`, or is none if it's still in the window.

**The lives** follow each register from a new result taking it until it's freed, with the eliminated
moves that shared it. The stall ends when #3 retires and frees p3, which #9 takes in the same cycle.
```text
register   #  taken by       cycle  value  cycle  highest count  freed by      cycle  shared by
p1         0  set r1, 9          1      9      2              3  still held
p2         1  div r2, r1, 2      1      4     14              2  still held
p3         2  add r3, r3, 1      1      1      2              3  #3 retiring      15
...
p3         9  add r3, r3, 1     15      8     16              3  #10 retiring     18
...
```
Each view of a report with a million events, or of a full core with 65,536 registers and as large a
window, took under a second.

## Reporting on part of a run
`renamer.report_so_far(core)` returns a report of all the cycles that a Core has run, however few.
That's how to get a timeline, a listing or lives for a program that's stepped, refused or endless.

```stet
program = renamer.assemble("loop: add r1, r1, 1\njump loop")
var core = renamer.Core(program, Config { width: 2 })
core.run(4)
report = renamer.report_so_far(core)
Console.print(report.listing_table())
Console.print("r1 is {report.value_of(:r1)}")
```
```text
#  at  as written     as renamed     renamed  finished  left  how
0  @0  add r1, r1, 1  add p1, p0, 1        1         2     3  retired
1  @1  jump @0        jump @0              1         1     3  retired
2  @0  add r1, r1, 1  add p2, p1, 1        2         3     4  retired
3  @1  jump @0        jump @0              2         2     4  retired
4  @0  add r1, r1, 1  add p3, p2, 1        3         4        still in the window
5  @1  jump @0        jump @0              3         3        still in the window
6  @0  add r1, r1, 1  add p4, p3, 1        4   not yet        still in the window
7  @1  jump @0        jump @0              4         4        still in the window

r1 is 2
```
- The totals and the charges are those so far. An instruction counts as thrown away once its branch
  is found wrong.
- Each name has the value that the retired instructions left. `core.value_of` reads the map instead,
  which may be further on, or on a wrong path.
- An instruction is `still in the window` until it leaves, even if a walk is going to undo it. If it
  hasn't finished, it reads `not yet`. `never` is for one that left unfinished.

Only `run` and `report_so_far` make a Report, and its fields can be read but not changed. So it's
always one run of its own program, from cycle 1 and with nothing left out. To look at later cycles
alone, filter its events or its rows.

A Core keeps no events, so each call runs its cycles again on a new one, and leaves yours as it was.
Like `run`, it takes a `max_events`, and fails with `TooLong` if there are more.

## The instructions
The names are r0 to r7. Each holds a signed 64-bit number, and starts at 0. A line may begin with
`label:` and end with `# a comment`. A program ends when it goes past its last instruction.

Only LF or CR LF ends a line. An editor may also show a new line after a lone CR, VT, FF, NEL,
U+2028 or U+2029, so a comment is refused if one of those is followed by more than white space:

```text
line 2: the comment goes on after a carriage return (CR), since only LF or CR LF ends a line
```

| Instruction | Meaning | Cycles to run |
|-|-|-|
| `move r1, r2` | r1 = r2 | eliminated |
| `zero r1`, `set r1, 0`, `xor r1, r2, r2`, `sub r1, r2, r2` | r1 = 0 | eliminated |
| `set r1, 5` | r1 = 5 | 1 |
| `add r1, r2, x`, `sub`, `xor` | r1 = r2 + x, and so on, where x is a name or a number | 1 |
| `mul r1, r2, x` | r1 = r2 × x | 3 |
| `div r1, r2, x`, `rem` | The quotient or the remainder, rounding toward 0 | 12 |
| `beq r1, x, label`, `bne`, `blt`, `bge` | Goes to the label if r1 =, ≠, < or ≥ x | 1 |
| `jump label` | Goes to the label | 0 |

Arithmetic wraps. Dividing by 0 gives -1, with the dividend as its remainder. An address such as
`@4`, which counts instructions from 0 and has no sign, can stand in for a label.

## The core
| Config | Default | Meaning |
|-|-|-|
| `registers` | 32 | Hidden registers, including p0 |
| `checkpoints` | 4 | Copies of the map that branches can hold at once |
| `window` | 32 | Instructions that can be renamed and not yet retired |
| `width` | 4 | Instructions renamed, retired or undone in a cycle |
| `eliminates` | true | If false, moves and zeroing take a register and a cycle |

Each cycle retires finished instructions in order, finishes those that are due, and renames more.
There are always enough execution units. A backward branch is guessed to be taken, and a forward one
not. A checkpoint restores the map in one cycle, while a walk undoes `width` instructions a cycle.

A register's count is the number of places that refer to it: the map, each checkpoint, and each
unretired instruction's inputs, result and displaced register. An eliminated instruction reads
nothing, so it has no inputs. p0 has one more, so it's never free.

## Ranges, and asking for no limit
| Setting or limit | Range | To check a number | For no limit |
|-|-|-|-|
| `registers` | 3 to 65,536 | `renamer.RegisterCount.of(n)` | Not possible |
| `width` | 1 to 64 | `renamer.Width.of(n)` | Not possible |
| `window` | 1 to 2^56 | `renamer.WindowSize.of(n)` | `Size.largest()` |
| `checkpoints` | 0 to 2^56 | `Size.of(n)` | `Size.largest()` |
| `max_events`, of `run` and `report_so_far` | 0 to 2^56 | `Size.of(n)` | `Size.largest()` |
| `cycles`, of a Core's `run` | 0 to 2^56 | `Size.of(n)` | `Size.largest()` |

**For no limit, write `Size.largest()`,** which is 2^56, and more than a run could reach.
`Int.max_value()` and -1 are out of range.

**A number that's out of range panics,** which stops your program with words such as "not a valid
Size", and `catch` doesn't handle that. If it's a literal, your program doesn't compile. So check a
number that was typed in or worked out. Each `of` returns the number, or none if it's out of range:

```stet
window = renamer.WindowSize.of(typed) else {
  Console.print("The window can't be {typed}")
  return
}

config = Config { window, checkpoints: Size.largest() }
report = renamer.run(program, config, max_events: Size.largest())
var core = renamer.Core(program, config)
core.run(Size.largest())
```
Keep a limit for a program that may never end. Without one, a Core's `run` would never return, and
`renamer.run` would fill the memory with events.

## Choosing a size
A core can have as few as 3 registers, counting p0. It's the same machine, with all eight names,
but below 10 registers it can't run every program.

**Count the names that the program writes, and add 2.** That many registers are always enough: p0,
one for each of those names, and one for the next result. So 10 are enough for any program. This
one writes two names, and on 4 registers it stalls for 16 of its 19 cycles:

```text
set r1, 9
div r1, r1, 2
add r2, r2, 1
add r2, r2, 1
add r2, r2, 1
```

Fewer may do. To find the least, follow the program one instruction at a time. Just before each new
result, count the different registers other than p0 that the names hold, and add 2. The program
fits if the core has the largest of those numbers.
- A name keeps its register until it's overwritten, even if nothing reads it again. That includes
  the name being written, so `add r1, r1, 1` needs a free register while r1 still has its own.
- Names that share a register after a move count once, and a zeroed name is back on p0. So `zero` a
  name that you've finished with to make room. Equal values that were computed apart count apart.
- If `eliminates` is false, moves and zeroing are new results too, and make no room.
- Only the path that the program really takes counts, since a wrong path just stalls until its
  branch runs. `window`, `width` and `checkpoints` make no difference to what fits.

A program that doesn't fit is refused when it gets to the result that has no register, once all
before it have retired. `run`, and a Core's `step` and `run`, then fail with `TooFewRegisters`, which
has the core's `registers`, the `address` and `instruction`, and a size that's `enough`. For
`set r1, 1`, `set r2, 2` and `add r3, r1, r2`, which fit in 4, it reads:

```text
3 registers are too few: `add r3, r1, r2` at @2 needs one for its result, but p0 and the names hold them all. Ask for more: 5 are enough for this program
```
`run` returns no report then. A Core stays as its last cycle left it, so `holders_table()` shows who
has the registers, and `renamer.report_so_far(core)` how it got there. It isn't done, and refuses
each further cycle in the same way.

## What's proved
These hold for the map, the window and the counts (renaming.stet and pool.stet), after any sequence
of renaming, retiring and recovering:
- Every hidden register's count is exact. A register is free just when its count is 0, and is never
  on the free list twice.
- A new result never gets a register that a name, an unretired instruction or a checkpoint needs.
- A copy shares its source's register, and writing one name leaves every other name's register alone.
- A checkpoint brings back the map as it was at its branch, and each step of a walk brings back the
  map as it was before that instruction.
- A branch that asks for a checkpoint gets one if any is left, and no more are in use than were given.
- A new result that asks for a register gets one if any is free. With the window empty, none is free
  only if p0 and the names hold them all, which can't happen with 10 registers or more.

That the core asks for a checkpoint or a register whenever it should is only tested.

These hold for the whole core (pipeline.stet), with any program and any Config:
- What has retired is what the program would have done one instruction at a time, as meaning.stet
  defines that. A report from `run`, or a `Core` that's done, has the right value for each name, and
  `stats.retired` is the number of instructions that the program ran.
- In any report, even of part of a run, each name has the value that the program's first
  `stats.retired` instructions leave in it, and the listing has as many rows as `stats.renamed`.
- Unless `eliminates` is false, a move or a zeroing needs only a place in the window once its turn
  comes, though a stall ahead of it still holds it up. It shares its source's register, or p0, and
  is finished as soon as it's renamed.
- Overwriting one name never changes another's value, even if they shared a register.
- A register keeps its value for as long as a name, an unretired instruction or a checkpoint needs
  it, and no instruction reads a register before its value is there.
- After a wrong branch, renaming goes on from the very map that the branch was renamed with, whether
  a checkpoint or a walk brought it back.
- Every stall ends. Given `window` + 15 cycles or more, `Core.run` always retires an instruction,
  leaves the core done or refuses the program. No cycle runs forever.
- `step` refuses a program just when the core can't go on: the window is empty, p0 and the names
  hold every register, and the next instruction needs one. The refusal names that instruction, and
  changes nothing. `Core.run` refuses only in that state too.
- A program always fits if the core has 2 more registers than the names that it writes, so any
  program fits in 10. A refusal's `enough` is that count of names plus 2.
- A register's holders are exactly what refers to it, each in its right role, and as many as its
  count. `holders` refuses just the registers that the core lacks. `held_registers` lists each
  register that isn't free once, with its value and count.
- A core's charges and a report's add up to the two stall totals. The largest sum comes first, and
  ties go to the lower address.
- `assemble`, `run`, making a `Core`, and its `step`, `run`, `value_of`, `holders`, `held_registers`
  and `charges` never panic, unless the memory runs out or a count outgrows its type, which would
  take decades of running. But giving a setting or a limit that's out of range does panic.

The six operations and the four comparisons are proved to give the answers that are described above.

## What's only tested
The proofs don't cover:
- The events and the totals, other than `stats.retired`.
- The timing, other than the limit on a stall: latencies, width, guesses and how long recovery takes.
- That the core stalls only when it has to, and that `step` runs just one cycle.
- When a branch takes a checkpoint, uses it and gives it up.
- The order in which free registers are handed out.
- The order of holders and of held registers, and which address a stall is charged to.
- What the listing's rows say, and the lives, which are worked out from the events.
- That `report_so_far` has just the cycles that its Core has run, and that neither it nor a report's
  views panic.
- The rule for the least size that a program fits in.

For those, thousands of random programs are compared, cycle by cycle, with a plain model that never
reuses a register. That compares every total and every field of every event, apart from the order
of registers that one action frees together, and all four views. Each retired value is also compared
with an interpreter that has no renaming. Those runs also test that a register's lives never
overlap, that the open lives, the free registers and p0 are all the registers after every event, and
that the listing has a row for each instruction renamed. Another 3,000 run the same way on cores of
3 to 9 registers, which have to refuse just those that need more by the rule for the least size. And
500 more are stopped at each of their first 20 cycles, even in a walk, and shown in every table.

What the assembler makes of a text, the timeline, the summary, the views' tables and their speed,
a refusal's words, the ranges, when a report is refused for `max_events`, that a Report can't be
made by hand, and a long run's memory have tests of their own.
