// The programs that several files of tests run. A semicolon separates lines.

pub const copy_then_add = "set r1, 7; move r2, r1; add r1, r1, 1"

pub const sum_of_two = "set r1, 1; set r2, 2; add r3, r1, r2"

pub const endless = "loop: add r1, r1, 1; jump loop"

pub const wrong_branch = "set r1, 7; move r2, r1; mul r1, r1, 6; bne r1, 0, end;"
  + "zero r2; add r3, r1, 1; end: move r4, r2"

pub const slow_division = "set r1, 9; div r2, r1, 2;" + "add r3, r3, 1;".repeat(10)

pub const euclid = "set r1, 1071; set r2, 462; loop: rem r3, r1, r2; move r1, r2; move r2, r3;"
  + "add r4, r4, 1; mul r5, r3, r3; add r6, r6, r5; bne r2, 0, loop"

pub const collatz = "set r7, 30; next: move r1, r7; zero r6; step: beq r1, 1, done; add r6, r6, 1;"
  + "rem r2, r1, 2; move r3, r1; beq r2, 0, even; mul r4, r3, 3; add r1, r4, 1; jump step;"
  + "even: div r1, r3, 2; jump step; done: add r0, r0, r6; sub r7, r7, 1; bne r7, 0, next"
