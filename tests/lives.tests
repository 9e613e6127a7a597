import renamer { Computed, Config, Freed, Life }
import ./helpers { report_of }
import ./programs { collatz, copy_then_add, euclid, slow_division, wrong_branch }

test "a life has its value, the moves that shared it and its highest count" {
  expect report_of(copy_then_add, Config { registers: 12 }).lives() == [
    Life {
      register: 1,
      taken_by: 0,
      address: 0,
      taken_at: 1,
      computed: Computed { value: 7, cycle: 2 },
      shared_by: [1],
      highest_count: 5,
    },
    Life {
      register: 2,
      taken_by: 2,
      address: 2,
      taken_at: 1,
      computed: Computed { value: 8, cycle: 3 },
      highest_count: 2,
    },
  ]
}

test "a move that isn't eliminated begins a life, and shares none" {
  lives = report_of(copy_then_add, Config { registers: 12, eliminates: false }).lives()
  expect lives.size == 3 and lives.all(life => life.shared_by.is_empty())
  expect lives[0].highest_count == 4
  expect lives[0].freed == Freed { cycle: 4, id: 2, cause: :retirement }
}

test "the table shows a life that a restore ended before it had a value" {
  expect report_of(wrong_branch, Config { width: 2, checkpoints: 1 }).lives_table() == """
    register  #  taken by       cycle  value  cycle  highest count  freed by      cycle  shared by
    p1        0  set r1, 7          1      7      2              6  still held           #1 #7
    p2        2  mul r1, r1, 6      2     42      5              5  still held
    p3        5  add r3, r1, 1      3   none                     2  #3's restore      6

    """
}

test "a walk ends a life by undoing the instruction that began it" {
  report = report_of(wrong_branch, Config { width: 2, checkpoints: 0 })
  lives = report.lives()
  expect lives[2].register == 3 and lives[2].freed == Freed { cycle: 6, id: 5, cause: :undo }
  expect lives[0].highest_count == 5 and lives[0].freed is none
  expect report.lives_table().contains("undoing #5      6\n")
}

test "a register can end one life and begin the next in one cycle" {
  report = report_of(slow_division, Config { registers: 10 })
  lives = report.lives()
  expect lives.size == 12
  expect lives
      .filter(life => life.register == 3)
      .map(life => (life.taken_by, life.taken_at, life.freed))
    == [
      (2, 1, Freed { cycle: 15, id: 3, cause: :retirement }),
      (9, 15, Freed { cycle: 18, id: 10, cause: :retirement }),
    ]

  expect report.lives_table().contains("#10 retiring     18\n")
}

test "a wrong path computes values and shares registers too" {
  lives = report_of(euclid, Config { registers: 12, checkpoints: 2 }).lives()
  expect lives.size == 16

  [only] = lives.filter(life => life.register == 3) else panic("p3 has one life")
  expect only.shared_by == [4, 10] and only.highest_count == 14
  expect only.freed == Freed { cycle: 39, id: 17, cause: :retirement }

  expect lives[14..].all(life => life.freed == Freed { cycle: 39, id: 22, cause: :restore })
  expect lives[14].register == 5 and lives[14].computed is none and lives[14].shared_by == [25]
  expect lives[15].register == 6 and lives[15].computed == Computed { value: 4, cycle: 32 }
}

test "each new result of a long run has a life" {
  expect report_of(collatz, Config { registers: 12 }).lives().size == 2627
}

test "p0 has no life, whatever shares it" {
  report = report_of(each("", "zero r1; move r2, r1"))
  expect report.lives().is_empty() and report.lives_table().lines().size == 1
}

test "a name that's copied to itself shares its own register" {
  report = report_of("set r1, 7; move r1, r1; add r1, r1, 1", Config { registers: 3 })
  expect report.stats.cycles == 4 and report.value_of(:r1) == 8
  expect report.stats.register_stalls == 0 and report.stats.window_stalls == 0

  life = report.lives()[0]
  expect life.register == 1 and life.shared_by == [1] and life.highest_count == 5
  expect life.freed == Freed { cycle: 4, id: 2, cause: :retirement }
}
