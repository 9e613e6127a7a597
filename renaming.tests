fn write(name: Name, placement: Placement) -> Request {
  Request { effect: :write(name, placement) }
}

// Renames an instruction and retires it at once.
fn Renamer.complete(edit self, request: Request) {
  expect @rename(request) is not none
  @retire()
}

test "a copy shares a register until one of its names is overwritten" {
  var renamer = Renamer(10)
  renamer.complete(write(:r1, :fresh))
  renamer.complete(write(:r2, :shared_with(:r1)))
  expect renamer.map == [0, 1, 1, 0, 0, 0, 0, 0] and renamer.pool.counts[1] == 2

  renamer.complete(write(:r1, :fresh))
  expect renamer.map == [0, 2, 1, 0, 0, 0, 0, 0] and renamer.pool.counts[1] == 1

  renamer.complete(write(:r2, :zero))
  expect renamer.map == [0, 2, 0, 0, 0, 0, 0, 0] and renamer.pool.free.last() == 1
}

test "copying a name to itself changes nothing" {
  var renamer = Renamer(10)
  renamer.complete(write(:r1, :fresh))
  before = renamer
  renamer.complete(write(:r1, :shared_with(:r1)))
  expect renamer == before
}

test "an instruction reads the register that its own result displaces" {
  var renamer = Renamer(10)
  renamer.complete(write(:r1, :fresh))
  expect renamer.rename(Request { effect: :write(:r1, :fresh), left: :r1, right: :r1 })
    == Entry { left: 1, right: 1, remap: Remap { name: :r1, from: 1, to: 2 } }

  expect renamer.pool.counts[1] == 3
}

test "with no register free, a result has to wait but a copy or a zeroing doesn't" {
  var renamer = Renamer(10)
  for _ in 0..9 { expect renamer.rename(write(:r1, :fresh)) is not none }
  before = renamer
  expect renamer.rename(write(:r2, :fresh)) is none and renamer == before
  expect renamer.rename(write(:r2, each(:shared_with(:r1), :zero))) is not none
}

// Lists every reference, by looking in each place that can hold one.
fn Renamer.all_references(self) -> List<Hidden> {
  var found: List<Hidden> = [zero_register]
  found.extend(@map)
  for entry in @window {
    if entry.left is some(register) { found.push(register) }
    if entry.right is some(register) { found.push(register) }
    if entry.remap is some(remap) { found.extend([remap.from, remap.to]) }
  }

  found
}

fn Renamer.expect_exact_counts(self) {
  references = @all_references()
  for register, count in @pool.counts {
    expect count == references.count(other => other == register)
    expect @pool.free.count(other => other == register) == Int(count == 0)
  }
}

type Step = rename(Request) | retire

test "counts stay exact, and a fresh register is one that nothing refers to" (steps: List<Step>) {
  var renamer = Renamer(10)
  for step in steps {
    match step {
      :rename(request) => {
        references = renamer.all_references()
        entry = renamer.rename(request) else continue
        if request.effect is :write(_, :fresh) {
          expect entry.remap is some(remap) and not references.has(remap.to)
        }
      }
      :retire => if not renamer.window.is_empty() { renamer.retire() }
    }

    renamer.expect_exact_counts()
  }
}
