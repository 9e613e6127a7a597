fn write(name: Name, placement: Placement) -> Request {
  Request { effect: :write(name, placement) }
}

// Renames an instruction and retires it at once.
fn Renamer.complete(edit self, request: Request) {
  expect @rename(request) is not none
  @retire()
}

test "a copy shares a register until one of its names is overwritten" {
  var renamer = Renamer(10, 2)
  renamer.complete(write(:r1, :fresh))
  renamer.complete(write(:r2, :shared_with(:r1)))
  expect renamer.map == [0, 1, 1, 0, 0, 0, 0, 0] and renamer.pool.counts[1] == 2

  renamer.complete(write(:r1, :fresh))
  expect renamer.map == [0, 2, 1, 0, 0, 0, 0, 0] and renamer.pool.counts[1] == 1

  renamer.complete(write(:r2, :zero))
  expect renamer.map == [0, 2, 0, 0, 0, 0, 0, 0] and renamer.pool.free.last() == 1
}

test "copying a name to itself changes nothing" {
  var renamer = Renamer(10, 2)
  renamer.complete(write(:r1, :fresh))
  before = renamer
  renamer.complete(write(:r1, :shared_with(:r1)))
  expect renamer.map == before.map and renamer.pool == before.pool and renamer.window.is_empty()
}

test "an instruction reads the register that its own result displaces" {
  var renamer = Renamer(10, 2)
  renamer.complete(write(:r1, :fresh))
  expect renamer.rename(Request { effect: :write(:r1, :fresh), left: :r1, right: :r1 })
    == Entry { left: 1, right: 1, history: :remap(Remap { name: :r1, from: 1, to: 2 }) }

  expect renamer.pool.counts[1] == 3
}

test "with no register free, a result has to wait but a copy or a zeroing doesn't" {
  var renamer = Renamer(10, 2)
  for _ in 0..9 { expect renamer.rename(write(:r1, :fresh)) is not none }
  before = renamer
  expect renamer.rename(write(:r2, :fresh)) is none
  expect renamer.map == before.map
    and renamer.pool == before.pool
    and renamer.window == before.window
  expect renamer.rename(write(:r2, each(:shared_with(:r1), :zero))) is not none
}

const branch = Request { effect: :branch, left: :r0 }

test "a branch gets a checkpoint only while one is available" {
  var renamer = Renamer(10, 1)
  expect renamer.rename(branch)?.history is some(:checkpoint(_))
  expect renamer.rename(branch)?.history is some(:nothing)
  expect not renamer.restore(1)
  renamer.confirm(0)
  expect renamer.rename(branch)?.history is some(:checkpoint(_))
}

test "a checkpoint and a backward walk bring back the same map and counts" {
  var saving = Renamer(10, 2), walking = Renamer(10, 0)
  saving.complete(write(:r1, :fresh))
  walking.complete(write(:r1, :fresh))
  wrong_path = [write(:r2, :shared_with(:r1)), write(:r1, :fresh), branch, write(:r2, :zero)]
  expect saving.rename(branch) is not none and walking.rename(branch) is not none
  for request in wrong_path {
    expect saving.rename(request) is not none and walking.rename(request) is not none
  }

  expect saving.restore(0)
  for _ in wrong_path { walking.undo() }
  expect saving.map == [0, 1, 0, 0, 0, 0, 0, 0] and saving.checkpoints_in_use == 0
  expect walking.map == saving.map and walking.pool.counts == saving.pool.counts
}

// Lists every reference, by looking in each place that can hold one.
fn Renamer.all_references(self) -> List<Hidden> {
  var found: List<Hidden> = [zero_register]
  found.extend(@map)
  for entry in @window {
    if entry.left is some(register) { found.push(register) }
    if entry.right is some(register) { found.push(register) }
    if entry.history is :remap(remap) { found.extend([remap.from, remap.to]) }
    if entry.history is :checkpoint(saved) { found.extend(saved) }
  }

  found
}

fn Renamer.expect_exact_counts(self) {
  references = @all_references()
  for register, count in @pool.counts {
    expect count == references.count(other => other == register)
    expect @pool.free.count(other => other == register) == Int(count == 0)
  }
}

type Step = rename(Request) | branch | retire | confirm(u8) | restore(u8) | undo

test "counts stay exact, and recovery brings back the map, in any order" (steps: List<Step>) {
  var renamer = Renamer(each(3, 10), 2)

  // This has the map as it was just before each instruction in the window.
  var maps = List<RegisterMap>()
  for step in steps {
    size = renamer.window.size
    match step {
      :rename(request) => rename_and_check(edit renamer, edit maps, request)
      :branch => rename_and_check(edit renamer, edit maps, branch)
      _ if size == 0 => {}
      :retire => {
        renamer.retire()
        _ = maps.remove(0)
      }
      :confirm(pick) => renamer.confirm(Int(pick) % size)
      :restore(pick) => if renamer.restore(Int(pick) % size) {
        maps.truncate(Int(pick) % size + 1)
        expect maps.last() == renamer.map
      }
      :undo => {
        renamer.undo()
        expect maps.pop() == renamer.map
      }
    }

    expect renamer.window.size == maps.size
    expect renamer.checkpoints_in_use
      == renamer.window.count(entry => entry.history is :checkpoint(_))
    expect renamer.checkpoints_in_use <= 2
    renamer.expect_exact_counts()
  }
}

fn rename_and_check(edit renamer: Renamer, edit maps: List<RegisterMap>, request: Request) {
  before = renamer
  entry = renamer.rename(request) else return
  maps.push(before.map)
  if request.effect is :write(_, :fresh) {
    expect entry.history is :remap(remap) and not before.all_references().has(remap.to)
  }
}
