import codec
import detours { Limits }
import sha256
import system { FakeEnv, FakeLog, FakeStdout }
import ../helpers { added, grown, grown_under, in_full }
import ../model

fn run(take arguments: List<Text>) -> (u8, Text) {
  var stdout = FakeStdout.new()
  code = with Console = edit stdout, Log = FakeLog.new(), Env = FakeEnv { arguments } { main() }
  (code, stdout.out.utf8_lossy())
}

test "the demo prints placements, and a walkthrough that ends in the crypt" {
  (code, output) = run(["2"])
  expect code == 0
    and output.starts_with("Placements\n")
    and output.contains("Crypt.\n\nBacktracking")
}

test "a seed that isn't a number is refused" { expect run(["two"]) == (2, "") }

test "the manor nearly always has room for all six additions" {
  var full = 0
  for seed in 0..100 { full += Int(grown(manor(), seed).additions.size == 6) }
  expect full >= 90
}

test "nobody reaches the crypt without the key of every gate and nested key" {
  progression = grown(manor(), each(0..400))
  for addition in progression.additions {
    if addition.motif is :gate | :nested_key {
      expect addition.key is some(key) and not model.can_skip(progression.level, key)
    }
  }
}

// With these seeds, an addition is proposed that blocks a door until a later coin frees it.
test "no door is blocked, whichever addition growth stops at" {
  level = grown(manor(), each(80, 290), Options { additions: each(1..=6) }).level
  expect model.usable_doors(level).size == level.doors.size
}

test "the walkthrough may spend a locked shortcut's coin elsewhere, and never go through it" {
  seed = each(27, 337, 362, 453)
  stages = List.filled_by(6, count => grown(manor(), seed, Options { additions: count + 1 }))
  expect stages.any(progression => {
    progression.additions.last() is some(addition)
      and addition.motif == :locked_shortcut
      and addition.key is some(key)
      and progression.walkthrough.moves.any(move => move is :spend(_, spent) and spent == key)
      and progression.walkthrough.moves.all(move => move.door_walked() != addition.doors[0])
  })
}

test "nobody reaches the crypt without going through a door of every gate and nested key" {
  progression = grown(manor(), each(0..1000))
  for addition in progression.additions {
    if addition.motif is :gate | :nested_key {
      expect not model.can_avoid(progression.level, addition.doors.map(id => Int(id)))
    }
  }
}

test "an addition stays if a gate's door could be avoided without it" {
  progression = grown(manor(), 52)
  expect added(progression)[4] == "nested key: the lantern in Cellar opens Stables - Porch"

  _ = detours.take_out(progression, 4) catch e {
    expect "{e}" == "without that addition, a player could avoid Porch - Hall"
    return
  }

  panic("it was taken out")
}

// A game may store just a seed.
test "the manor's seeds keep their levels, walkthroughs and withdrawals" {
  set_time_limit(120s)

  var record = ""
  for seed in 0..1000 { record.add(in_full(grown(manor(), seed))) }
  expect codec.hex(sha256.sha256(record))
    == "d8b2e206ad7e20814a77cb53356a5522e2c308da801384b37e26c6edf1c2acac"
}

test "the manor's seeds give these many additions, withdrawals and removals" {
  set_time_limit(120s)

  results = List.filled_by(1000, seed => grown(manor(), seed))
  expect results.sum(result => result.additions.size) == 5924
  expect results.count(result => result.additions.size == 6) == 928

  reasons = results.flat_map(result => result.withdrawals.map(it => copy it.reason))
  expect reasons.count(reason => reason is :doors_can_be_avoided(_)) == 189
  expect reasons.count(reason => reason == :adds_nothing) == 18_767
  expect reasons.count(reason => reason == :no_detour) == 27_995

  var removals = 0
  for result in results {
    for position in 0..result.additions.size {
      _ = detours.take_out(result, position) catch :breaks_rule(_, _) { continue }
      removals += 1
    }
  }

  expect removals == 4211
}

// Returns the additions, the backtracking and the withdrawals of 100 seeds, each added up.
fn totals_under(limits: Limits) -> (Int, Int, Int) {
  results = List.filled_by(100, seed => grown_under(manor(), seed, limits))
  (
    results.sum(result => result.additions.size),
    results.sum(result => result.walkthrough.backtracking),
    results.sum(result => result.withdrawals.size),
  )
}

test "the manor's seeds keep their totals under each sort of limit" {
  expect totals_under(Limits { order: ["crowbar", "brass key"] }) == (591, 666, 8150)
  expect totals_under(Limits { max_backtracking: 4 }) == (593, 379, 12_433)
  expect totals_under(Limits { default_max_keys_in: 1 }) == (597, 760, 7577)
}

test "a second growth keeps the first one's gate key needed" {
  first = grown(manor(), 47, Options { additions: 3 })
  expect added(first).last() == "gate: the coin in Attic opens Chapel - Crypt"

  second = grown(first.level, 47, Options { additions: 3 })
  expect added(second) == [
    "locked shortcut: the crowbar in Tower opens Tower - Ballroom",
    "gate: the coin in Kitchen opens Hall - Gallery",
    "locked shortcut: the brass key in Ballroom opens Study - Tower",
  ]

  expect first.additions[2].key is some(key) and not model.can_skip(second.level, key)
}

fn manor_limits() -> Limits {
  map = manor()
  var limits = Limits {
    default_lock_kinds: ["brass key", "crowbar", "coin"],
    default_one_way: :not_at_all,
    default_max_keys_in: 1,
    order: ["crowbar", "brass key"],
  }

  for (one, other) in [
    ("Porch", "Hall"),
    ("Garden", "Orchard"),
    ("Orchard", "Stables"),
    ("Stables", "Porch"),
  ] {
    limits.lock_kinds[map.doors_between(one, other)[0]] = []
  }

  for (one, other) in [("Pantry", "Cellar"), ("Chapel", "Crypt"), ("Tower", "Attic")] {
    limits.lock_kinds[map.doors_between(one, other)[0]] = map.kinds.map(kind => kind.name)
  }

  limits.one_way[map.doors_between("Tower", "Ballroom")[0]] = :entered_from("Tower")
  for place in ["Porch", "Hall"] { limits.max_keys_in[place] = 0 }
  limits.key_places["crowbar"] = ["Stables", "Greenhouse", "Cellar"]
  limits.max_keys_of["coin"] = 2
  limits
}

test "the manor keeps tight limits, and still has room for three additions or more" {
  set_time_limit(120s)

  limits = manor_limits()
  var roomy = 0
  for seed in 0..400 {
    progression = grown(manor(), seed, Options { additions: 4, limits })
    expect model.keeps_placement(progression.level, manor(), limits)
    expect model.moves_to_break(progression.level, limits.order) is none
    roomy += Int(progression.additions.size >= 3)
  }

  expect roomy >= 320
}

test "a door that's one-way and locked only loses the change that's taken out" {
  progression = grown(manor(), 355, Options { additions: 3 })
  expect added(progression) == [
    "gate: the crowbar in Garden opens Hall - Gallery",
    "one way loop: Kitchen -> Garden",
    "nested key: the brass key in Cellar opens Kitchen -> Garden, Garden - Orchard",
  ]

  kitchen = manor().doors_between("Kitchen", "Garden")[0]
  orchard = manor().doors_between("Garden", "Orchard")[0]

  two_way = detours.take_out(progression, 1)
  expect two_way.level.door_name(kitchen) == "Kitchen - Garden"
  expect two_way.level.doors[kitchen].lock is some(kind) and manor().kinds[kind].name == "brass key"
  expect two_way.walkthrough.backtracking == 4 and two_way.situation_count == 33

  unlocked = detours.take_out(progression, 2)
  expect unlocked.level.doors[kitchen].lock is none and unlocked.level.doors[orchard].lock is none
  expect unlocked.level.door_name(kitchen) == "Kitchen -> Garden" and unlocked.situation_count == 26
}

test "taking out the last addition gives what the seed does with one fewer" {
  set_time_limit(120s)

  for seed in 0..200 {
    var left = grown(manor(), seed)
    while not left.additions.is_empty() {
      left = detours.take_out(left, left.additions.size - 1)
      fewer = grown(manor(), seed, Options { additions: left.additions.size })
      expect left.level == fewer.level and left.additions == fewer.additions
      expect left.walkthrough == fewer.walkthrough and left.situation_count == fewer.situation_count
    }

    expect left.level == manor()
  }
}
