import random
import ./chokepoints { Gate }
import ./helpers { added, grown, route }
import ./levels { KeyKind }
import ./limits { Limits }
import ./model
import ./motifs { Proposal }
import ./reasons { Reason }
import ./removals { take_out }
import ./samples { brass, coin, drawn_limits, iron, maze, sketch, strewn, tangle, toll_road }

// Judges a result by the model, and not by the package's own search.
fn expect_sound(given: Level, result: Progression, options: Options) {
  level = result.level
  expect model.stranded(level).is_empty()
  expect model.replay(level, result.walkthrough.moves)?.place == level.goal
  expect result.additions.size <= options.additions
  expect result.additions.all(addition => options.motifs.has(addition.motif))

  futures = model.futures(level, model.start(level))
  expect futures.size == result.situation_count and futures.size <= options.budget
  for before, _ in model.futures(given, model.start(given)) {
    expect futures.any((player, _) => player.place == before.place)
  }

  expect model.usable_doors(level) == model.usable_doors(given)
  for key in 0..given.keys.size {
    expect model.can_skip(given, key) or not model.can_skip(level, key)
  }

  for addition in result.additions {
    if addition.motif is :gate | :nested_key {
      expect addition.key is some(key) and not model.can_skip(level, key)
      expect not model.can_avoid(level, addition.doors.map(id => Int(id)))
    }
  }

  limits = options.limits
  expect model.keeps_placement(level, given, limits)
  expect model.moves_to_break(level, limits.order) is none
  visits = result.walkthrough.route
  if limits.max_backtracking is some(most) { expect visits.size - Set.of(visits).size <= most }

  expect_only_listed_changes(given, result)
}

fn expect_only_listed_changes(given: Level, result: Progression) {
  level = result.level
  expect level.places == given.places and level.kinds == given.kinds
  expect level.start == given.start and level.goal == given.goal

  var doors = copy given.doors, keys = copy given.keys
  for addition in result.additions {
    if addition.motif == :one_way_loop {
      expect addition.key is none and addition.doors.size == 1
      edit door = doors[addition.doors[0]]
      expect not door.is_one_way
      if level.doors[addition.doors[0]].from != door.from { swap(edit door.from, edit door.to) }
      door.is_one_way = true
      continue
    }

    expect addition.key == keys.size and not addition.doors.is_empty()
    key = level.keys[keys.size]
    keys.push(key)
    for id in addition.doors {
      expect doors[id].lock is none
      doors[id].lock = key.kind
    }
  }

  expect level.doors == doors and level.keys == keys
}

test "mazes grow into levels that never strand a player" {
  var additions = 0
  for seed in 0..40 {
    var rng = random.new(seed)
    level = maze(4, 3, seed % 5, edit rng)
    result = grow(level, edit rng, Options {})
    expect_sound(level, result, Options {})
    additions += result.additions.size
  }

  expect additions >= 40 * 4
}

test "any level that can be verified can be grown, with the locks and keys that it has" {
  for seed in 0..500 {
    level = strewn(seed)
    options = Options { additions: 3, tries: 5 }
    if model.stranded(level).is_empty() {
      expect_sound(level, grown(level, seed, options), options)
    } else {
      expect grown(level, seed, options) fails :strands(_)
    }
  }
}

test "tangles grow into levels that keep every promise" {
  options = Options { additions: 4, tries: 5 }
  for seed in 0..300 {
    level = tangle(seed)
    if model.stranded(level).is_empty() {
      expect_sound(level, grown(level, seed, options), options)
    }
  }
}

test "added coins don't undo the puzzles of a level that has coins of its own" {
  options = Options { additions: 3, tries: 5 }
  var additions = 0
  for seed in 0..1000 {
    level = toll_road(seed)
    if not model.stranded(level).is_empty() { continue }

    result = grown(level, seed, options)
    expect_sound(level, result, options)
    additions += result.additions.size
  }

  expect additions >= 500
}

// Returns how many additions were made.
fn check_under_drawn_limits(level: Level, seed: Int) -> Size {
  if not model.stranded(level).is_empty() { return 0 }

  var rng = random.stream(seed, 1)
  limits = drawn_limits(level, edit rng)
  options = Options { additions: 4, tries: 5, limits }
  result = grown(level, seed, options) catch LimitError(e) {
    match e {
      :breaks_order(moves) => expect model.moves_to_break(level, limits.order) == moves.size
      :backtracks_too_much(amount) => {
        expect model.moves_to_break(level, limits.order) is none
        expect amount == checks.verify(level).walkthrough.backtracking
        expect limits.max_backtracking is some(most) and amount > most
      }
      else => panic("the limits fit the level")
    }

    return 0
  }

  expect_sound(level, result, options)

  fewer = grown(level, seed, Options { ..options, additions: 2 })
  expect fewer.additions == result.additions.first_items(2)
  expect fewer.level.keys == result.level.keys.first_items(fewer.level.keys.size)
  result.additions.size
}

test "under any limits, a level keeps them and every other promise" {
  var additions = 0
  for seed in 0..600 { additions += check_under_drawn_limits(tangle(seed), seed) }
  expect additions >= 600
}

test "a tangle, a strewn level and a maze keep their limits" (seed: Int) {
  var rng = random.new(seed)
  for level in [tangle(seed), strewn(seed), maze(3, 3, rng.below(5), edit rng)] {
    _ = check_under_drawn_limits(level, seed)
  }
}

test "an addition that's over the budget is withdrawn" {
  level = sketch("S-a S-b a-G")
  result = grown(level, 1, Options { budget: 4 })
  expect result.level == level and result.additions.is_empty()
  expect result.withdrawals.any(it => it.reason == :unverified(:over_budget(4)))
  expect grown(level, 1, Options { budget: 3 }) fails :over_budget(3)
}

test "growth stays within any budget" (seed: Int, spare: u8) {
  var rng = random.new(seed)
  level = maze(3, 3, 2, edit rng)
  options = Options { budget: 9 + Int(spare), tries: 5 }
  expect_sound(level, grow(level, edit rng, options), options)
}

test "an addition that could strand a player is withdrawn" {
  // A player could drop from S without a key that's placed there, or in b.
  level = sketch("S-b S>a a-G", [brass])
  results = List.filled_by(20, seed => grown(level, seed))
  expect results.all(result => model.stranded(result.level).is_empty())
  expect results.any(result => result.withdrawals.any(it => it.reason is :unverified(:strands(_))))
}

test "a kept kind is used once, and a spent kind as often as needed" {
  corridor = "S-a a-b b-c c-d d-G"
  expect grown(sketch(corridor, [brass]), 1).additions.size == 1
  expect grown(sketch(corridor, [coin]), 1).additions.size >= 3
  expect grown(sketch(corridor, []), 1).additions.is_empty()
}

test "options that allow nothing leave the level as it was" {
  level = sketch("S-a S-b a-G")
  options = each(Options { additions: 0 }, Options { motifs: [] }, Options { tries: 0 })
  expect grown(level, 1, options).level == level
}

test "each motif is tried as often as asked, in each of two rounds" {
  // A second coin would always make the gate's own coin optional.
  tries = each(1, 4)
  result = grown(sketch("S-G S-a coin@S", [coin]), 1, Options { motifs: [:gate], tries })
  expect result.withdrawals.map(it => it.motif) == List.filled(2 * tries, Motif.gate)
}

test "the same random numbers give the same level, and others give other levels" {
  var rng = random.new(1)
  level = maze(4, 4, 3, edit rng)
  expect grown(level, 7) == grown(level, 7)
  expect grown(level, 7).level != grown(level, 8).level
}

test "a nested key has to be fetched before the key that it guards" (seed: Int) {
  level = sketch("S-G:brass S-a a-b S-c brass@b")
  result = grown(level, seed, Options { additions: 1, motifs: [:nested_key] })
  expect result.additions.size == 1
  expect model.futures(result.level, model.start(result.level))
    .all((player, _) => { player.collected.has(1) or not player.collected.has(0) })
}

test "there's nothing to nest until the level has a key" {
  expect grown(sketch("S-a S-b a-G"), 1, Options { motifs: [:nested_key] }).additions.is_empty()
}

test "a locked shortcut is reached the long way, and then opened from its far side" (seed: Int) {
  // The brass key is next door, on a ring of five places.
  level = sketch("S-a S-b b-c c-d d-a S-G:brass brass@a")
  result = grown(level, seed, Options { additions: 1, motifs: [:locked_shortcut] })
  expect result.additions.map(addition => addition.doors) == [[0]]
  expect route(result) == "S, b, c, d, a, S, G"
}

test "a map without loops has no shortcuts" {
  level = sketch("S-a a-b S-G:brass brass@b")
  expect grown(level, 1, Options { motifs: [:locked_shortcut] }).level == level
}

test "a one-way loop sends the player around, and needs no key" (seed: Int) {
  level = sketch("S-a S-b b-a a-G", [])
  result = grown(level, seed, Options { tries: 100 })
  expect result.additions.map(addition => addition.motif) == [:one_way_loop]
  expect route(result) == "S, b, a, G"
}

test "a one-way loop never turns a door so that it only leads out of the goal" (seed: Int) {
  result = grown(sketch("S-G S-a a-G", []), seed, Options { tries: 100 })
  expect model.usable_doors(result.level) == [0, 1, 2]
  expect result.withdrawals.any(it => it.reason == :blocks_door(0))
}

test "a gate never locks a door that its coin can't be brought to" {
  // A gate could lock S-a and a-c. But its one coin has to be spent on S-a, to get the brass key.
  level = sketch("S-a a-G:brass a-c S-c:brass brass@a")
  result = grown(level, each(0..100), Options { additions: 1, motifs: [:gate] })
  expect result.additions.size == 1 and model.usable_doors(result.level) == [0, 1, 2, 3]
}

test "a door that nobody could use to begin with doesn't stop growth" (seed: Int) {
  level = sketch(each("S-G S-a G>a", "S-G S-a G-b", "S-G S-a a-b:coin"), [brass, coin])
  expect grown(level, seed, Options { additions: 1 }).additions.size == 1
}

test "an addition that would seal a place off is withdrawn" {
  // The only way around S-a is through b, but by a lock whose key doesn't exist. The goal is still
  // in reach by c, so turning S-a around strands nobody.
  level = sketch("S-a a>G S-b b-a:brass S-c c-d d-G")
  result = grown(level, 1, Options { motifs: [:one_way_loop] })
  expect result.level == level
  expect result.withdrawals.any(it => it.reason == :seals_off(2))
}

test "a key goes down a side passage if there is one, and otherwise on the way" (seed: Int) {
  options = Options { additions: 1, tries: 100 }
  with_passage = grown(sketch("S-a a-b b-c c-d d-G c-e", [brass]), seed, options)
  expect with_passage.level.places[with_passage.level.keys[0].place] == "e"

  corridor = grown(sketch("S-a a-b b-c c-d d-G", [brass]), seed, options)
  expect corridor.additions.size == 1 and corridor.walkthrough.backtracking == 0
}

const gold = KeyKind { name: "gold" }

fn expect_added_key_is_needed(level: Level, motif: Motif) {
  for seed in 0..100 {
    result = grown(level, seed, Options { additions: 1, motifs: [motif] })
    expect result.level == level or not model.can_skip(result.level, level.keys.size)
  }
}

test "a gate can't be passed by a door that another key opens" {
  expect_added_key_is_needed(sketch("S-G S-G:brass S-a a-b b-c brass@c", [brass, iron]), :gate)
}

test "a gate can't be opened by another key of its kind instead" {
  expect_added_key_is_needed(sketch("S-G S-a a-b b-c coin@c", [coin]), :gate)
}

test "a nested key's door can't be passed by one that another key opens" {
  level = sketch("S-G:brass S-s S-s:iron S-a a-b b-c c-d brass@s iron@d", [brass, iron, gold])
  expect_added_key_is_needed(level, :nested_key)
}

test "a gate that can't be passed is added" {
  for seed in 0..100 {
    result = grown(sketch("S-G S-a", [brass]), seed, Options { additions: 1, motifs: [:gate] })
    expect added(result) == ["gate: the brass in a opens S - G"]
  }
}

test "a locked shortcut's key may be optional" {
  level = sketch("S-a S-b b-c c-d d-a S-G:brass brass@a", [brass, iron])
  result = grown(level, each(0..100), Options { additions: 1, motifs: [:locked_shortcut] })
  expect result.additions.map(addition => addition.doors) == [[0]]
    and result.level.key_name(1) == "iron"
  expect route(result) == "S, b, c, d, a, S, G"
  expect model.can_skip(result.level, 1)
}

test "a key that the designer placed may be optional" (seed: Int) {
  result = grown(sketch("S-G S-a coin@S", [brass, coin]), seed, Options { additions: 1 })
  expect result.additions.map(addition => addition.motif) == [:gate]
    and model.can_skip(result.level, 0)
}

test "a withdrawal names the key that could be skipped, even if the walkthrough skips it too" {
  // The coin that's already there is either farther than the new one, or nearer.
  level = sketch(each("S-G S-a a-b b-c coin@c", "S-G S-a coin@S"), [coin])
  result = grown(level, 1, Options { motifs: [:gate] })
  expect result.level == level and not result.withdrawals.is_empty()
  expect result.withdrawals.all(it => it.reason == :key_can_be_skipped(1))
}

test "an addition is withdrawn if an earlier one's key could then be skipped" {
  // The gate's coin is in a. A shortcut's coin in b would open the gate as well.
  var progression = grown(sketch("S-G S-a S-b b-a"), 1, Options { additions: 0 })
  gate = Proposal {
    level: sketch("S-G:coin S-a S-b b-a coin@a"),
    addition: Addition { motif: :gate, doors: [0], key: 0 },
  }

  progression.adopt(gate, needs_detour: false)

  proposal = Proposal {
    level: sketch("S-G:coin S-a:coin S-b b-a coin@a coin@b"),
    addition: Addition { motif: :locked_shortcut, doors: [1], key: 1 },
  }

  expect progression.adopt(proposal, needs_detour: false) fails :key_can_be_skipped(0)
}

// Judges a refusal to take an addition out by the model. `others` have their keys' old ids.
fn expect_true_refusal(
  given: Level,
  left: Level,
  others: [Addition],
  reason: Reason,
  options: Options,
) {
  players = model.futures(left, model.start(left))
  match reason {
    :unverified(:strands(moves)) => {
      expect model.replay(left, moves) is some(player) and model.stranded(left).has(player)
    }
    :unverified(:over_budget(budget)) => expect budget == options.budget and players.size > budget
    :seals_off(place) => {
      expect model.futures(given, model.start(given)).any((player, _) => player.place == place)
      expect players.all((player, _) => player.place != place)
    }
    :key_can_be_skipped(key) => {
      owner = others.filter(addition => addition.key is not none)[key - given.keys.size]
      expect owner.motif is :gate | :nested_key and model.can_skip(left, key)
    }
    :blocks_door(door) => {
      expect model.usable_doors(given).has(door) and not model.usable_doors(left).has(door)
    }
    :breaks_order(moves) => expect model.moves_to_break(left, options.limits.order) == moves.size
    :backtracks_too_much(amount) => {
      expect amount == checks.verify(left).walkthrough.backtracking
      expect options.limits.max_backtracking is some(most) and amount > most
    }
    :map_key_can_be_skipped(key) => {
      expect key < given.keys.size and not model.can_skip(given, key) and model.can_skip(left, key)
    }
    :opens_shut_door(door) => {
      expect not model.usable_doors(given).has(door) and model.usable_doors(left).has(door)
    }
    :doors_can_be_avoided(doors) => {
      expect others.any(
        addition => addition.motif is :gate | :nested_key and addition.doors == doors
      )
      expect model.can_avoid(left, doors.map(id => Int(id)))
    }
    :adds_nothing | :no_detour => panic("only growth gives these")
  }
}

// Tries each position, and goes on from one that worked. Returns how many additions came out.
fn check_removals(given: Level, seed: Int) -> Size {
  var rng = random.stream(seed, 1)
  limits = if rng.chance(0.5) { drawn_limits(given, edit rng) } else { Limits {} }
  options = Options { additions: 4, tries: 5, limits, budget: rng.between(10, 200) }
  var whole = grown(given, seed, options) catch _ { return 0 }
  var count = 0
  loop {
    var answers = List<Progression>()
    for position in 0..whole.additions.size {
      others = whole.additions[..position] + whole.additions[position + 1..]
      expected = model.rebuilt(given, whole.level, others)
      left = take_out(whole, position) catch :breaks_rule(reason, level) {
        expect level == expected
        expect_true_refusal(given, level, others, reason, options)
        continue
      }

      expect left.level == expected and left.withdrawals == whole.withdrawals
      expect left.additions.map(addition => (addition.motif, copy addition.doors))
        == others.map(addition => (addition.motif, copy addition.doors))
      expect left.walkthrough == checks.verify(expected).walkthrough
      expect_sound(given, left, options)
      answers.push(left)
    }

    whole = rng.choice(answers) else return count
    count += 1
  }
}

test "additions come out in any order, and each answer or refusal agrees with the model" {
  var count = 0
  for seed in 0..600 { count += check_removals(tangle(seed), seed) }
  expect count >= 600
}

test "additions come out of levels that have coins of their own" {
  var count = 0
  for seed in 0..1000 { count += check_removals(toll_road(seed), seed) }
  expect count >= 300
}

test "additions come out of a tangle, a strewn level and a maze" (seed: Int) {
  var rng = random.new(seed)
  for level in [tangle(seed), strewn(seed), maze(3, 3, rng.below(5), edit rng)] {
    _ = check_removals(level, seed)
  }
}

// Returns each gate on one door that would pass every check. It tries every door, kind and place.
fn good_gates(given: Level, options: Options) -> List<Gate> {
  var good = List<Gate>()
  for id, door in given.doors {
    before = model.walks(given, given.start, [id])
    if door.lock is not none or before.has(given.goal) { continue }

    for kind, it in given.kinds {
      is_used = given.keys.any(key => key.kind == kind) or given.doors.any(own => own.lock == kind)
      if is_used and not it.is_spent { continue }

      for place, _ in before {
        gate = Gate { door: id, kind, place }
        if is_good_gate(gate, given, options) { good.push(gate) }
      }
    }
  }

  good
}

fn is_good_gate(gate: Gate, given: Level, options: Options) -> Bool {
  level = model.gated(given, gate)
  limits = options.limits
  if not model.keeps_placement(level, given, limits) { return false }

  walkthrough = checks.verify(level, options.budget).walkthrough catch _ { return false }
  for key in 0..level.keys.size {
    must = key == given.keys.size or not model.can_skip(given, key)
    if must and model.can_skip(level, key) { return false }
  }

  // With the same doors in use, so are the same places.
  walkthrough.moves.size > checks.verify(given).walkthrough.moves.size
    and (limits.max_backtracking is not some(most) or walkthrough.backtracking <= most)
    and model.usable_doors(level) == model.usable_doors(given)
    and model.moves_to_break(level, limits.order) is none
    and not model.can_avoid(level, [gate.door])
}

// Returns whether there's room for a gate, under drawn limits and a drawn budget.
fn check_room(given: Level, seed: Int) -> Bool {
  var rng = random.stream(seed, 1)
  limits = if rng.chance(0.7) { drawn_limits(given, edit rng) } else { Limits {} }
  options = Options { additions: 1, motifs: [:gate], tries: 1, limits, budget: rng.between(5, 100) }
  result = grown(given, seed, options) catch _ { return false }
  expect_sound(given, result, options)

  has_room = not good_gates(given, options).is_empty()
  if has_room { expect result.additions.size == 1 }
  has_room
}

test "growth is never empty-handed where a gate on one door would fit" {
  set_time_limit(120s)

  var roomy = 0
  for seed in 0..3000 {
    for level in [tangle(seed), toll_road(seed)] { roomy += Int(check_room(level, seed)) }
  }

  expect roomy >= 2000
}

test "a gate that fits is found on a toll road, a strewn level and a maze" (seed: Int) {
  var rng = random.new(seed)
  for level in [toll_road(seed), strewn(seed), maze(3, 3, rng.below(5), edit rng)] {
    _ = check_room(level, seed)
  }
}

// Returns how many of the level's gates it checked.
fn check_shortened_search(given: Level, seed: Int) -> Size {
  walkthrough = checks.verify(given).walkthrough catch _ { return 0 }
  var rng = random.stream(seed, 1)
  order = if rng.chance(0.3) { rng.sample(given.kinds.map(kind => kind.name), 2) } else { [] }
  good = good_gates(given, Options { limits: Limits { order } })
  for gate in good {
    report = checks.verify(model.gated(given, gate))
    var limits = Limits { order, default_max_keys_in: 0 }
    limits.max_keys_in[given.places[gate.place]] = given.keys.size + 1
    if rng.chance(0.5) { limits.max_backtracking = report.walkthrough.backtracking }

    options = Options { limits, budget: report.situation_count }
    expect chokepoints.gates(given, walkthrough, leeways.find(given, limits), limits)
      .any(listed => is_good_gate(listed, given, options))
  }

  good.size
}

test "the search finds a gate under a budget and limits that one only just passes" {
  set_time_limit(120s)

  var count = 0
  for seed in 0..700 { count += check_shortened_search(toll_road(seed), seed) }
  expect count >= 3000
}
