import random
import ./helpers { added, grown, route }
import ./levels { KeyKind }
import ./model
import ./motifs { Proposal }
import ./samples { brass, coin, drawn_limits, iron, maze, sketch, strewn, tangle, toll_road }
import ./soundness { expect_sound }

test "mazes grow into levels that never strand a player" {
  var additions = 0
  for seed in 0..40 {
    var rng = random.new(seed)
    level = maze(4, 3, seed % 5, edit rng)
    result = grow(level, edit rng, Options {})
    expect_sound(level, result, Options {})
    additions += result.additions.size
  }

  expect additions >= 40 * 4
}

test "any level that can be verified can be grown, with the locks and keys that it has" {
  for seed in 0..500 {
    level = strewn(seed)
    options = Options { additions: 3, tries: 5 }
    if model.stranded(level).is_empty() {
      expect_sound(level, grown(level, seed, options), options)
    } else {
      expect grown(level, seed, options) fails :strands(_)
    }
  }
}

test "tangles grow into levels that keep every promise" {
  options = Options { additions: 4, tries: 5 }
  for seed in 0..300 {
    level = tangle(seed)
    if model.stranded(level).is_empty() {
      expect_sound(level, grown(level, seed, options), options)
    }
  }
}

test "added coins don't undo the puzzles of a level that has coins of its own" {
  options = Options { additions: 3, tries: 5 }
  var additions = 0
  for seed in 0..1000 {
    level = toll_road(seed)
    if not model.stranded(level).is_empty() { continue }

    result = grown(level, seed, options)
    expect_sound(level, result, options)
    additions += result.additions.size
  }

  expect additions >= 500
}

// Returns how many additions were made.
fn check_under_drawn_limits(level: Level, seed: Int) -> Size {
  if not model.stranded(level).is_empty() { return 0 }

  var rng = random.stream(seed, 1)
  limits = drawn_limits(level, edit rng)
  options = Options { additions: 4, tries: 5, limits }
  result = grown(level, seed, options) catch LimitError(e) {
    match e {
      :breaks_order(moves) => expect model.moves_to_break(level, limits.order) == moves.size
      :backtracks_too_much(amount) => {
        expect model.moves_to_break(level, limits.order) is none
        expect amount == checks.verify(level).walkthrough.backtracking
        expect limits.max_backtracking is some(most) and amount > most
      }
      else => panic("the limits fit the level")
    }

    return 0
  }

  expect_sound(level, result, options)

  fewer = grown(level, seed, Options { ..options, additions: 2 })
  expect fewer.additions == result.additions.first_items(2)
  expect fewer.level.keys == result.level.keys.first_items(fewer.level.keys.size)
  result.additions.size
}

test "under any limits, a level keeps them and every other promise" {
  var additions = 0
  for seed in 0..600 { additions += check_under_drawn_limits(tangle(seed), seed) }
  expect additions >= 600
}

test "a tangle, a strewn level and a maze keep their limits" (seed: Int) {
  var rng = random.new(seed)
  for level in [tangle(seed), strewn(seed), maze(3, 3, rng.below(5), edit rng)] {
    _ = check_under_drawn_limits(level, seed)
  }
}

test "an addition that's over the budget is withdrawn" {
  level = sketch("S-a S-b a-G")
  result = grown(level, 1, Options { budget: 4 })
  expect result.level == level and result.additions.is_empty()
  expect result.withdrawals.any(it => it.reason == :unverified(:over_budget(4)))
  expect grown(level, 1, Options { budget: 3 }) fails :over_budget(3)
}

test "growth stays within any budget" (seed: Int, spare: u8) {
  var rng = random.new(seed)
  level = maze(3, 3, 2, edit rng)
  options = Options { budget: 9 + Int(spare), tries: 5 }
  expect_sound(level, grow(level, edit rng, options), options)
}

test "an addition that could strand a player is withdrawn" {
  // A player could drop from S without a key that's placed there, or in b.
  level = sketch("S-b S>a a-G", [brass])
  results = List.filled_by(20, seed => grown(level, seed))
  expect results.all(result => model.stranded(result.level).is_empty())
  expect results.any(result => result.withdrawals.any(it => it.reason is :unverified(:strands(_))))
}

test "a kept kind is used once, and a spent kind as often as needed" {
  corridor = "S-a a-b b-c c-d d-G"
  expect grown(sketch(corridor, [brass]), 1).additions.size == 1
  expect grown(sketch(corridor, [coin]), 1).additions.size >= 3
  expect grown(sketch(corridor, []), 1).additions.is_empty()
}

test "options that allow nothing leave the level as it was" {
  level = sketch("S-a S-b a-G")
  options = each(Options { additions: 0 }, Options { motifs: [] }, Options { tries: 0 })
  expect grown(level, 1, options).level == level
}

test "each motif is tried as often as asked, in each of two rounds" {
  // A second coin would always make the gate's own coin optional.
  tries = each(1, 4)
  result = grown(sketch("S-G S-a coin@S", [coin]), 1, Options { motifs: [:gate], tries })
  expect result.withdrawals.map(it => it.motif) == List.filled(2 * tries, Motif.gate)
}

test "the same random numbers give the same level, and others give other levels" {
  var rng = random.new(1)
  level = maze(4, 4, 3, edit rng)
  expect grown(level, 7) == grown(level, 7)
  expect grown(level, 7).level != grown(level, 8).level
}

test "a nested key has to be fetched before the key that it guards" (seed: Int) {
  level = sketch("S-G:brass S-a a-b S-c brass@b")
  result = grown(level, seed, Options { additions: 1, motifs: [:nested_key] })
  expect result.additions.size == 1
  expect model.futures(result.level, model.start(result.level))
    .all((player, _) => { player.collected.has(1) or not player.collected.has(0) })
}

test "there's nothing to nest until the level has a key" {
  expect grown(sketch("S-a S-b a-G"), 1, Options { motifs: [:nested_key] }).additions.is_empty()
}

test "a locked shortcut is reached the long way, and then opened from its far side" (seed: Int) {
  // The brass key is next door, on a ring of five places.
  level = sketch("S-a S-b b-c c-d d-a S-G:brass brass@a")
  result = grown(level, seed, Options { additions: 1, motifs: [:locked_shortcut] })
  expect result.additions.map(addition => addition.doors) == [[0]]
  expect route(result) == "S, b, c, d, a, S, G"
}

test "a map without loops has no shortcuts" {
  level = sketch("S-a a-b S-G:brass brass@b")
  expect grown(level, 1, Options { motifs: [:locked_shortcut] }).level == level
}

test "a one-way loop sends the player around, and needs no key" (seed: Int) {
  level = sketch("S-a S-b b-a a-G", [])
  result = grown(level, seed, Options { tries: 100 })
  expect result.additions.map(addition => addition.motif) == [:one_way_loop]
  expect route(result) == "S, b, a, G"
}

test "a one-way loop never turns a door so that it only leads out of the goal" (seed: Int) {
  result = grown(sketch("S-G S-a a-G", []), seed, Options { tries: 100 })
  expect model.usable_doors(result.level) == [0, 1, 2]
  expect result.withdrawals.any(it => it.reason == :blocks_door(0))
}

test "a gate never locks a door that its coin can't be brought to" {
  // A gate could lock S-a and a-c. But its one coin has to be spent on S-a, to get the brass key.
  level = sketch("S-a a-G:brass a-c S-c:brass brass@a")
  result = grown(level, each(0..100), Options { additions: 1, motifs: [:gate] })
  expect result.additions.size == 1 and model.usable_doors(result.level) == [0, 1, 2, 3]
}

test "a door that nobody could use to begin with doesn't stop growth" (seed: Int) {
  level = sketch(each("S-G S-a G>a", "S-G S-a G-b", "S-G S-a a-b:coin"), [brass, coin])
  expect grown(level, seed, Options { additions: 1 }).additions.size == 1
}

test "an addition that would seal a place off is withdrawn" {
  // The only way around S-a is through b, but by a lock whose key doesn't exist. The goal is still
  // in reach by c, so turning S-a around strands nobody.
  level = sketch("S-a a>G S-b b-a:brass S-c c-d d-G")
  result = grown(level, 1, Options { motifs: [:one_way_loop] })
  expect result.level == level
  expect result.withdrawals.any(it => it.reason == :seals_off(2))
}

test "a key goes down a side passage if there is one, and otherwise on the way" (seed: Int) {
  options = Options { additions: 1, tries: 100 }
  with_passage = grown(sketch("S-a a-b b-c c-d d-G c-e", [brass]), seed, options)
  expect with_passage.level.places[with_passage.level.keys[0].place] == "e"

  corridor = grown(sketch("S-a a-b b-c c-d d-G", [brass]), seed, options)
  expect corridor.additions.size == 1 and corridor.walkthrough.backtracking == 0
}

const gold = KeyKind { name: "gold" }

fn expect_added_key_is_needed(level: Level, motif: Motif) {
  for seed in 0..100 {
    result = grown(level, seed, Options { additions: 1, motifs: [motif] })
    expect result.level == level or not model.can_skip(result.level, level.keys.size)
  }
}

test "a gate can't be passed by a door that another key opens" {
  expect_added_key_is_needed(sketch("S-G S-G:brass S-a a-b b-c brass@c", [brass, iron]), :gate)
}

test "a gate can't be opened by another key of its kind instead" {
  expect_added_key_is_needed(sketch("S-G S-a a-b b-c coin@c", [coin]), :gate)
}

test "a nested key's door can't be passed by one that another key opens" {
  level = sketch("S-G:brass S-s S-s:iron S-a a-b b-c c-d brass@s iron@d", [brass, iron, gold])
  expect_added_key_is_needed(level, :nested_key)
}

test "a gate that can't be passed is added" {
  for seed in 0..100 {
    result = grown(sketch("S-G S-a", [brass]), seed, Options { additions: 1, motifs: [:gate] })
    expect added(result) == ["gate: the brass in a opens S - G"]
  }
}

test "a locked shortcut's key may be optional" {
  level = sketch("S-a S-b b-c c-d d-a S-G:brass brass@a", [brass, iron])
  result = grown(level, each(0..100), Options { additions: 1, motifs: [:locked_shortcut] })
  expect result.additions.map(addition => addition.doors) == [[0]]
    and result.level.key_name(1) == "iron"
  expect route(result) == "S, b, c, d, a, S, G"
  expect model.can_skip(result.level, 1)
}

test "a key that the designer placed may be optional" (seed: Int) {
  result = grown(sketch("S-G S-a coin@S", [brass, coin]), seed, Options { additions: 1 })
  expect result.additions.map(addition => addition.motif) == [:gate]
    and model.can_skip(result.level, 0)
}

test "a withdrawal names the key that could be skipped, even if the walkthrough skips it too" {
  // The coin that's already there is either farther than the new one, or nearer.
  level = sketch(each("S-G S-a a-b b-c coin@c", "S-G S-a coin@S"), [coin])
  result = grown(level, 1, Options { motifs: [:gate] })
  expect result.level == level and not result.withdrawals.is_empty()
  expect result.withdrawals.all(it => it.reason == :key_can_be_skipped(1))
}

test "an addition is withdrawn if an earlier one's key could then be skipped" {
  // The gate's coin is in a. A shortcut's coin in b would open the gate as well.
  var progression = grown(sketch("S-G S-a S-b b-a"), 1, Options { additions: 0 })
  gate = Proposal {
    level: sketch("S-G:coin S-a S-b b-a coin@a"),
    addition: Addition { motif: :gate, doors: [0], key: 0 },
  }

  progression.adopt(gate, needs_detour: false)

  proposal = Proposal {
    level: sketch("S-G:coin S-a:coin S-b b-a coin@a coin@b"),
    addition: Addition { motif: :locked_shortcut, doors: [1], key: 1 },
  }

  expect progression.adopt(proposal, needs_detour: false) fails :key_can_be_skipped(0)
}
