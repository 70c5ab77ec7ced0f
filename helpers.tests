// Grows a level from a seed, and puts the result into words, through the package's public names.

import random
import ./detours { Level, Limits, Motif, Options, Progression }

pub fn grown(map: Level, seed: Int, options: Options = Options {}) -> Progression {
  var rng = random.new(seed)
  detours.grow(map, edit rng, options)
}

pub fn grown_under(
  map: Level,
  seed: Int,
  limits: Limits,
  motifs: [Motif] = Motif.all,
) -> Progression {
  grown(map, seed, Options { limits, motifs: copy motifs })
}

pub fn added(result: Progression) -> List<Text> {
  result.additions.map(addition => addition.describe(result.level))
}

pub fn route(result: Progression) -> Text {
  result.walkthrough.route.map(place => result.level.places[place]).join(", ")
}

// All that a caller can see of a result, for a digest.
pub fn in_full(result: Progression) -> Text {
  level = result.level
  "{level.doors} {level.keys} {result.additions} {result.walkthrough} {result.situation_count} "
    + "{result.withdrawals}\n"
}
