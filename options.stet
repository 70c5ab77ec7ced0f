// What the designer asks of one growth.

import ./checks
import ./limits { Limits }
import ./motifs { Motif }

pub data Options {
  // How many motifs to add. There are fewer if the map, keys, limits or budget run out.
  additions: Size = 6,

  // Which motifs may be used.
  motifs: List<Motif> = copy Motif.all,

  // The most situations that one check may visit.
  budget: Size = checks.default_budget,

  // For each addition, how many times each motif is tried for a detour. If none makes one, they're
  // all tried as often again without that demand, and if that fails too, growth stops. If it
  // would stop with nothing, it first searches for a gate on a single door.
  tries: Size = 15,

  // What growth mustn't do.
  limits: Limits = Limits {},
}
