// Why a try keeps the limits on placement, though it only knows its leeway.

part of motifs

proof fn leeway_keeps_placement(proposal: Proposal, before: Level, leeway: Leeway, limits: Limits) {
  require leeway.is_within(before, limits) and proposal.stays_in(before, leeway)
  require adds_just(proposal.addition, proposal.level, before)
  claim keeps_placement(proposal.level, before, limits)
}
