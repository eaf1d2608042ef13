// Terms that only the proof of `standings` uses.

part of tiebreak

spec fn ends_with(rows: [Row], tier: Tier) -> Bool {
  rows.last() is some(last)
    and identical(last.reason, tier.reason)
    and tier.teams.last()?.name == last.team
}

// True if the rows differ only in their places and explanations.
spec fn are_ranked_alike(rows: [Row], others: [Row]) -> Bool {
  rows.size == others.size and every at, row in rows {
    other = others[at]
    row.team == other.team
      and row.position == other.position
      and row.is_tied == other.is_tied
      and row.record == other.record
      and identical(row.reason, other.reason)
  }
}
