// Lemmas for the claims in ledger.stet.

part of ledger

proof fn each_is_within_sum(portions: [Portion]) {
  require every portion in portions { portion.totals.remaining >= 0 }

  claim every portion in portions {
    portion.totals.remaining <= portions.sum(each => each.totals.remaining)
  }
}
