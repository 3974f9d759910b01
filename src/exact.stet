// What it means for an answer to be honest, and to be the one that you'd get with no limit. It's
// only for proofs.
part proofs/exact

import ./answer { Answer, Breakdown }
import ./filter { Condition }
import ./truth { Figure, Record, Share, Split, adds_up_to, cells_in, meets_all, shares_add_up_to }

// The answer is made of the split's shares. Every record in a row belongs there, and each that
// passes the filter is in one share, however you pick them out.
pub spec fn is_honest(
  answer: Answer,
  split: Split,
  records: [Record],
  conditions: [Condition],
  group_by: [Str],
) -> Bool {
  shares = split.shares
  is_made_of(answer, shares)
    and (every share in shares { share.is_true(conditions, group_by) })
    and every figure: Figure {
      if figure.conditions == conditions { figure.over(records) == figure.over_shares(shares) }
    }
}

pub spec fn is_made_of(answer: Answer, shares: [Share]) -> Bool {
  match answer {
    :complete(found) => has_rows_of(found, shares) and every share in shares { share.is_certain() }
    :incomplete(found, gaps) => has_rows_of(found, shares)
      and shares_add_up_to(shares.filter(share => share.key is none), gaps.undecided)
  }
}

pub spec fn has_rows_of(found: Breakdown, shares: [Share]) -> Bool {
  shares_add_up_to(shares.filter(share => share.key is not none), found.total)
    and found.rows.all_distinct(row => row.key)
    and (every share in shares {
      share.key is not some(key) or any row in found.rows { row.key == key }
    })
    and every row in found.rows {
      row.tally.count > 0
        and shares_add_up_to(shares.filter(share => share.key == row.key), row.tally)
    }
}

// It's what you'd get by filtering and grouping the records themselves.
pub spec fn is_exact(
  found: Breakdown,
  records: [Record],
  conditions: [Condition],
  group_by: [Str],
) -> Bool {
  passing = records.filter(record => meets_all(record.labels, conditions))
  adds_up_to(passing, found.total)
    and found.rows.all_distinct(row => row.key)
    and (every record in passing {
      any row in found.rows { row.key == cells_in(record.labels, group_by) }
    })
    and every row in found.rows {
      row.tally.count > 0
        and adds_up_to(
          passing.filter(record => cells_in(record.labels, group_by) == row.key),
          row.tally,
        )
    }
}
