// Adds up the amounts of an answer, in rows or as undecided. It doesn't choose where they go.
import ./answer { Breakdown, Row }
import ./exact
import ./filter { Cell }
import ./tally { Tally }
import ./truth { Record, Share, shares_add_up_to }

pub type Sums {
  rows: Map<List<Cell>, Tally> = Map(),
  total: Tally = Tally {},
  pub readonly undecided: Tally = Tally {},
  pub readonly shares: ProofOnly<List<Share>> = proof_only([]),  // All that's been added.
}
  // Each figure is that of its shares, and no row is empty.
  claim shares_add_up_to(@shares.filter(share => share.key is none), @undecided)
  claim shares_add_up_to(@shares.filter(share => share.key is not none), @total)
  claim every share in @shares { share.key is not some(key) or @rows.has(key) }
  claim every _, tally in @rows { tally.count > 0 }
  claim every key: List<Cell> {
    shares_add_up_to(@shares.filter(share => share.key == key), @rows.get(key) else Tally {})
  }

pub fn Sums.new() -> Sums { Sums {} }

// Adds amounts to the row with this key. With no key, they're undecided.
pub fn Sums.add(edit self, key: List<Cell>?, tally: Tally, records: ProofOnly<List<Record>>) {
  proved require tally.count > 0
  claim @shares == old @shares + [Share { records, tally, key }]

  @shares = proof_only(@shares + [Share { records, tally, key }])
  if key is some(cells) {
    @rows.get_or_insert(cells, Tally {}).add(tally)
    @total.add(tally)
  } else {
    @undecided.add(tally)
  }
}

pub fn Sums.breakdown(self) -> Breakdown {
  claim exact.has_rows_of(result, @shares)

  var rows = @rows.map((key, tally) => Row { key, tally })
  rows.sort_by(row => row.key.map(sort_key))
  prove every key, tally in @rows { rows.has(Row { key, tally }) }
  prove every share in @shares {
    if share.key is some(key) {
      any row in rows { row.key == key }
    }
  } by {
    if share.key is some(key) {
      prove @rows.has(key)
      prove rows.has(Row { key, tally: @rows[key] })
    }
  }

  Breakdown { total: @total, rows }
}

fn sort_key(cell: Cell) -> (Int, Text) {
  match cell {
    :value(value) => (0, value)
    :absent => (1, "")
    :folded => (2, "")
    :overflow => (3, "")
  }
}
