// What a table with no limit would know, for claims to measure the real one by. None of it is
// built, and it shares no function with the code that answers queries.
part proofs/truth

import ./caps { Caps }
import ./entry { Losses }
import ./filter { Cell, Condition }
import ./labels { Label }
import ./tally { Tally }

// One amount, with all of the labels that it was recorded under, and how many listings came before.
pub data Record { amount: Int, labels: List<Label>, listings: Size }

pub spec fn adds_up_to(records: [Record], tally: Tally) -> Bool {
  tally.amount == records.sum(record => record.amount) and tally.count == records.size
}

pub spec fn protected_of(given: [Label], names: Set<Text>) -> [Label] {
  given.filter(label => names.has(label.name))
}

pub spec fn cell_in(labels: [Label], name: Str) -> Cell {
  if labels.first_where(label => label.name == name) is some(label) {
    :value(label.value)
  } else {
    :absent
  }
}

pub spec fn meets(labels: [Label], condition: Condition) -> Bool {
  match condition {
    :equals(name, wanted) => cell_in(labels, name) is :value(value) and value == wanted
    :differs(name, unwanted) => not (cell_in(labels, name) is :value(value) and value == unwanted)
    :one_of(name, wanted) => cell_in(labels, name) is :value(value) and wanted.has(value)
    :present(name) => cell_in(labels, name) is :value(_)
    :absent(name) => cell_in(labels, name) is :absent
  }
}

pub spec fn meets_all(labels: [Label], conditions: [Condition]) -> Bool {
  every condition in conditions { meets(labels, condition) }
}

// Whether the value is kept, and wasn't listed only after a series had first lost its label.
pub spec fn is_spared(caps: Caps, losses: Losses, name: Str, value: Str) -> Bool {
  caps.keeps(name, value) and not caps.lists_after(name, value, losses.get(name)?.listings else 0)
}

// Whether one of the labels has this name, and a value that's spared.
pub spec fn has_spared_value(labels: [Label], caps: Caps, losses: Losses, name: Str) -> Bool {
  cell_in(labels, name) is :value(value) and is_spared(caps, losses, name, value)
}

// Whether the condition's label has a cap, and only values that are spared are compared.
pub spec fn is_settled(condition: Condition, caps: Caps, losses: Losses) -> Bool {
  match condition {
    :equals(name, value) | :differs(name, value) => is_spared(caps, losses, name, value)
    :one_of(name, values) => caps.values.has(name)
      and every value in values { is_spared(caps, losses, name, value) }
    :present(_) | :absent(_) => false
  }
}

pub spec fn cells_in(labels: [Label], names: [Str]) -> [Cell] {
  names.map(name => cell_in(labels, name))
}

// Whether the labels pass the filter, and each known cell of a row's key is true of them.
pub spec fn belongs_in(
  labels: [Label],
  conditions: [Condition],
  group_by: [Str],
  key: [Cell],
) -> Bool {
  meets_all(labels, conditions) and key.size == group_by.size and every at, cell in key {
    cell is :folded | :overflow or cell == cell_in(labels, group_by[at])
  }
}

// Some records that an answer counts together, in the row with this key or else as undecided.
pub spec data Share { records: [Record], tally: Tally, key: [Cell]? }

// One way to share records out. It's a record because `any` only covers lists that code could hold.
pub spec data Split { shares: [Share] }

pub spec fn Share.is_true(self, conditions: [Condition], group_by: [Str]) -> Bool {
  @records.size > 0
    and adds_up_to(@records, @tally)
    and (@key is not some(key)
      or every record in @records { belongs_in(record.labels, conditions, group_by, key) })
}

pub spec fn Share.is_certain(self) -> Bool {
  @key is some(key) and every cell in key { cell is :value(_) | :absent }
}

pub spec fn shares_add_up_to(shares: [Share], tally: Tally) -> Bool {
  tally.amount == shares.sum(share => share.tally.amount)
    and tally.count == shares.sum(share => share.tally.count)
}

// One number that an answer could hold. It's the amount or the count, of the total or of one row.
pub spec data Figure { conditions: [Condition], group_by: [Str], row: [Cell]?, is_count: Bool }

pub spec fn Figure.includes(self, record: Record) -> Bool {
  meets_all(record.labels, @conditions)
    and (@row is none or @row == cells_in(record.labels, @group_by))
}

pub spec fn Figure.share_of(self, record: Record) -> Int {
  opaque

  if not @includes(record) { 0 } else if @is_count { 1 } else { record.amount }
}

// What the figure really is, for these records.
pub spec fn Figure.over(self, records: [Record]) -> Int { records.sum(record => @share_of(record)) }

pub spec fn Figure.over_shares(self, shares: [Share]) -> Int {
  shares.sum(share => @over(share.records))
}

pub spec fn Figure.is_of(self, conditions: [Condition], group_by: [Str]) -> Bool {
  @conditions == conditions and @group_by == group_by
}

pub spec fn Figure.read(self, tally: Tally) -> Int {
  if @is_count { tally.count } else { tally.amount }
}
