// Gives the package and its model the same calls, and expects the same from both.
import totals { Breakdown, Cell, Condition, Gaps, Tally, Totals }
import ./model { Caps, Listing, Model, Name, Record, tally_of }

pub type FewNames = Int where 0 <= it <= 4  // With four, nothing is dropped.

fn list_in_both(edit table: Totals, edit model: Model, listing: Listing) {
  series = table.series()
  if model.list(listing) {
    table.list_value(listing.name, listing.value)
  } else {
    expect table.list_value(listing.name, listing.value) fails totals.NoOwnCap { name }
      and name == listing.name
  }

  expect table.series() == series and table.report() == model.report()
}

// Adds the records and the listings to both, and compares them after each.
pub fn run(
  limit: totals.Limit,
  protect: [Name],
  records: [Record],
  name_limit: FewNames = 4,
  caps: Caps = Caps {},
  listings: [Listing] = [],
) -> (Totals, Model) {
  names = protect.map(name => name.name)
  var table = if caps == Caps {} {
    Totals.new(limit, names, name_limit)
  } else {
    Totals.with_caps(limit, names, name_limit, caps.general, caps.own)
  }

  var model = Model { limit, protected: names.map(name => Text(name)), name_limit, caps }
  for at in 0..=records.size {
    for listing in listings.filter(each => each.at == at) {
      list_in_both(edit table, edit model, listing)
    }

    record = records.get(at) else break
    table.record(record.amount, record.labels.reversed().map(pair => (pair.0[..], pair.1[..])))

    report = table.report()
    newest = report.folds.filter(fold => fold.at_record == at + 1).flat_map(fold => fold.labels)
    model.record(record, newest.map(label => label.name))

    expect table.series() == model.series()
    expect table.series_count() == model.series().size and table.series_count() <= limit
    expect table.grand_total == tally_of(model.held + model.overflowed)
    expect report == model.report()
  }

  (table, model)
}

pub fn check_query(table: Totals, model: Model, conditions: [Condition], group_by: [Str]) {
  expect table.query(conditions, group_by) == model.answer(conditions, group_by)

  // Whatever the rules for marks are, no answer may mislead.
  passing = (model.held + model.overflowed).filter(each => conditions.all(c => each.meets(c)))
  truth = true_rows(passing, group_by)
  match table.query(conditions, group_by) {
    :complete(found) => {
      expect_rows_add_up(found)
      expect Map.of(found.rows, row => (row.key, row.tally)) == truth
    }
    :incomplete(found, gaps) => {
      expect_rows_add_up(found)
      expect found.total.count <= passing.size <= found.total.count + gaps.undecided.count
      if gaps.undecided.count == 0 { expect found.total == tally_of(passing) }
      for row in found.rows.filter(row => row.key.all(cell => cell is :value(_) | :absent)) {
        expect row.tally.count <= truth[row.key].count
      }

      // The mark has a real cause.
      used = conditions.map(condition => condition.label()) + group_by
      expect gaps.needs_overflow or gaps.folded.size > 0
      causes = model.folded
        + model.unprotected().filter(name => model.trimmed(name) is not none)
        + model.unplaced().filter(_ => model.names_seen().size > model.name_limit)
      expect gaps.folded.all(name => causes.has(name) and used.has(name))
      if gaps.needs_overflow { expect model.overflowed.size > 0 and used.size > 0 }
      expect "{gaps}".cut(',').0 == "it needs {causes_in(table.report(), gaps).join(" and ")}"
    }
  }
}

// The rows that there would be with no limit.
fn true_rows(records: [Record], group_by: [Str]) -> Map<List<Cell>, Tally> {
  var groups = Map<List<Cell>, List<Record>>()
  for record in records {
    groups.get_or_insert(group_by.map(name => record.cell(name)), []).push(record)
  }

  Map.of_pairs(groups.map((key, members) => (copy key, tally_of(members))))
}

// What the report bears out as the cause of each gap.
fn causes_in(report: totals.Report, gaps: Gaps) -> List<Text> {
  var causes = gaps.folded.map(name => {
    if report.folds.any(fold => fold.labels.any(label => label.name == name)) {
      "the folded label {name}"
    } else if report.trimmed.any(label => label.name == name) {
      "the trimmed label {name}"
    } else {
      "the possibly dropped label {name}"
    }
  })

  if gaps.needs_overflow { causes.push("labels that overflowed") }
  causes
}

fn expect_rows_add_up(found: Breakdown) {
  expect found.total.amount == found.rows.sum(row => row.tally.amount)
  expect found.total.count == found.rows.sum(row => row.tally.count)
}
