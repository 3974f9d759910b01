// Builds an answer from a store's series. src/judge.stet says where each one's amounts go, and
// src/sums.stet adds them up.
part proofs/query

import ./answer { Answer, Gaps }
import ./caps { Caps }
import ./exact
import ./family { Family }
import ./filter { Cell, Condition }
import ./judge { Judge, asks_about, splits_truly }
import ./labels { Label }
import ./places { Places }
import ./series_view { SeriesView }
import ./store { Store }
import ./sums { Sums }
import ./tally { Tally }
import ./truth { Figure, Record }

pub type Query {
  pub readonly judge: Judge,
  pub readonly sums: Sums = Sums.new(),
  pub readonly lost: Set<Text> = Set(),  // The lost labels that it has needed.
  pub readonly needs_overflow: Bool = false,
}
  // Every amount is where it belongs, and none is in doubt until there's a gap.
  claim every share in @sums.shares { share.is_true(@judge.conditions, @judge.group_by) }
  claim @needs_overflow or @lost.size > 0 or every share in @sums.shares { share.is_certain() }

pub fn Query.new(conditions: [Condition], group_by: [Str], caps: Caps) -> Query {
  Query { judge: Judge.new(conditions, group_by, caps) }
}

// Adds the amounts of a series that pass the filter, or may.
fn Query.add_series(edit self, series: SeriesView) {
  proved require series.is_reliable(@judge.caps)
  claim every name: Text {
    @lost.has(name)
      == ((old @lost).has(name)
        or series.hides(name)
          and not series.is_ruled_out(@judge.caps, @judge.conditions)
          and asks_about(
            @judge.conditions, @judge.group_by, @judge.caps, series.entry.losses, name,
          ))
  }

  claim every figure: Figure {
    if figure.conditions == @judge.conditions {
      @measure(figure) == (old self).measure(figure) + figure.over(series.entry.records)
    }
  }

  entry = series.entry
  ruling = @judge.rule_on(series) else return
  if ruling.needed.is_empty() { return @sums.add(ruling.key, entry.tally, entry.records) }

  spec doubted_records =
    entry.records.filter(record => entry.doubts(record, ruling.needed, series.places))
  spec other_records =
    entry.records.filter(record => not entry.doubts(record, ruling.needed, series.places))
  proof splits_truly(@judge, series, ruling)
  prove every figure: Figure {
    figure.over(entry.records) == figure.over(doubted_records) + figure.over(other_records)
  }

  // The ruling is only for the amounts that may have had a lost label which is needed.
  doubted = entry.doubted_by(ruling.needed)
  @lost.extend(ruling.needed)
  @sums.add(ruling.key, doubted, proof_only(doubted_records))

  // The rest never had those labels.
  rest = entry.tally.without(doubted)
  if not rest.is_empty() and @judge.row_as_shown(series, proof_only(other_records)) is some(key) {
    @sums.add(key, rest, proof_only(other_records))
  }
}

pub fn Query.add_family(edit self, protected: [Label], members: Family, places: Places) {
  proved require labels.in_order(protected) and members.protected == protected
  proved require is_reliable(members, places, @judge.caps)
  claim every name: Text {
    @lost.has(name)
      == ((old @lost).has(name)
        or misses(
          @judge.conditions, @judge.group_by, @judge.caps, places, protected, members, name,
        ))
  }

  claim every figure: Figure {
    if figure.conditions == @judge.conditions {
      @measure(figure) == (old self).measure(figure) + members.measure(figure)
    }
  }

  for at in 0..members.series.size {
    invariant every figure: Figure {
      if figure.conditions == @judge.conditions {
        @measure(figure)
          == (old self).measure(figure)
            + members.series.values()[..at].sum(each => figure.over(each.records))
      }
    }

    series =
      SeriesView.new(protected, members.series.key_at(at), members.series.value_at(at), places)
    proof series_is_reliable(members, series, @judge.caps)
    @add_series(series)
  }
}

// Amounts that overflowed have lost all of their labels, so any condition leaves them undecided.
pub fn Query.add_overflow(edit self, tally: Tally, records: ProofOnly<List<Record>>) {
  proved require records.size > 0 and truth.adds_up_to(records, tally)
  claim every figure: Figure {
    @measure(figure) == (old self).measure(figure) + figure.over(records)
  }

  is_filtered = not @judge.conditions.is_empty()
  if is_filtered or not @judge.group_by.is_empty() { @needs_overflow = true }
  key = if is_filtered { none } else { @judge.group_by.map(_ => Cell.overflow) }
  @sums.add(key, tally, records)
}

// The store says how each label that was needed was lost.
pub fn Query.answer(self, store: Store) -> Answer {
  claim every name: Text { result.names_lost(name) == @lost.has(name) }
  claim if result is :incomplete(_, gaps) {
    gaps.needs_overflow == @needs_overflow and (gaps.needs_overflow or gaps.folded.size > 0)
  }

  claim if result is :incomplete(_, gaps) { gaps.folded.strictly_sorted((a, b) => a < b) }
  claim exact.is_made_of(result, @sums.shares)
  claim if result is :incomplete(_, gaps) {
    gaps.trimmed == gaps.folded.filter(name => store.is_only_trimmed(name))
      and gaps.dropped == gaps.folded.filter(name => store.places.excludes(name))
  }

  found = @sums.breakdown()
  if @lost.is_empty() and not @needs_overflow { return :complete(found) }

  lost = @lost.keys().sorted()
  :incomplete(found, Gaps {
    trimmed: lost.filter(name => store.is_only_trimmed(name)),
    dropped: lost.filter(name => store.places.excludes(name)),
    folded: lost,
    needs_overflow: @needs_overflow,
    undecided: @sums.undecided,
  })
}

// What the figure comes to, for the records that have been added.
pub spec fn Query.measure(self, figure: Figure) -> Int { figure.over_shares(@sums.shares) }

// Whether a series that could pass the filter has lost this label, and the query needs it there.
pub spec fn misses(
  conditions: [Condition],
  group_by: [Str],
  caps: Caps,
  places: Places,
  protected: [Label],
  members: Family,
  name: Str,
) -> Bool {
  any others, entry in members.series {
    entry.hides(protected, others, places, name)
      and not entry.is_ruled_out(protected, others, places, caps, conditions)
      and asks_about(conditions, group_by, caps, entry.losses, name)
  }
}
