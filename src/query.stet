// Builds an answer from a store's series. src/judge.stet says where each one's amounts go, and
// src/sums.stet adds them up.
part proofs/query

import ./answer { Answer, Gaps }
import ./caps { Caps }
import ./exact
import ./family { Family }
import ./filter { Cell, Condition }
import ./judge { Judge, asks_about, misses, splits_truly }
import ./labels { Label }
import ./places { Places }
import ./reach
import ./series_view { SeriesView }
import ./store { Store }
import ./sums { Sums }
import ./tally { Tally }
import ./truth { Figure, Record }

pub type Query {
  pub readonly judge: Judge,
  pub readonly sums: Sums = Sums.new(),
  pub readonly lost: Set<Text> = Set(),  // The lost labels that it has needed.
  pub readonly needs_overflow: Bool = false,
}
  // Every amount is where it belongs, and none is in doubt until there's a gap.
  claim every share in @sums.shares { share.is_true(@judge.conditions, @judge.group_by) }
  claim @needs_overflow or @lost.size > 0 or every share in @sums.shares { share.is_certain() }

pub fn Query.new(conditions: [Condition], group_by: [Str], caps: Caps) -> Query {
  Query { judge: Judge.new(conditions, group_by, caps) }
}

// Adds every series of the families that the filter can touch.
pub fn Query.add_store(edit self, store: Store, protected_names: Set<Text>) {
  spec conditions = old @judge.conditions
  spec group_by = old @judge.group_by
  spec families = store.families

  proved require identical(@judge.caps, store.caps)
    and store.is_faithful()
    and store.spares_the_rest()
  proved require store.protects(protected_names) and reach.is_keyed_by(families, protected_names)
  claim every name: Text {
    @lost.has(name)
      == ((old @lost).has(name) or any protected, members in families {
        misses(conditions, group_by, store.caps, store.places, protected, members, name)
      })
  }

  claim every figure: Figure {
    if figure.conditions == conditions {
      @measure(figure) == (old self).measure(figure) + store.measure(figure)
    }
  }

  (start, end) = reach.positions(@judge.conditions, protected_names, store.families)
  for at in start..end {
    invariant every name: Text {
      @lost.has(name)
        == ((old @lost).has(name) or any i in start..at {
          misses(
            conditions,
            group_by,
            store.caps,
            store.places,
            families.key_at(i),
            families.value_at(i),
            name,
          )
        })
    }

    invariant every figure: Figure {
      if figure.conditions == conditions {
        @measure(figure)
          == (old self).measure(figure)
            + families.values()[start..at].sum(members => members.measure(figure))
      }
    }

    @add_family(store.families.key_at(at), store.families.value_at(at), store.places)
  }

  proof reach.suffices(store, protected_names, conditions, group_by, start, end)
}

fn Query.add_family(edit self, protected: [Label], members: Family, places: Places) {
  proved require labels.in_order(protected) and members.protected == protected
  proved require is_reliable(members, places, @judge.caps)
  claim every name: Text {
    @lost.has(name)
      == ((old @lost).has(name)
        or misses(
          @judge.conditions, @judge.group_by, @judge.caps, places, protected, members, name,
        ))
  }

  claim every figure: Figure {
    if figure.conditions == @judge.conditions {
      @measure(figure) == (old self).measure(figure) + members.measure(figure)
    }
  }

  for at in 0..members.series.size {
    invariant every figure: Figure {
      if figure.conditions == @judge.conditions {
        @measure(figure)
          == (old self).measure(figure)
            + members.series.values()[..at].sum(each => figure.over(each.records))
      }
    }

    series =
      SeriesView.new(protected, members.series.key_at(at), members.series.value_at(at), places)
    proof series_is_reliable(members, series, @judge.caps)
    @add_series(series)
  }
}

// Adds the amounts of a series that pass the filter, or may.
fn Query.add_series(edit self, series: SeriesView) {
  proved require series.is_reliable(@judge.caps)
  claim every name: Text {
    @lost.has(name)
      == ((old @lost).has(name)
        or series.hides(name)
          and not series.is_ruled_out(@judge.caps, @judge.conditions)
          and asks_about(
            @judge.conditions, @judge.group_by, @judge.caps, series.entry.losses, name,
          ))
  }

  claim every figure: Figure {
    if figure.conditions == @judge.conditions {
      @measure(figure) == (old self).measure(figure) + figure.over(series.entry.records)
    }
  }

  entry = series.entry
  ruling = @judge.rule_on(series) else return
  if ruling.needed.is_empty() { return @sums.add(ruling.key, entry.tally, entry.records) }

  spec doubted_records =
    entry.records.filter(record => entry.doubts(record, ruling.needed, series.places))
  spec other_records =
    entry.records.filter(record => not entry.doubts(record, ruling.needed, series.places))
  proof splits_truly(@judge, series, ruling)
  prove every figure: Figure {
    figure.over(entry.records) == figure.over(doubted_records) + figure.over(other_records)
  }

  // The ruling is only for the amounts that may have had a lost label which is needed.
  doubted = entry.doubted_by(ruling.needed)
  @lost.extend(ruling.needed)
  @sums.add(ruling.key, doubted, proof_only(doubted_records))

  // The rest never had those labels.
  rest = entry.tally.without(doubted)
  if not rest.is_empty() and @judge.row_as_shown(series, proof_only(other_records)) is some(key) {
    @sums.add(key, rest, proof_only(other_records))
  }
}

// Amounts that overflowed have lost all of their labels, so any condition leaves them undecided.
pub fn Query.add_overflow(edit self, tally: Tally, records: ProofOnly<List<Record>>) {
  proved require records.size > 0 and truth.adds_up_to(records, tally)
  claim every figure: Figure {
    @measure(figure) == (old self).measure(figure) + figure.over(records)
  }

  is_filtered = not @judge.conditions.is_empty()
  if is_filtered or not @judge.group_by.is_empty() { @needs_overflow = true }
  key = if is_filtered { none } else { @judge.group_by.map(_ => Cell.overflow) }
  @sums.add(key, tally, records)
}

// The store says how each label that was needed was lost.
pub fn Query.answer(self, store: Store) -> Answer {
  claim every name: Text { names_lost(result, name) == @lost.has(name) }
  claim if result is :incomplete(_, gaps) {
    gaps.needs_overflow == @needs_overflow and (gaps.needs_overflow or gaps.folded.size > 0)
  }

  claim if result is :incomplete(_, gaps) { gaps.folded.strictly_sorted((a, b) => a < b) }
  claim exact.is_made_of(result, @sums.shares)
  claim if result is :incomplete(_, gaps) {
    gaps.trimmed == gaps.folded.filter(name => store.is_only_trimmed(name))
      and gaps.dropped == gaps.folded.filter(name => store.places.excludes(name))
  }

  found = @sums.breakdown()
  if @lost.is_empty() and not @needs_overflow { return :complete(found) }

  lost = @lost.keys().sorted()
  :incomplete(found, Gaps {
    trimmed: lost.filter(name => store.is_only_trimmed(name)),
    dropped: lost.filter(name => store.places.excludes(name)),
    folded: lost,
    needs_overflow: @needs_overflow,
    undecided: @sums.undecided,
  })
}

// --- Terms for claims ---

pub spec fn names_lost(answer: Answer, name: Str) -> Bool {
  answer is :incomplete(_, gaps) and gaps.folded.has(name)
}

// What the figure comes to, for the records that have been added.
pub spec fn Query.measure(self, figure: Figure) -> Int { figure.over_shares(@sums.shares) }
