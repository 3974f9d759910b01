// An answer's gaps say how each label that it needed was lost.
import totals { Cap, Condition, Totals }
import ./helpers { pairs, record_all }

fn printed(table: Totals, conditions: [Condition], group_by: [Str] = []) -> Text {
  :incomplete(_, gaps) = table.query(conditions, group_by) else panic("it was complete")
  "{gaps}"
}

test "a label that was only trimmed isn't called folded" {
  routes = Cap { name: "route", keep: ["/checkout"], places: 50 }
  var hits = Totals.with_caps(1000, protect: ["service"], general_cap: 20, own_caps: [routes])
  for n in 0..360 {
    hits.record(1, pairs("service=s{n % 3} route=/page{n % 20}"))
  }

  for n in 0..2000 { hits.record(1, pairs("service=s0 route=/junk{n}")) }
  hits.record(1, pairs("service=s0 route=/checkout"))
  hits.list_value("route", "/pay")
  expect printed(hits, [:equals("route", "/pay")])
    == "it needs the trimmed label route, so it may or may not include 1,970 in 1,970 records"
}

test "a label that was trimmed and then folded is called folded" {
  var table = Totals.with_caps(4, general_cap: 2)
  record_all(edit table, ["route=/a zone=x", "route=/b zone=x", "route=/c zone=x"])
  record_all(edit table, ["route=/a zone=y", "route=/d zone=y", "zone=z"])
  expect printed(table, [], ["route", "zone"])
    == "it needs the folded label route and the trimmed label zone"
}

test "labels are in order of name, however they were lost" {
  var table = Totals.with_caps(3, own_caps: [Cap { name: "error", keep: ["timeout"] }])
  record_all(edit table, ["", "id=1", "id=2 error=odd", "error=odd", "id=3"])
  expect printed(table, [:absent("id"), :absent("error")])
    == "it needs the trimmed label error and the folded label id, "
      + "so it may or may not include 31 in 5 records"
}

test "a name with no place is called possibly dropped" {
  var table = Totals.new(10, protect: ["shop"], name_limit: 0)
  record_all(edit table, ["shop=n", "shop=n a=1", "shop=n b=1"])
  expect printed(table, [], ["a", "b"])
    == "it needs the possibly dropped label a and the possibly dropped label b"
}
