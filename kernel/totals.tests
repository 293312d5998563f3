fn ledger_of(totals: [(Str, List<F64>)]) -> Ledger {
  var declared = Declarations.new()
  for (name, edges) in totals { declared.add(name, edges) }
  Ledger.new(declared)
}

fn two_totals() -> Ledger { ledger_of([("rate", []), ("growth", [2.0])]) }

test "a child inherits a snapshot, and passes up only its own values" {
  var parent = two_totals()
  parent.add("rate", 1.0, 0)
  var child = parent.fork()
  parent.add("rate", 2.0, 0)
  child.add("rate", 4.0, 0)
  child.add("growth", 8.0, 0)
  expect parent.totals.read("rate").sum == 3.0 and child.totals.read("rate").sum == 5.0
  expect parent.totals.read("growth").bands == [0, 0]

  parent.merge(child.own)
  expect parent.totals.read("rate").sum == 7.0 and parent.totals.read("growth").bands == [0, 1]
}

test "a refused add changes no total" {
  var ledger = two_totals()
  expect ledger.add("rate", F64.nan(), 0) fails :not_finite("rate")
  expect ledger.add("rates", 1.0, 0) fails :undeclared("rates")
  expect ledger.totals.read("rates") fails :undeclared("rates")
  expect ledger.totals == two_totals().totals and ledger.own.get(0).value.read(1).count == 0
}

fn rate_after(values: [(F64, Int)]) -> Totals {
  var ledger = two_totals()
  for (value, tag) in values { ledger.add("rate", value, tag) }
  ledger.totals
}

test "totals are equal whatever order they were declared in" {
  var other = ledger_of([("growth", [2.0]), ("rate", [])])
  other.add("rate", 1.0, 3)
  expect other.totals == rate_after([(1.0, 3)])
  expect ledger_of([("rate", [-0.0])]).totals == ledger_of([("rate", [0.0])]).totals
}

test "totals with other names or edges aren't equal" {
  other = each(
    ledger_of([("rate", [])]),
    ledger_of([("rate", []), ("Growth", [2.0])]),
    ledger_of([("rate", []), ("growth", [3.0])]),
    ledger_of([("rate", [2.0]), ("growth", [])]),
  )
  expect other.totals != two_totals().totals and two_totals().totals != other.totals
}

test "totals are equal exactly when every reading is" {
  totals = rate_after([(-1.0, 0), (1e-300, 0), (4.0, 0)])
  expect totals == rate_after([(-1.0, 0), (2e-300, 9), (4.0, 0)])
  expect totals != rate_after([(-1.0, 0), (1.0, 0), (4.0, 0)])
  expect totals != rate_after([(-1.0, 0), (1e-300, 0), (4.0, 1)])
  expect totals != rate_after([(-1.0, 0), (4.0, 0)])
}
