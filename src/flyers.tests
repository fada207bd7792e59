test "each flyer leaves the bag one way" {
  var ledger = Ledger()
  ledger.issue(10)
  ledger.take_out(4, :delivered)
  ledger.take_out(3, :returned)
  ledger.take_out(2, :lost)
  expect ledger == Ledger { issued: 10, delivered: 4, returned: 3, lost: 2, carried: 1 }
  expect ledger.take_out(2, each(Fate.all)) fails error.Error { status: 409, .. }
}
