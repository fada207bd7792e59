test "wages are paid in parts, up to what was earned" {
  var wages = Wages()
  wages.earn(100)
  wages.pay(60)
  expect wages.pay(41) fails error.Error { status: 409, .. }
  wages.pay(40)
  expect wages.owed() == 0
}
