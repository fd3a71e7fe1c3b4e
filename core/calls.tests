test "calls are found whether they came in order, out of order or since a removal" {
  var calls = Calls.new()
  for address in [u64(10), 50, 30, 20] { calls.add(Call { address, start: Size(address) }) }
  calls.remove(40, 50)
  for address in [u64(25), 15] { calls.add(Call { address, start: Size(address) }) }
  for address in [u64(10), 15, 20, 25, 30] { expect calls.get(address) == Size(address) }
  expect calls.count() == 5 and calls.get(each(5, 40, 50)) is none
}
