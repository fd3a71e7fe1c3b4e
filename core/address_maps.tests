fn AddressMap.new(values: Map<u64, u64>) -> AddressMap {
  AddressMap.of_lists(values.keys(), values.values())
}

test "it agrees with a Map" (pairs: [(u64, u64)], others: [u64]) {
  plain = Map.of_pairs(pairs)
  map = AddressMap.new(plain)
  expect map.size == plain.size
  expect map.pairs().map(pair => (pair.address, pair.value)).sorted() == plain.into_list().sorted()
  for address in plain.keys() + others {
    expect map.get(address) == plain.get(address)

    // A field that was cut short would confuse addresses that differ in one bit.
    for bit in 0..64 {
      near = address ^ (u64(1) << bit)
      expect map.get(near) == plain.get(near)
    }
  }
}

test "an empty map finds nothing" {
  expect AddressMap.new(Map()).get(each(0, 1, u64.max_value())) is none
}

test "keys and values of every width" {
  key = u64.max_value() >> each(0..64)
  value = each(u64(0), 7, 255, 256, 1 << 32, 1 << 56, u64.max_value())
  map = AddressMap.new(Map.of_pairs([(u64(0), u64(1)), (key, value)]))
  expect map.get(0) == 1 and map.get(key) == value and map.get(key +% 1) != 2
}

test "addresses at even steps, in two distant clusters" {
  step = each(u64(2), 16, 4096, 1 << 32)
  var plain = Map<u64, u64>()
  for i in u64(0)..2_000 {
    plain[0x40_0000 + i * step] = i
    plain[0x7fff_0000_0000 + i * step] = i + 2_000
  }

  map = AddressMap.new(plain)
  for address, value in plain {
    expect map.get(address) == value and map.get(address + 1) is none
  }
}

test "a seed that leaves a bucket with no pilot is replaced" {
  // This was worked out by running the hash backward, so that no pilot parts it from 0.
  twin: u64 = 0x9586_a7cf_80c2_42e9
  map = AddressMap.new(Map.of_pairs([(u64(0), u64(1)), (twin, 2)]))
  expect map.seed != 0 and map.get(0) == 1 and map.get(twin) == 2
}
