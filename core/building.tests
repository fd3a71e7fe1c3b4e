import ./fixtures

test "calls share a description, however it was written" {
  var builder = TableBuilder.new()
  builder.add(0x10, Frame { size: 2, references: [:slot(0), :slot(1)] })
  builder.add(0x20, Frame { size: 2, references: [:slot(1), :slot(0), :slot(1)] })
  builder.add(0x30, Frame { size: 3, references: [:slot(0), :slot(1)] })
  table = builder.build()
  expect table.call_count() == 3 and table.description_count == 2
  expect table.descriptions.bytes.size == 2 * 9 + encoding.padding
  expect table.describe(0x20) == Frame { size: 2, references: [:slot(0), :slot(1)] }
  expect table.has(0x30) and not table.has(0x21) and table.describe(0x21) is none
}

test "a refusal names the call and the reason" {
  var builder = TableBuilder.new()
  builder.add(0xab, Frame { size: 1, references: [:slot(1)] }) catch problem {
    expect "{problem}" == "can't add the call that returns to 0xab: slot 1 is outside the frame"
    return
  }

  expect false
}

test "the largest frame, slot, register and address" {
  last = u32.max_value() - 1
  frame = Frame { size: last + 1, references: [:register(255), :slot(last)] }
  var builder = TableBuilder.new()
  builder.add(0, Frame { size: 0 })
  builder.add(u64.max_value(), frame)
  table = builder.build()
  expect table.describe(u64.max_value()) == frame and table.describe(0) == Frame { size: 0 }
}

test "thousands of calls take a few bytes each" {
  var builder = TableBuilder.new()
  for call in u32(0)..5_000 {
    builder.add(0x40_0000 + 23 * u64(call), Frame { size: 100, references: [:slot(call % 100)] })
  }

  table = builder.build()
  expect table.description_count == 100 and table.byte_size() < 7 * 5_000
  for call in u32(0)..5_000 {
    expect table.describe(0x40_0000 + 23 * u64(call))?.references == [:slot(call % 100)]
  }
}

test "descriptions of both forms are still shared after the builder has grown" {
  var builder = TableBuilder.new()
  for call in u32(0)..1_200 {
    builder.add(u64(call) * 7 % 1_201, Frame { size: 1 + call % 400, references: [:slot(0)] })
  }

  table = builder.build()
  expect table.description_count == 400 and table.call_count() == 1_200
  for call in u32(0)..1_200 {
    expect table.describe(u64(call) * 7 % 1_201)?.size == 1 + call % 400
  }
}

test "a call that came out of order is still found once the highest is removed" {
  var builder = TableBuilder.new()
  for address in [u64(10), 50, 30, 20] { builder.add(address, Frame { size: u32(address) }) }

  expect builder.remove(40, 50) == 1
  expect builder.add(each(u64(10), 20, 30), Frame { size: 0 }) fails BadCall { .. }
  builder.add(50, Frame { size: 10 })
  table = builder.build()
  expect table.call_count() == 4 and table.description_count == 3
}

// With so few numbers, generated calls often share an address or a frame.
type Few = u8 where it < 6
type Change = add(Few, Few, Few) | remove(Few, Few)

// The first few are too small for some slots, and the last two need the long form.
const sizes: List<u32> = [0, 2, 5, 101, 301, 501]

test "it behaves like a Map of frames" (changes: [Change], never_compacts: Bool) {
  var builder = TableBuilder.new(), plain = Map<u64, Frame>()

  // A removal nearly always compacts so small a builder, which would hide what it leaves behind.
  if never_compacts { builder.compacted_size = 1_000 }
  for change in changes {
    match change {
      :add(address, kind, slot) => {
        frame = Frame { size: sizes[kind], references: [:slot(slot)] }
        if slot >= frame.size {
          expect builder.add(address, frame) fails BadCall { problem: :bad_frame(_), .. }
        } else if plain.get(address) is some(earlier) and earlier != frame {
          expect builder.add(address, frame) fails BadCall { problem: :described_twice, .. }
        } else {
          builder.add(address, frame)
          plain[address] = frame
        }
      }
      :remove(first, last) => {
        kept = plain.filter((address, _) => not (first <= address <= last))
        expect builder.remove(first, last) == plain.size - kept.size
        plain = kept
      }
    }

    (table, used) = (builder.build(), Set.of(plain.values()).keys())
    for other in u64(0)..8 { expect table.describe(other) == plain.get(other) }
    expect table.call_count() == plain.size and table.description_count == used.size
    expect table.descriptions.bytes.size
      == used.sum(frame => encoding.encode(frame).bytes.size) + encoding.padding
  }
}

test "what removed calls leave behind doesn't pile up" {
  var builder = TableBuilder.new()
  for call in u32(0)..100 { builder.add(call, Frame { size: call }) }
  for round in u32(1_000)..3_000 {
    builder.add(500, Frame { size: round })
    expect builder.remove(500, 500) == 1
    expect builder.descriptions.all.bytes.size <= 2 * 700 + 100
  }

  expect builder.build().description_count == 100
}

test "a module that's far down a large table is loaded and removed like any other" {
  var builder = TableBuilder.new()
  for call in u64(0)..1_000 { builder.add(10 * call, Frame { size: 1 }) }
  (before, module) =
    (builder.build().save(), fixtures.table_of([Frame { size: 2 }, Frame { size: 3 }]).save())
  base = each(u64(0), 9_000, 9_990)
  builder.load(module, base)
  expect builder.load(module, base + 1) fails BadLoad.described_twice(base + 2)
  expect builder.build().describe(base + 2) == Frame { size: 3 }
  expect builder.remove(base + 1, base + 2) == 2 and builder.build().save() == before
}
