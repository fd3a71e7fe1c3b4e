// Saving tables, and loading and unloading them. The frames and modules are the ticket's.

import codec
import rootmaps { Derived, Frame, Location, Saved, Table, TableBuilder }

const p = Frame {
  size: 3,
  references: [:slot(0)],
  derived: [Derived { pointer: :slot(1), base: :slot(0) }],
}

const q = Frame { size: 1, references: [:register(3)] }
const r = Frame { size: 2, references: [:slot(1)], saved: [Saved { register: 3, slot: 0 }] }
const s = Frame { size: 300, references: [:register(200), :slot(299)] }
const top = u64.max_value()

// It uses every list of a saved frame.
const full = Frame {
  size: 5,
  references: [:slot(0), :register(3)],
  derived: [Derived { pointer: :register(4), base: :register(3) }],
  saved: [
    Saved { register: 0, slot: 4 },
    Saved { register: 15, slot: 3 },
    Saved { register: 16, slot: 2 },
    Saved { register: 255, slot: 1 },
  ],
}

// These were worked out by hand from README.md. They're what version 1 saves, so they have to load
// for ever.
const empty_v1 = "524d41500113000000000000000000e726f856"

const b_v1 = "524d4150013500000000000000"
  + "0300181803000102"
  + "0302080000010200"
  + "020300000100020200"
  + "02ac020000029103d60400"
  + "b4ca6cb4"

const full_v1 = "524d4150013400000000000000"
  + "028001fffeffffffffffffff01020000"
  + "04058180020403041002ff0101020007020907"
  + "61af597e"

fn table_with(calls: [(u64, Frame)]) -> Table {
  var builder = TableBuilder.new()
  for (address, frame) in calls { builder.add(address, frame) }
  builder.build()
}

fn module_a() -> List<u8> { table_with([(0x10, p), (0x24, p), (0x40, q)]).save() }

fn module_b() -> List<u8> { table_with([(0, r), (0x18, p), (0x30, s)]).save() }

test "the bytes are laid out as README.md says" {
  expect codec.hex(table_with([]).save()) == empty_v1
  expect codec.hex(module_b()) == b_v1
  expect codec.hex(table_with([(top, full), (128, full)]).save()) == full_v1
}

test "the bytes don't depend on order, wording or what was removed" {
  wordy = Frame { ..p, references: [:slot(0), :slot(0)] }
  expect table_with([(0x40, q), (0x24, wordy), (0x10, wordy)]).save() == module_a()

  var builder = TableBuilder.new()
  for (address, frame) in [(0x24, s), (0x40, q), (0x10, p)] { builder.add(u64(address), frame) }
  expect builder.remove(0x11, 0x3f) == 1
  builder.add(0x24, p)
  expect builder.build().save() == module_a()
}

test "frames that save many registers don't make the bytes larger than the table" {
  (count, first, step) = each((16, 0, 1), (8, 1, 2), (1, 15, 1), (20, 0, 1), (18, 200, 3))
  var builder = TableBuilder.new()
  for call in 0..1_000 {
    saved = List.filled_by(count, n => Saved { register: u8(first + n * step), slot: u32(n) })
    bits = List.filled_by(10, bit => bit).filter(bit => (call >> bit) & 1 == 1)
    references = bits.map(bit => Location.register(u8(bit)))
    builder.add(u64(5 * call), Frame { size: 20, references, saved })
  }

  table = builder.build()
  expect table.description_count == 1_000 and table.save().size <= table.byte_size()
}
