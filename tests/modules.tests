// Saving tables, and loading and unloading them.

import codec
import rootmaps {
  BadCall, BadLoad, BadStack, CopyingHeap, Derived, Frame, Location, Saved, TableBuilder, Thread,
}
import ../core/fixtures { failure_of, table_with }
import ../test/helpers { counts, refusal_of_load }

const top = u64.max_value()

const with_derived = Frame {
  size: 3,
  references: [:slot(0)],
  derived: [Derived { pointer: :slot(1), base: :slot(0) }],
}

const in_register = Frame { size: 1, references: [:register(3)] }

const with_saved = Frame {
  size: 2,
  references: [:slot(1)],
  saved: [Saved { register: 3, slot: 0 }],
}

// It's too large for the short form.
const large = Frame { size: 300, references: [:register(200), :slot(299)] }

// It uses every list of a saved frame.
const with_everything = Frame {
  size: 5,
  references: [:slot(0), :register(3)],
  derived: [Derived { pointer: :register(4), base: :register(3) }],
  saved: [
    Saved { register: 0, slot: 4 },
    Saved { register: 15, slot: 3 },
    Saved { register: 16, slot: 2 },
    Saved { register: 255, slot: 1 },
  ],
}

// These were worked out by hand from README.md. They're what version 1 saves, so they have to load
// for ever.
const empty_v1 = "524d41500113000000000000000000e726f856"

const b_v1 = "524d4150013500000000000000"
  + "0300181803000102"
  + "0302080000010200"
  + "020300000100020200"
  + "02ac020000029103d60400"
  + "b4ca6cb4"

const everything_v1 = "524d4150013400000000000000"
  + "028001fffeffffffffffffff01020000"
  + "04058180020403041002ff0101020007020907"
  + "61af597e"

const edges_v1 = "524d4150013000000000000000"
  + "021010020001"
  + "03ef018080020000021fdc0300"
  + "02f001000210000221de0300"
  + "1bf5d33a"

fn module_a() -> List<u8> {
  table_with([(0x10, with_derived), (0x24, with_derived), (0x40, in_register)]).save()
}

fn module_b() -> List<u8> {
  table_with([(0, with_saved), (0x18, with_derived), (0x30, large)]).save()
}

fn from_hex(text: Str) -> List<u8> { codec.from_hex(text) else panic("it isn't hex") }

fn loaded(bytes: [u8], base: u64) -> TableBuilder {
  var builder = TableBuilder.new()
  builder.load(bytes, base)
  builder
}

test "the bytes are laid out as README.md says" {
  expect codec.hex(table_with([]).save()) == empty_v1
  expect codec.hex(module_b()) == b_v1
  expect codec.hex(table_with([(top, with_everything), (128, with_everything)]).save())
    == everything_v1
}

test "so are the largest frame that has the short form, and one just past it" {
  frames = [(u32(239), u8(15)), (240, 16)].map(((size, register)) => Frame {
    size,
    references: [:slot(size - 1), :register(register)],
    saved: [Saved { register, slot: 0 }],
  })

  expect codec.hex(table_with([(0x10, frames[0]), (0x20, frames[1])]).save()) == edges_v1
}

test "the bytes don't depend on order, wording or what was removed" {
  wordy = Frame { ..with_derived, references: [:slot(0), :slot(0)] }
  expect table_with([(0x40, in_register), (0x24, wordy), (0x10, wordy)]).save() == module_a()

  var builder = TableBuilder.new()
  for (address, frame) in [(0x24, large), (0x40, in_register), (0x10, with_derived)] {
    builder.add(u64(address), frame)
  }

  expect builder.remove(0x11, 0x3f) == 1
  builder.add(0x24, with_derived)
  expect builder.build().save() == module_a()
}

test "frames that save many registers don't make the bytes larger than the table" {
  (count, first, step) = each((16, 0, 1), (8, 1, 2), (1, 15, 1), (20, 0, 1), (18, 200, 3))
  var builder = TableBuilder.new()
  for call in 0..1_000 {
    saved = List.filled_by(count, n => Saved { register: u8(first + n * step), slot: u32(n) })
    bits = List.filled_by(10, bit => bit).filter(bit => (call >> bit) & 1 == 1)
    references = bits.map(bit => Location.register(u8(bit)))
    builder.add(u64(5 * call), Frame { size: 20, references, saved })
  }

  table = builder.build()
  expect table.description_count == 1_000 and table.save().size <= table.byte_size()
}

test "what version 1 saved still loads" {
  expect counts(loaded(from_hex(empty_v1), 0).build()) == (0, 0)

  b = loaded(from_hex(b_v1), 0).build()
  expect counts(b) == (3, 3) and b.describe(0) == with_saved and b.describe(0x18) == with_derived
  expect b.describe(0x30) == large

  table = loaded(from_hex(everything_v1), 0).build()
  expect counts(table) == (2, 1) and table.describe(each(128, top)) == with_everything
}

test "a module's calls land at its base" {
  table = loaded(module_a(), 0x40_0000).build()
  expect counts(table) == (3, 2) and not table.has(0x10) and not table.has(0x40_0000)
  expect table.describe(0x40_0010) == with_derived and table.describe(0x40_0024) == with_derived
  expect table.describe(0x40_0040) == in_register
  expect loaded(module_a(), 0).build().save() == module_a()
}

test "a stack is collected across modules, until one is unloaded" {
  var builder = loaded(module_b(), 0x7f00_0000_0000)
  builder.load(module_a(), 0x50_0000)
  builder.load(module_a(), 0x40_0000)
  table = builder.build()
  expect counts(table) == (9, 4) and table.describe(0x7f00_0000_0030) == large

  var heap = CopyingHeap.new(100)
  (x, y) = (heap.allocate(numbers: 1), heap.allocate(numbers: 1))
  heap.store(x, 42)
  heap.store(y, 7)
  registers: List<u64> = [0, 0, 0, 5]
  stack: List<u64> = [x, x + 800, x, 0x40_0010, 9, 0x40_0040, y, 0, 0x7f00_0000_0000]
  var threads = [Thread { registers, stack }]
  heap.collect(table, edit threads)
  moved = copy threads[0]
  (new_x, new_y) = (moved.stack[0], moved.stack[6])
  expect moved.stack == [new_x, new_x + 800, x, 0x40_0010, 9, 0x40_0040, new_y, 0, 0x7f00_0000_0000]
  expect new_x != x and heap.load(new_x) == 42 and new_y != y and heap.load(new_y) == 7
  expect moved.registers == registers

  expect builder.remove(0x7f00_0000_0000, 0x7f00_0000_0030) == 3
  var without_b = loaded(module_a(), 0x40_0000)
  without_b.load(module_a(), 0x50_0000)
  later = builder.build()
  expect counts(later) == (6, 2) and later.save() == without_b.build().save()
  expect heap.collect(later, edit threads) fails BadStack {
    return_address: 0x7f00_0000_0000,
    problem: :unknown_return_address,
    ..,
  }

  expect threads[0] == moved and heap.load(new_x) == 42 and heap.load(new_y) == 7

  heap.collect(table, edit threads)
  expect threads[0].stack[0] != new_x and heap.load(threads[0].stack[0]) == 42
  builder.load(module_a(), 0x7eff_ffff_fff0)
  expect builder.build().describe(0x7f00_0000_0000) == with_derived
    and table.describe(0x7f00_0000_0000) == with_saved
}

test "modules may share a call, but not give it two descriptions" {
  var builder = loaded(module_a(), 0x40_0000)
  expect builder.load(module_b(), 0x40_0028) fails :described_twice(0x40_0040)
  expect builder.load(module_b(), 0x40_0010) fails :described_twice(0x40_0010)
  expect counts(builder.build()) == (3, 2) and not builder.build().has(0x40_0028)

  builder.load(module_b(), 0x3f_fff8)
  expect counts(builder.build()) == (5, 4)
  expect builder.remove(0x40_0010, 0x40_0010) == 1
    and builder.build().describe(0x40_0024) == with_derived
}

test "a range may take parts of several modules" {
  bytes = table_with(List.filled_by(10, call => {
    (u64(16 * call), Frame { size: u32(call + 1), references: [:slot(0)] })
  })).save()

  var builder = TableBuilder.new()
  for base in [u64(0x2_0000), 0, 0x1_0000] { builder.load(bytes, base) }
  expect builder.remove(0x90, 0x2_0000) == 12 and counts(builder.build()) == (18, 10)
  expect builder.remove(0x2_0090, top) == 1 and counts(builder.build()) == (17, 9)

  expect builder.add(0x2_0080, Frame { size: 50 }) fails BadCall { problem: :described_twice, .. }
  builder.add(0x2_0090, Frame { size: 50 })
  expect builder.load(bytes, 0x2_0000) fails :described_twice(0x2_0090)
  builder.load(bytes, 0x1_0000)
  expect counts(builder.build()) == (28, 11)
}

test "a load sees the calls from before a removal, and those since in any order" {
  (a, b) = (Frame { size: 1 }, Frame { size: 2 })
  var builder = TableBuilder.new()
  for address in [u64(0x10), 0x30, 0x90] { builder.add(address, a) }
  expect builder.remove(0x90, 0x90) == 1
  for address in [u64(0x40), 0x20] { builder.add(address, a) }

  bytes = table_with([(0, b), (0x10, b)]).save()
  for base in [u64(0x10), 0x20, 0x30, 0x40] {
    expect builder.load(bytes, base) fails BadLoad.described_twice(base)
  }

  builder.load(bytes, 0x18)
  expect builder.build().call_count() == 6 and builder.remove(0x18, 0x30) == 4
  expect builder.build().save() == table_with([(0x10, a), (0x40, a)]).save()
}

test "addresses don't wrap" {
  var builder = TableBuilder.new()
  expect builder.load(module_a(), top - 0x3f) fails :too_high
  expect counts(builder.build()) == (0, 0)
  builder.load(module_a(), top - 0x40)
  expect builder.build().describe(top) == in_register

  expect builder.remove(top, 0) == 0 and builder.remove(0, top) == 3
  empty = builder.build()
  expect counts(empty) == (0, 0) and empty.save() == table_with([]).save()
  builder.load(empty.save(), top)
  expect counts(builder.build()) == (0, 0)
}

test "bytes that were cut short, added to or changed are refused" {
  var builder = loaded(module_a(), 0x40_0000)
  (b, before) = (module_b(), builder.build().save())
  for size in 0..4 { expect builder.load(b[..size], 0) fails :no_mark }
  for size in 4..b.size { expect builder.load(b[..size], 0) fails :damaged }
  expect builder.load(b + [0], 0) fails :damaged

  for at in 0..b.size {
    for byte in u8(0)..=255 {
      if byte == b[at] { continue }
      var changed = copy b
      changed[at] = byte
      wanted: BadLoad = if at < 4 {
        :no_mark
      } else if at == 4 {
        :unknown_version(byte)
      } else {
        :damaged
      }

      expect refusal_of_load(edit builder, changed, 0) == wanted
    }
  }

  expect builder.build().save() == before and counts(builder.build()) == (3, 2)
}

test "bytes that are written by hand load, unless their frame is unsound" {
  header = "524d4150" + "01" + "1c00000000000000" + "0140" + "0100"
  var builder = loaded(from_hex(header + "020100" + "00" + "0107" + "00" + "98689113"), 0)
  expect builder.load(
    from_hex(header + "020100" + "00" + "0102" + "00" + "dd9ce66e"),
    0x100,
  ) fails :damaged
  expect counts(builder.build()) == (1, 1) and builder.build().describe(0x40) == in_register
}

test "the first refusal that applies is the one that's given" {
  var builder = TableBuilder.new(), bytes = module_b()
  builder.add(top - 0x2f, in_register)
  expect builder.load(bytes, top - 0x2f) fails :too_high
  bytes.push(0)
  expect builder.load(bytes, top - 0x2f) fails :damaged
  bytes[4] = 2
  expect builder.load(bytes, top - 0x2f) fails :unknown_version(2)
  bytes[0] = 0
  expect builder.load(bytes, top - 0x2f) fails :no_mark
  expect "{BadLoad.described_twice(0xab)}"
    == "can't load the bytes: 0xab already has a different description"
}

test "a refusal says why" {
  var builder = TableBuilder.new()
  (start, bytes) = ("can't load the bytes: ", from_hex(edges_v1))
  var newer = copy bytes
  newer[4] = 2
  expect failure_of(() => builder.load([], 0)) == "{start}they aren't a saved table"
  expect failure_of(() => builder.load(newer, 0)) == "{start}their version, 2, isn't known"
  expect failure_of(() => builder.load(bytes[..bytes.size - 1], 0)) == "{start}they're damaged"
  expect failure_of(() => builder.load(bytes, top - 0x1f))
    == "{start}a call would land above the highest address"
}

// With so few numbers, generated modules often overlap, and some don't fit below the top.
type Few = u8 where it < 6
type Step = add(Few, Few) | load(List<(Few, Few)>, Few) | remove(Few, Few)

fn frame_of(kind: Few) -> Frame {
  [with_derived, in_register, with_saved, large, with_everything, Frame { size: 0 }][kind]
}

// What README.md says that a load does to a Map of frames.
fn plain_load(edit plain: Map<u64, Frame>, module: Map<u64, Frame>, base: u64) -> BadLoad? {
  if module.any((address, _) => address.checked_add(base) is none) { return :too_high }
  for address in module.keys().sorted() {
    if plain.get(base + address) is some(earlier) and earlier != module[address] {
      return :described_twice(base + address)
    }
  }

  for address, frame in module { plain[base + address] = frame }
  none
}

test "a builder behaves like a Map of frames" (steps: [Step], is_at_top: Bool) {
  lowest = if is_at_top { top - 7 } else { 0 }
  var builder = TableBuilder.new(), plain = Map<u64, Frame>()
  for step in steps {
    match step {
      :add(offset, kind) => if not plain.has(lowest + offset) {
        builder.add(lowest + offset, frame_of(kind))
        plain[lowest + offset] = frame_of(kind)
      }
      :load(calls, offset) => {
        module = Map.of(calls, ((address, kind)) => (u64(address), frame_of(kind)))
        bytes = table_with(module.into_list()).save()
        expect refusal_of_load(edit builder, bytes, lowest + offset)
          == plain_load(edit plain, module, lowest + offset)
      }
      :remove(from, to) => {
        (first, last) = (lowest + from, lowest + to + 2)
        kept = plain.filter((address, _) => not (first <= address <= last))
        expect builder.remove(first, last) == plain.size - kept.size
        plain = kept
      }
    }

    table = builder.build()
    expect counts(table) == (plain.size, Set.of(plain.values()).size)
    expect plain.all((address, frame) => table.describe(address) == frame)
    expect table.save() == table_with(plain.into_list()).save()
  }
}
