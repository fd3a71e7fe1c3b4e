// Why entries that share their 64-bit words don't disturb each other.

part of address_maps

spec fn Layout.fits(self, key: u64, value: u64) -> Bool {
  key <= mask_of(@key_bits) and value <= mask_of(@value_bits)
}

spec fn mask_of(bits: BitCount) -> u64 { u64.max_value() >> (64 - bits) }

// Moves a word up by some bytes, or down if that's negative.
spec fn shifted(word: u64, bytes: Int) -> u64 {
  if 0 <= bytes < 8 {
    word <<% (8 * bytes)
  } else if -8 < bytes < 0 {
    word >> (-8 * bytes)
  } else {
    0
  }
}

proof fn shifted_bytes(word: u64, bytes: Int) {
  require -8 <= bytes <= 8
  claim every k in 0..8 {
    byte_of(shifted(word, bytes), k)
      == if 0 <= k - bytes < 8 { byte_of(word, k - bytes) } else { 0 }
  }
}

proof fn merged_bytes(a: u64, b: u64) {
  claim every k in 0..8 { byte_of(a | b, k) == byte_of(a, k) | byte_of(b, k) } by bits
}

proof fn low_bytes_decide(layout: Layout, a: u64, b: u64) {
  require every k in 0..8 { k >= layout.width or byte_of(a, k) == byte_of(b, k) }
  claim a & mask_of(layout.key_bits) == b & mask_of(layout.key_bits) by bits
}

proof fn high_bytes_decide(layout: Layout, a: u64, b: u64) {
  require every k in 0..8 { k < 8 - layout.width or byte_of(a, k) == byte_of(b, k) }
  claim a >> (64 - layout.value_bits) == b >> (64 - layout.value_bits) by bits
}

// A key and its value stay inside their entry, and out of each other's bits.
proof fn fields_are_apart(layout: Layout, key: u64, value: u64) {
  spec high = value <<% (64 - layout.value_bits)

  require layout.fits(key, value)

  claim every k in 0..8 { k < layout.width or byte_of(key, k) == 0 } by bits
  claim every k in 0..8 { k >= 8 - layout.width or byte_of(high, k) == 0 } by bits
  claim (key | shifted(high, layout.width - 8)) & mask_of(layout.key_bits) == key
  claim (high | shifted(key, 8 - layout.width)) >> (64 - layout.value_bits) == value

  (width, key_bits, value_bits) = (layout.width, layout.key_bits, layout.value_bits)
  key_misses_value(key, width, key_bits, value_bits)
  low_bits_ignore(key, shifted(high, width - 8), key_bits)
}

proof fn key_misses_value(key: u64, width: EntryWidth, key_bits: BitCount, value_bits: BitCount) {
  require key_bits + value_bits <= 8 * width, key <= mask_of(key_bits)
  claim shifted(key, 8 - width) >> (64 - value_bits) == 0 by bits
}

proof fn low_bits_ignore(key: u64, other: u64, bits: BitCount) {
  require key <= mask_of(bits), other & mask_of(bits) == 0
  claim (key | other) & mask_of(bits) == key by bits
}

spec fn Layout.is_inside(self, bytes: [u8], at: Int) -> Bool {
  margin <= at and at + @width + margin <= bytes.size <= 1 << 48
}

spec fn Layout.reads(self, bytes: [u8], at: Int, key: u64, value: u64) -> Bool {
  @is_inside(bytes, at)
    and bytes.load_le64(at) & mask_of(@key_bits) == key
    and bytes.load_le64(at + @width - 8) >> (64 - @value_bits) == value
}

spec fn Layout.is_zeros(self, bytes: [u8], at: Int) -> Bool {
  @is_inside(bytes, at) and every i in at..at + @width { bytes[i] == 0 }
}

spec fn Layout.holds(self, entries: [u8], entry: Int, key: u64, value: u64) -> Bool {
  opaque
  @reads(entries, margin + entry * @width, key, value)
}

spec fn Layout.is_blank(self, entries: [u8], entry: Int) -> Bool {
  @is_zeros(entries, margin + entry * @width)
}

spec fn only_differ_in(a: [u8], b: [u8], from: Int, to: Int) -> Bool {
  a.size == b.size and every i in 0..a.size { from <= i < to or a[i] == b[i] }
}

spec fn has_added(before: [u8], after: [u8], at: Int, bits: u64) -> Bool {
  0 <= at <= before.size - 8
    and only_differ_in(before, after, at, at + 8)
    and every k in 0..8 { after[at + k] == before[at + k] | byte_of(bits, k) }
}

proof fn filled(
  layout: Layout,
  before: [u8],
  between: [u8],
  after: [u8],
  at: Int,
  key: u64,
  value: u64,
) {
  require layout.fits(key, value), layout.is_zeros(before, at)
  require has_added(before, between, at, key)
  require has_added(between, after, at + layout.width - 8, value <<% (64 - layout.value_bits))
  claim only_differ_in(before, after, at, at + layout.width)
  claim layout.reads(after, at, key, value)

  (width, high) = (layout.width, value <<% (64 - layout.value_bits))
  fields_are_apart(layout, key, value)

  prove every i in 0..before.size {
    after[i]
      == if at + width - 8 <= i < at + width {
        between[i] | byte_of(high, i - (at + width - 8))
      } else {
        between[i]
      }
  }

  prove only_differ_in(before, between, at, at + width)
  prove only_differ_in(between, after, at, at + width)
  prove every i in at..at + width {
    between[i] == if i < at + 8 { byte_of(key, i - at) } else { 0 }
  }

  prove after.load_le64(at) & mask_of(layout.key_bits) == key by {
    loaded_word_has_bytes(after, at)
    shifted_bytes(high, width - 8)
    merged_bytes(key, shifted(high, width - 8))
    low_bytes_decide(layout, after.load_le64(at), key | shifted(high, width - 8))
  }

  prove after.load_le64(at + width - 8) >> (64 - layout.value_bits) == value by {
    loaded_word_has_bytes(after, at + width - 8)
    shifted_bytes(key, 8 - width)
    merged_bytes(high, shifted(key, 8 - width))
    high_bytes_decide(layout, after.load_le64(at + width - 8), high | shifted(key, 8 - width))
  }
}

proof fn reads_same(layout: Layout, a: [u8], b: [u8], at: Int, key: u64, value: u64) {
  require layout.reads(a, at, key, value), a.size == b.size
  require every i in at..at + layout.width { a[i] == b[i] }
  claim layout.reads(b, at, key, value)

  end = at + layout.width - 8
  low_bytes_decide(layout, a.load_le64(at), b.load_le64(at))
  high_bytes_decide(layout, a.load_le64(end), b.load_le64(end))
}

proof fn apart(layout: Layout, a: [u8], b: [u8], entry: Int, other: Int, key: u64, value: u64) {
  spec at = margin + entry * layout.width

  require other != entry, only_differ_in(a, b, at, at + layout.width)

  claim if layout.holds(a, other, key, value) { layout.holds(b, other, key, value) }
  claim if layout.is_blank(a, other) { layout.is_blank(b, other) }

  there = margin + other * layout.width
  if layout.holds(a, other, key, value) { reads_same(layout, a, b, there, key, value) }
}

// Whether a map's entries are those that `Layout.pack` made.
spec fn AddressMap.has_layout(self, layout: Layout) -> Bool {
  @entry_width == layout.width
    and @key_mask == mask_of(layout.key_bits)
    and @value_shift == 64 - layout.value_bits
}

proof fn get_reads_one_entry(map: AddressMap, layout: Layout, address: u64, key: u64, value: u64) {
  require map.has_layout(layout)
  require layout.holds(
    map.entries,
    entry_of(hash_of(address -% map.lowest, map.seed), map.pilots, map.entry_count),
    key,
    value,
  )
  claim if map.size > 0 and key == address -% map.lowest {
    map.get(address) == value
  } else {
    map.get(address) is none
  }

  unfold layout.holds(
    map.entries,
    entry_of(hash_of(address -% map.lowest, map.seed), map.pilots, map.entry_count),
    key,
    value,
  )
}
