// What loading promises, both alone and after saving.

part of building

spec fn TableBuilder.has_loaded(self, call: SavedCall, base: u64) -> Bool {
  0 <= base + call.address <= u64.max_value()
    and @frame_for(u64(base + call.address)) is some(kept)
    and kept.means(call.frame)
}

// Whether one of the calls would land on this address, which is taken, and each that would land
// below it finds its address free or with the same description.
spec fn TableBuilder.may_clash_first(self, address: u64, calls: [SavedCall], base: u64) -> Bool {
  @frame_for(address) is not none
    and (any call in calls { base + call.address == address })
    and every call in calls {
      if 0 <= base + call.address < address {
        @frame_for(u64(base + call.address)) is none or @has_loaded(call, base)
      }
    }
}

// Nothing calls this. It's here for its claims, which don't mention the bytes.
pub fn save_and_load(table: Table, edit builder: TableBuilder, base: u64) fails BadLoad {
  claim if every offset: u64 {
    table.frame_for(offset) is none
      or (base + offset <= u64.max_value() and (old builder).frame_for(base + offset) is none)
  } {
    succeeds
  }

  claim succeeds or fails :too_high or fails :described_twice(_)
  claim every offset: u64 {
    if succeeds and table.frame_for(offset) is some(frame) {
      base + offset <= u64.max_value()
        and builder.frame_for(base + offset) is some(kept)
        and kept.means(frame)
    }
  }

  claim every address: u64 {
    builder.frame_for(address) == (old builder).frame_for(address)
      or (address >= base and table.frame_for(address - base) is not none)
  }

  builder.load(table.save(), base)
}
