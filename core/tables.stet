// The table that leads from a return address to the description of its frame. It never changes, and
// building.stet has the builder that makes it.

import ./address_maps { AddressMap }
import ./calls { Call, has_address }
import ./encoding { Encoded }
import ./frames { Frame }
import ./modules { Module, SavedCall }

pub type Table {
  internal readonly descriptions: Encoded,
  // Leads from each return address to a packed `IndexValue`.
  internal readonly index: AddressMap,
  // How many different descriptions the calls have.
  pub readonly description_count: Size,
}
  claim every address: u64 {
    if @index.get(address) is some(value) {
      encoding.has_frame_at(@descriptions.bytes, start_in(value))
        and first_byte_in(value) == encoding.byte_at(@descriptions.bytes, start_in(value))
    }
  }

// Where a call's description starts, and a copy of that description's first byte. That's usually
// the frame's size, so a walk can go on to the next frame without waiting for more.
data IndexValue { start: Size, first_byte: u8 }

inline fn IndexValue.pack(self) -> u64 {
  claim start_in(result) == @start and first_byte_in(result) == @first_byte

  (u64(@start) << 8) | @first_byte
}

inline fn IndexValue.unpack(value: u64) -> IndexValue {
  claim result.start == start_in(value) and result.first_byte == first_byte_in(value)

  IndexValue { start: Int(value >> 8), first_byte: u8.wrap(value) }
}

// What a packed value means, for the claims.
spec fn start_in(value: u64) -> Int { Int(value >> 8) }

spec fn first_byte_in(value: u64) -> u8 { u8.wrap(value) }

// Packs some calls into a table. `all` has their `description_count` descriptions, and no others.
internal fn Table.of(take calls: List<Call>, all: Encoded, description_count: Size) -> Table {
  proved require every call in calls {
    encoding.has_frame_at(all.bytes, call.start) and call.start < all.bytes.size
  }

  claim every call in old calls {
    result.frame_for(call.address) == encoding.frame_at(all.bytes, call.start)
  }

  claim every address: u64 {
    result.frame_for(address) is none or has_address(old calls, address)
  }

  descriptions = all.padded()
  addresses = calls.map(call => call.address)
  values = calls.map(call => {
    IndexValue { start: call.start, first_byte: descriptions.bytes[call.start] }.pack()
  })

  // Making the index takes the most memory, so this goes first.
  drop(calls)
  index = AddressMap.of_lists(addresses, values)
  proof encoding.moving_descriptions(all.bytes, descriptions.bytes)
  Table { descriptions, index, description_count }
}

// The description that a return address has.
pub spec fn Table.frame_for(self, return_address: u64) -> Frame? {
  encoding.frame_at(@descriptions.bytes, try @start_of(return_address))
}

internal spec fn Table.start_of(self, return_address: u64) -> Int? {
  opaque

  claim if result is some(start) { encoding.has_frame_at(@descriptions.bytes, start) }

  start_in(try @index.get(return_address))
}

// A call's frame size, and where its description starts.
internal data FoundCall { frame_size: u32, description: Size }

pub fn Table.call_count(self) -> Size { @index.size }

// The bytes of the descriptions and their index, without the few words of the Table itself.
pub fn Table.byte_size(self) -> Int { @descriptions.bytes.size + @index.byte_size() }

// Returns bytes that `TableBuilder.load` accepts. They depend only on which addresses have which
// descriptions.
pub fn Table.save(self) -> List<u8> {
  claim modules.calls_in(result) is some(calls) and @is_saved_as(calls)

  calls = @index.pairs()
    .map(pair => Call { address: pair.address, start: IndexValue.unpack(pair.value).start })
  Module.of(calls, @descriptions).to_bytes()
}

// Whether these are the table's calls, and no others.
spec fn Table.is_saved_as(self, calls: [SavedCall]) -> Bool {
  (every call in calls {
    0 <= call.address <= u64.max_value()
      and @frame_for(u64(call.address)) is some(frame)
      and call.frame.means(frame)
  })
    and every address: u64 {
      @frame_for(address) is none or any call in calls { call.address == address }
    }
}

pub fn Table.has(self, return_address: u64) -> Bool {
  claim result == (@frame_for(return_address) is not none)
  claim never panics

  @index.get(return_address) is not none
}

// Returns a call's description, with its lists sorted and their repeats dropped.
pub fn Table.describe(self, return_address: u64) -> Frame? {
  claim result == @frame_for(return_address)

  var frame = Frame { size: 0 }
  _ = @descriptions.decode((try @find(return_address)).description, edit frame)
  frame
}

internal inline fn Table.find(self, return_address: u64) -> FoundCall? {
  claim @finds(return_address, result)

  @finish_find(@index.locate(return_address), return_address)
}

internal spec fn Table.finds(self, return_address: u64, found: FoundCall?) -> Bool {
  call = found else return @start_of(return_address) is none
  @start_of(return_address) == call.description
    and call.frame_size == encoding.frame_at(@descriptions.bytes, call.description).size
}

// The second half of `find`, which is given what the index's `start_get` returned.
internal inline fn Table.finish_find(self, entry: Size, return_address: u64) -> FoundCall? {
  claim if entry == @index.locate(return_address) { @finds(return_address, result) }

  proof unfold @start_of(return_address)
  IndexValue { start, first_byte } = IndexValue.unpack(try @index.finish_get(entry, return_address))
  proof encoding.first_byte_is_size(@descriptions.bytes, start)
  if not encoding.is_long(first_byte) {
    return FoundCall { frame_size: first_byte, description: start }
  }

  FoundCall { frame_size: @descriptions.frame_size(start), description: start }
}
