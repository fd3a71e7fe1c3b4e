// A simulated thread that has stopped for a collection.

// The stack grows at its end. Each frame is its slots, and then the return address of the call that
// it's making, so the last word is where the innermost function's call to the collector returns.
pub data Thread { registers: List<u64> = [], stack: List<u64> = [] }

// A word of a thread. Unlike a slot's number, a stack position counts from the start of the stack.
pub type Place = stack(Size) | register(u8)

Place is Shown {
  fn text(self) -> Text {
    match self {
      :stack(position) => "stack word {position}"
      :register(number) => "register {number}"
    }
  }
}

// Adds the frame of a function that's making a call.
pub fn Thread.push_frame(edit self, slots: [u64], return_address: u64) {
  @stack.extend(slots)
  @stack.push(return_address)
}

// Returns the word at a place, which has to exist.
pub inline fn Thread.word(self, place: Place) -> u64 {
  match place {
    :stack(position) => @stack[position]
    :register(number) => @registers[number]
  }
}

// What a walk sees of a thread. Inside the package a place is one number, its position, in which
// the registers come after the stack.
internal data View { stack: [u64], registers: [u64] }

internal inline fn Thread.view(self) -> View { View { stack: @stack, registers: @registers } }

internal spec fn View.size(self) -> Int { @stack.size + @registers.size }

// It's -1 for a place that's past the end of the stack.
internal spec fn View.position_of(self, place: Place) -> Int {
  match place {
    :stack(position) => if position < @stack.size { position } else { -1 }
    :register(number) => @stack.size + number
  }
}

internal inline fn View.place_at(self, position: Size) -> Place {
  claim @position_of(result) == position

  if position < @stack.size { :stack(position) } else { :register(u8(position - @stack.size)) }
}

// It's 0 if there's no such word.
internal spec fn View.word(self, position: Int) -> u64 {
  (if position < @stack.size {
    @stack.get(position)
  } else {
    @registers.get(position - @stack.size)
  }) else 0
}

internal inline fn View.word_at(self, position: Size) -> u64 {
  claim result == @word(position)

  if position < @stack.size { @stack[position] } else { @registers[position - @stack.size] }
}

internal inline fn set_word(edit stack: [u64], edit registers: [u64], position: Size, word: u64) {
  if position < stack.size {
    stack[position] = word
  } else {
    registers[position - stack.size] = word
  }
}
