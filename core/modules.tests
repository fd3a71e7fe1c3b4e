// Reads these lists, under a header and a checksum that are right.
fn read(lists: [List<u64>]) -> Module {
  Module.from_bytes(envelopes.seal(number_lists.to_bytes(lists)))
}

fn one_call(frame: List<List<u64>>) -> List<List<u64>> { [[0x40], [0]] + frame }

const empty_frame: List<List<u64>> = [[0, 0], [], [], []]

test "another tool may word a frame in any way" {
  tidy = one_call([[4, 0b1001, 0, 1], [], [4, 7], [6, 4]])
  wordy = one_call([[4, 0b1000, 1], [3, 1, 0, 0], [7, 4, 7], [6, 4, 4, 4, 6, 4]])
  expect read(wordy).to_bytes() == envelopes.seal(number_lists.to_bytes(tidy))
}

test "a number may be padded, up to ten bytes" {
  zero = concat([List.filled(9, u8(0x80)), [0]])
  expect Module.from_bytes(envelopes.seal(concat([zero, zero]))).addresses.is_empty()
  expect Module.from_bytes(envelopes.seal(concat([[0x80], zero, zero]))) fails :damaged
}

test "lists that are cut short, or that count more than there is" {
  huge = concat([List.filled(9, u8(0xff)), [1]])
  bodies: List<List<u8>> = [[], [0], [0, 0x80], [0, 1], [0, 0, 0], huge, concat([[0], huge])]
  expect Module.from_bytes(envelopes.seal(each(bodies))) fails :damaged
}

test "calls that make no sense" {
  calls: List<List<List<u64>>> = [
    [[5, 0], [0, 0]],  // An address comes twice.
    [[0, 0], [0, 0]],
    [[u64.max_value(), 1], [0, 0]],  // An address has 65 bits.
    [[5], [1]],                      // There's no such frame.
    [[5], [u64.max_value()]],
    [[5], []],
    [[], [0]],
  ]

  expect read(each(calls) + empty_frame) fails :damaged
  expect read([[0, u64.max_value()], [0, 0]] + empty_frame).addresses == [0, u64.max_value()]
}

test "frames that make no sense or are unsound, whether or not a call has them" {
  frames: List<List<List<u64>>> = [
    [[1, 0], [], []],
    [[1], [], [], []],
    [[1 << 32, 0], [], [], []],
    [[1, 1 << 16], [], [], []],
    [[1, 1], [], [], []],
    [[1, 0, 0], [], [], []],
    [[1, 1, 1 << 32], [], [], []],
    [[1, 0], [20], [], []],
    [[1, 0], [256, 0], [], []],
    [[1, 0], [20, 1 << 32], [], []],
    [[1, 0], [], [1 << 33], []],
    [[1, 0], [], [513], []],
    [[2, 0], [], [0], [2]],
    [[2, 0], [], [0], [513, 0]],
    [[2, 0], [], [0], [2, 1 << 33]],
    [[1, 0], [], [2], []],        // A reference is outside the frame.
    [[1, 1, 1], [], [], []],      // So is a saved register.
    [[1, 1, 0], [], [0], []],     // A slot has two roles.
    [[2, 0], [], [], [2, 0]],     // A base isn't a reference.
    [[2, 1, 0], [0, 1], [], []],  // A register is saved twice.
  ]

  expect read(one_call(each([], empty_frame) + each(frames))) fails :damaged
}

test "the largest frame takes no memory for its slots" {
  last = u64(u32.max_value()) - 1
  lists = one_call([[last + 1, 1, last - 1], [255, 0], [511, 2 * last], []])
  expect read(lists).to_bytes() == envelopes.seal(number_lists.to_bytes(lists))
}

// The checksum stops nearly all random damage, so this damages what's under it.
test "any change to the lists is refused, or leaves sound frames" (changes: [(u8, u8)]) {
  lists: List<List<u64>> = [
    [0, 200, 3],
    [0, 1, 0],
    [9, 5, 0, 1],
    [17, 2],
    [6, 7],
    [8, 6],
    [300, 0],
    [],
    [598],
    [],
  ]
  var body = number_lists.to_bytes(lists), frame = Frame { size: 0 }
  for (at, byte) in changes {
    var next = copy body
    next[at % body.size] = byte
    module = Module.from_bytes(envelopes.seal(next)) catch problem {
      expect problem is :damaged
      continue
    }

    body = next
    for description in module.descriptions {
      _ = description.decode(0, edit frame)
      expect frame.normalized() == frame
    }

    expect Module.from_bytes(module.to_bytes()).to_bytes() == module.to_bytes()
  }
}
