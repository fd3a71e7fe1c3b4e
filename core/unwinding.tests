import ./fixtures { table_of }
import ./frames { Frame }
import ./threads { Thread }

const sizes: List<u32> = [0, 1, 2, 5, 300]

// The plain version takes one step at a time.
fn plain_unwind(table: Table, stack: [u64]) -> List<Size> {
  var frames = List<Size>(), end = stack.size
  while end > 0 and table.find(stack[end - 1]) is some(call) and call.frame_size < end {
    frames.push(call.description)
    end -= call.frame_size + 1
  }

  frames
}

fn compare(threads: [Thread], segment_words: Size) {
  table = table_of(sizes.map(size => Frame { size }))
  guesses = Guesses.new(table, threads.map(thread => thread.view()), segment_words)
  var frames = List<Size>()
  for index, thread in threads {
    guesses.unwind(table, index, thread.stack, edit frames)
    expect frames == plain_unwind(table, thread.stack)
  }
}

// The return addresses are 1 to 5, so most of these words look like one.
type Word = u8 where it < 7
type Short = Int where 1 <= it <= 20
type Choice = Int where 0 <= it < 5

test "any words unwind as they do one step at a time" (stacks: [List<Word>], segment_words: Short) {
  compare(stacks.map(stack => Thread { stack: stack.map(word => u64(word)) }), segment_words)
}

test "so do sound stacks whose slots look like return addresses" (
  stacks: [List<(Choice, Word)>],
  segment_words: Short,
) {
  threads = stacks.map(calls => {
    var thread = Thread {}
    for (choice, word) in calls {
      thread.push_frame(List.filled(sizes[choice], u64(word)), u64(choice + 1))
    }

    thread
  })

  compare(threads, segment_words)
}
