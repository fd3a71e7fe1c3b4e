// What a saved table's bytes mean, as README.md says it.

part of modules

pub spec data SavedCall { address: Int, frame: Frame }

// The calls that some bytes hold, in rising order of address, unless the bytes have to be refused.
pub spec fn calls_in(bytes: [u8]) -> [SavedCall]? {
  opaque

  lists = try number_lists.lists_in(try envelopes.body_of(bytes))
  if not is_table(lists) { return none }
  range_list(0, lists[0].size).map(i => SavedCall {
    address: lists[0][..i + 1].sum(),
    frame: frame_in(lists[2..], lists[1][i]),
  })
}

// Why bytes that hold no calls are refused.
pub spec fn problem_with(bytes: [u8]) -> BadLoad {
  if not appears_at(bytes, "RMAP", 0) { return :no_mark }
  if bytes.size > 4 and bytes[4] != 1 { :unknown_version(bytes[4]) } else { :damaged }
}

spec fn is_table(lists: [[u64]]) -> Bool {
  lists.size % 4 == 2
    and are_gaps(lists[0])
    and lists[1].size == lists[0].size
    and (every choice in lists[1] { choice < lists.size / 4 })
    and every i in 0..lists.size / 4 { is_sound_frame(lists[2..], i) }
}

spec fn are_gaps(gaps: [u64]) -> Bool {
  gaps.sum() <= u64.max_value() and every i in 1..gaps.size { gaps[i] > 0 }
}

// In these, `lists` has four for each frame.
spec fn is_sound_frame(lists: [[u64]], index: Int) -> Bool {
  opaque

  0 <= index < lists.size / 4
    and saved_frames.is_frame(lists[4 * index..4 * index + 4])
    and frame_in(lists, index).is_sound()
}

spec fn frame_in(lists: [[u64]], index: Int) -> Frame {
  opaque

  if 0 <= index < lists.size / 4 and saved_frames.is_frame(lists[4 * index..4 * index + 4]) {
    saved_frames.frame_in(lists[4 * index..4 * index + 4])
  } else {
    Frame { size: 0 }
  }
}

spec fn describe(descriptions: [Encoded], lists: [[u64]]) -> Bool {
  every i, description in descriptions {
    is_sound_frame(lists, i)
      and encoding.has_frame_at(description.bytes, 0)
      and encoding.frame_at(description.bytes, 0).means(frame_in(lists, i))
  }
}

proof fn one_more_frame(before: [[u64]], added: [[u64]], after: [[u64]], frame: Frame, count: Int) {
  require before.size == 4 * count, after == before + added, frame.is_sound()
  require saved_frames.is_frame(added), saved_frames.frame_in(added).means(frame)
  claim is_sound_frame(after, count) and frame_in(after, count).means(frame)
  claim every i in 0..count {
    is_sound_frame(after, i) == is_sound_frame(before, i)
      and frame_in(after, i) == frame_in(before, i)
  }

  frames.soundness_is_shared(saved_frames.frame_in(added), frame)
}
