// Why allocating and storing keep a space valid.

part of spaces

proof fn a_new_space_is_valid(space: Space) {
  require space.start % word_size == 0, space == Space { start: space.start }
  claim space.is_valid()

  bits.zeros_are_empty(space.headers)
  unfold space.ends_in_zeros()
  unfold space.is_made_of_objects()
  unfold space.refers_to_objects()
  unfold space.knows_newest()
}

proof fn storing_a_field(before: Space, after: Space, index: Int, word: u64) {
  require before.is_valid(), 0 <= index < before.used, not before.headers.contains(index)
  require not before.references.contains(index) or before.is_reference(word)
  require after == Space { ..before, words: before.words.with_item_at(index, word) }
  claim after.is_valid()

  prove after.ends_in_zeros() by {
    unfold before.ends_in_zeros()
    unfold after.ends_in_zeros()
  }

  prove after.is_made_of_objects() by {
    unfold before.is_made_of_objects()
    unfold after.is_made_of_objects()
  }

  prove after.refers_to_objects() by {
    unfold before.refers_to_objects()
    unfold after.refers_to_objects()
  }

  prove after.knows_newest() by {
    unfold before.knows_newest()
    unfold after.knows_newest()
  }
}

proof fn adding_an_object(before: Space, after: Space, references: Size, numbers: Size) {
  spec (header, fields) = (before.used, references + numbers)

  require before.is_valid(),
    after.start == before.start,
    after.used == header + 1 + fields,
    after.has_addresses(),
    after.has_room()
  require every index, word in after.words {
    word == if index == header { fields } else { Int(before.word(index)) }
  }

  require every index: Int {
    after.headers.contains(index) == (index == header or before.headers.contains(index))
  }

  require every index: Int {
    after.references.contains(index)
      == (header < index <= header + references or before.references.contains(index))
  }

  require after.newest.address == after.start + word_size * (header + 1),
    after.newest.first == header + 1
  require after.newest.references == references, after.newest.fields == fields

  claim after.is_valid() and after.has_added(before, after.newest.address, references, numbers)

  object = after.newest.address
  unfold before.ends_in_zeros()
  prove after.ends_in_zeros() by { unfold after.ends_in_zeros() }
  prove every index in 0..after.used {
    after.word(index)
      == if index < header { Int(before.word(index)) } else if index == header { fields } else { 0 }
  }

  prove after.is_made_of_objects() by {
    unfold before.is_made_of_objects()
    unfold after.is_made_of_objects()
  }

  prove after.refers_to_objects() by {
    prove every index in 0..after.used {
      not after.references.contains(index) or after.is_reference(after.word(index))
    } by {
      unfold before.refers_to_objects()
      prove index >= header or before.is_reference(before.word(index))
    }

    unfold after.refers_to_objects()
  }

  prove after.knows_newest() by { unfold after.knows_newest() }
  prove every i in 0..fields {
    after.field(object + word_size * i) == Field { is_reference: i < references, word: 0 }
  } by {
    prove after.index_for(object + word_size * i) == header + 1 + i
  }

  prove every address: u64 {
    address == object or after.field_count(address) == before.field_count(address)
  }

  prove every address: u64 {
    object <= address or after.field(address) == before.field(address)
  }

  unfold after.has_added(before, object, references, numbers)
}
