// Why allocating and storing keep a space valid.

part of spaces

proof fn adding_an_object(before: Space, after: Space, references: Size, numbers: Size) {
  spec (header, fields) = (before.used, references + numbers)

  require before.is_valid(),
    after.start == before.start,
    after.used == header + 1 + fields,
    after.has_addresses(),
    after.has_room()
  require every index, word in after.words {
    word == if index == header { fields } else { Int(before.word(index)) }
  }

  require every index: Int {
    after.headers.contains(index) == (index == header or before.headers.contains(index))
  }

  require every index: Int {
    after.references.contains(index)
      == (header < index <= header + references or before.references.contains(index))
  }

  require after.newest.address == after.start + word_size * (header + 1),
    after.newest.first == header + 1
  require after.newest.references == references, after.newest.fields == fields

  claim after.is_valid() and after.has_added(before, after.newest.address, references, numbers)

  prove every index in 0..after.used {
    after.word(index)
      == if index < header { Int(before.word(index)) } else if index == header { fields } else { 0 }
  }

  prove after.is_made_of_objects()
}
