import ../rules/word { pair, word }

test "the band plays TAP and TAPE as a rising bugle call, a bar each" {
  notes = pair_notes(pair("TAP TAPE"), :player)
  expect notes.map(note => note.pitch) == [63, 68, 72, 63, 68, 72, 75]
  expect notes.map(note => note.start) == [0, 2, 4, 8, 10, 11, 12]
  expect notes.all(note => note.instrument == :trumpet)
  expect notes[6].spot == Spot { side: :player, half: :second, index: 3 }
}

test "the saucer has the same tune an octave lower" {
  notes = pair_notes(pair("TAP TAPE"), :saucer)
  expect notes.map(note => note.pitch) == [51, 56, 60, 51, 56, 60, 63]
  expect notes.all(note => note.instrument == :trombone)
}

test "a word of any size has a note for each letter, and just fills its bar" {
  size = each(1..=longest_word)
  notes = word_notes(word("STRESSED")[..size], :player, :first)
  expect notes.size == size and notes.sum(note => note.length) == ticks_per_bar
}

expect Set.of(word("ETAOINSR").map(degree_of) + word("LDP").map(degree_of)).size == scale.size
