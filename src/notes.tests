test "the notes run from B0 to A5, with each black key spelled two ways and nothing else" {
  var spellings = List<Text>()
  for octave in -1..=10 {
    for letter in "CDEFGABHcg".chars {
      for accidental in ["", "#", "b", "##", "♭", " "] {
        spellings.push("{letter}{accidental}{octave}")
      }
    }
  }

  by_pitch = spellings.filter_map(text => Note.of(text)).group_by(note => semitones_above_a4(note))
  expect by_pitch.keys().sorted() == List.filled_by(59, i => i - 46)
  rising = List.filled_by(59, i => (by_pitch.get(i - 46) else panic("it's there")).join("/"))
  octave = "C1 C#1/Db1 D1 D#1/Eb1 E1 F1 F#1/Gb1 G1 G#1/Ab1 A1 A#1/Bb1 B1"
  octaves = List.filled_by(5, i => octave.replace("1", "{i + 1}")).join(" ")
  expect "{rising.join(" ")} A#5/Bb5 B5" == "B0 {octaves}"
}

expect Note.of(each("", "4", "A", "A4 ", "A04", "Aé", "é4")) is none

test "any text is read without a panic" (text: Text) { _ = Note.of(text) }

// Another program worked these out, to 50 digits.
test "a target follows from its note, its offset and A4" {
  expect target_hertz("A4", 0, 415.3) == 415.3
  expect target_hertz("C2", 0, 442) == 65.7037
  expect target_hertz("Eb2", 0, 440) == 77.7817
  expect target_hertz("G3", -3.9, 442) == 196.4456
  expect target_hertz("E5", 2, 442) == 663.0172
  expect target_hertz("B0", -30, 390) == 26.8900
  expect target_hertz("A5", 30, 470) == 956.4309
}

// Of all the targets that are allowed, these three come nearest to a half in the fifth place.
test "floating point doesn't round a target the wrong way" {
  expect target_hertz("G#4", 7.3, 402.4) == 381.4199  // 381.419949999999
  expect target_hertz("D2", -28.6, 418.8) == 68.7340  // 68.733950000003
  expect target_hertz("G2", 9.9, 431.2) == 96.5897    // 96.589650000007
}

test "each A4 from 390 to 470 is read, with or without its decimal" {
  for whole in 380..=480 {
    expect read_a4("{whole}") == read_a4("{whole}.0")
    for tenth in 0..10 {
      units = 10 * whole + tenth
      expect read_a4("{whole}.{tenth}")?.units == if 3_900 <= units <= 4_700 { units } else { none }
    }
  }

  expect read_a4(each("442.25", "442.50", "442.", "442,5", "+442", " 442", "4.42e2", "")) is none
}
