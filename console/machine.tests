import ./assembler { assemble }

fn one_second_of(source: Str) -> List<i16> {
  var machine = Machine.new(assemble(source)), sound = List<i16>()
  for _ in 0..60 {
    machine.advance(Buttons {})
    sound.extend(machine.frame().sound)
  }

  sound
}

test "a tone has its pitch and volume, with no break between frames" {
  sound = one_second_of("set r0, 255\ntone r0, 440")
  expect sound.size == 48_000 and sound.all(sample => sample == 32_640 or sample == -32_640)

  // Half a cycle is 54.5 samples.
  halves = sound.chunks_by(sample => sample).map(half => half.size)
  expect halves.size == 880 and halves.all(size => size == 54 or size == 55)
}

test "no pitch or no volume is silence" {
  expect one_second_of(each("", "tone r0, 440", "set r0, 9\ntone r0, 0")).all(sample => sample == 0)
}

test "a tone that's too high to hear isn't played as a low one, or as a steady level" {
  hertz = each(24_001, 47_560, 48_000, 65_535)
  expect one_second_of("set r0, 255\ntone r0, {hertz}").count(sample => sample != 0) == 0
}

// A cycle takes at least two samples, so 48,000 a second can hold at most 24,000.
test "any tone has its own pitch and volume, or is silent if samples can't hold it" (
  drawn: u16,
  volume: u8,
) {
  hertz = each(drawn, 24_000)
  sound = one_second_of("set r0, {volume}\ntone r0, {hertz}")
  is_heard = 1 <= hertz <= 24_000 and volume > 0
  level = if is_heard { 128 * Int(volume) } else { 0 }
  expect sound.count(sample => Int(sample).abs() != level) == 0
  if is_heard {
    expect sound.chunks_by(sample => sample).size == 2 * Int(hertz)
  }
}

const visit_counter = """
  load r0, save_page + 255
  add r0, 1
  store r0, save_page + 255
  wait
  save
  """

test "a save comes out only in the frame that asks, and the next machine can start from it" {
  var stored = List.filled(256, u8(0))
  for visit in 1..=3 {
    var machine = Machine.with_save(assemble(visit_counter), stored)
    machine.advance(Buttons {})
    expect machine.frame().save is none
    machine.advance(Buttons {})
    stored = try machine.frame().save
    expect stored.size == 256 and stored[255] == visit
    machine.advance(Buttons {})
    expect machine.frame().save is none
  }
}

test "a save of the wrong size is refused" {
  size = each(0, 255, 257)
  expect Machine.with_save(assemble(""), List.filled(size, u8(0))) fails WrongSaveSize { .. }
}

test "a loaded save replaces the data in the save page, and none beside it" {
  game = assemble("data 0xf6ff, 1, 2\ndata 0xf7ff, 3, 4")
  edges = [0xf6ff, 0xf700, 0xf7ff, 0xf800]
  (fresh, loaded) = (Machine.new(game), Machine.with_save(game, List.filled(256, u8(9))))
  expect edges.map(address => fresh.memory()[address]) == [1, 2, 3, 4]
  expect edges.map(address => loaded.memory()[address]) == [1, 9, 9, 4]
}
