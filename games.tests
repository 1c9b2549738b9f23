import ./runahead { Button, Buttons, Machine }

fn paddle_column(machine: Machine) -> Int? { machine.frame().picture[31 * 64..].find(0x1f) }

test "the paddle starts to move once the delay is over, and stops at the wall" {
  delay: u8 = each(0, 3, 255)
  (button, step, wall) = each((Button.left, -1, 0), (Button.right, 1, 56))
  var machine = Machine.new(star_catcher(delay))
  for _ in 0..delay {
    machine.advance(Buttons.of([button]))
    expect paddle_column(machine) == 28
  }

  machine.advance(Buttons.of([button]))
  expect paddle_column(machine) == 28 + step
  for _ in 0..40 { machine.advance(Buttons.of([button])) }
  expect paddle_column(machine) == wall
}

test "star catcher assembles with every delay" {
  for delay in 0..=255 {
    expect Machine.new(star_catcher(u8(delay))).frames_played == 0
  }
}

test "a catch chimes and saves the score, and a miss does neither" {
  // The first star falls in column 20.
  steps_left = each(7, 8, 15, 16)
  var machine = Machine.new(star_catcher(0)), scores = List<u8>(), has_chimed = false
  for number in 0..70 {
    machine.advance(if number < steps_left { Buttons.of([:left]) } else { Buttons {} })
    frame = machine.frame()
    if frame.save is some(save) { scores.push(save[0]) }
    if frame.sound[0] != 0 { has_chimed = true }
  }

  if 8 <= steps_left <= 15 {
    expect scores == [1] and has_chimed
  } else {
    expect scores.is_empty() and not has_chimed
  }
}

fn with_score(score: u8) -> Machine {
  Machine.with_save(star_catcher(0), List.filled_by(256, at => if at == 0 { score } else { 0 }))
}

test "a catch with a full score still chimes, and saves 255" {
  var machine = with_score(each(254, 255))
  for number in 0..60 {
    machine.advance(if number < 10 { Buttons.of([:left]) } else { Buttons {} })
  }

  expect (try machine.frame().save)[0] == 255 and machine.frame().sound[0] == 0
  machine.advance(Buttons {})
  expect machine.frame().sound[0] != 0
}

// Steers the middle of the paddle toward the star.
fn chase_star(machine: Machine) -> Buttons {
  star = machine.frame().picture.find(0xfc) else return Buttons {}
  paddle = paddle_column(machine) else return Buttons {}
  Buttons.of([if star % 64 < paddle + 4 { :left } else { :right }])
}

test "from any score, each catch saves one more as far as a byte goes, and never less" {
  for start in 0..=255 {
    var machine = with_score(u8(start)), saved = List<Int>()
    for _ in 0..180 {
      machine.advance(chase_star(machine))
      if machine.frame().save is some(save) { saved.push(save[0]) }
    }

    expect saved == [1, 2, 3].map(catches => min(start + catches, 255))
  }
}
