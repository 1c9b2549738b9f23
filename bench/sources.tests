import runahead { Buttons, Machine, Session, assemble }

test "each game is as late as it says, plays its tune and saves" {
  (source, delay) = each((caves(), 4), (swarm(), 2), (garden(), 6))
  var session = Session.new(Machine.new(assemble(source))), saves = 0, has_sound = false
  for _ in 0..10 {
    session.advance(Buttons {})
    if session.frame().save is not none { saves += 1 }
    if session.frame().sound[0] != 0 { has_sound = true }
  }

  expect saves == 1 and has_sound

  // Setting up can make the first frame overrun, so the delay is measured after that.
  session.measure_now(Buttons {}, horizon: 7)
  expect session.lead == delay
}
