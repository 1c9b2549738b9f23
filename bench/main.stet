// Times play and measuring, on the toy game and on the most demanding game that the console allows.
import runahead { Buttons, Machine, Session }
import runahead/games

// It uses every instruction of every frame to change all of the pages, and is three frames late.
const heavy_game = """
  frame:
    set r6, r5
    set r5, r4
    set r4, r3
    input r3
    mul r1, 5
    add r1, r6 + 1
    set r2, 0
    set r7, 0
  scatter:
    store r1, r2
    add r2, 37
    add r7, 1
    jlt r7, 4997, scatter
    set r0, 0  ; These bring the loop to exactly 20,000 instructions.
    set r0, 0
    set r0, 0
    jump frame
  """

fn main() {
  time_game("star catcher, an hour", Machine.new(games.star_catcher(3)), 216_000)
  time_game("heavy game, five minutes", Machine.new(runahead.assemble(heavy_game)), 18_000)
}

fn time_game(title: Str, start: Machine, frames: Size) {
  Console.print("{title}, with four changes of buttons a second")
  recording = List.filled_by(frames, number => Buttons { bits: u8(number / 15 % 3) })

  var session = Session.new(start)
  began = Clock.monotonic()
  session.measure(recording.first_items(3600))
  Console.print(
    "  measuring a minute took {(Clock.monotonic() - began).ms()} ms, for a lead of {session.lead}"
  )

  var ordinary = copy start
  time_play("ordinary play", recording, buttons => {
    ordinary.advance(buttons)
    fingerprint(ordinary.frame().picture)
  })

  var plain = copy start
  time_play("a new copy each frame", recording, buttons => {
    plain.advance(buttons)
    var future = copy plain
    for _ in 0..session.lead { future.advance(buttons) }
    fingerprint(future.frame().picture)
  })

  time_play("a session", recording, buttons => {
    session.advance(buttons)
    fingerprint(session.frame().picture)
  })

  Console.print("  {session.cost}")
}

// The checksum keeps the work from being optimized away, and should match for both ways to run
// ahead.
fn time_play(name: Str, recording: [Buttons], play: fn(Buttons) -> u64) {
  began = Clock.monotonic()
  var checksum = u64(0)
  for buttons in recording { checksum = (checksum *% 31) +% play(buttons) }
  micros = F64((Clock.monotonic() - began).micros()) / F64(recording.size)
  Console.print(
    "  {name.pad_end(22)}{micros.to_fixed(2).pad_start(8)} us a frame  checksum {checksum}"
  )
}

// Reads just the bottom row, so as to add little to the time.
fn fingerprint(picture: [u8]) -> u64 {
  var sum = u64(0)
  for at in picture.size - runahead.screen_width..picture.size by 8 {
    sum = (sum *% 31) +% picture.load_le64(at)
  }

  sum
}
