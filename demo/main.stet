// Measures a game that's three frames late, and plays it with and without running ahead.
import runahead { Buttons, Machine, Session, screen_height, screen_width }
import runahead/games

const paddle_color = 0x1f
const star_color = 0xfc

fn main() {
  var ordinary = Machine.new(games.star_catcher(delay: 3)), session = Session.new(ordinary)
  session.measure(List.filled(300, Buttons {}))
  Console.print("{session.report}\nlead    {session.lead} frames\n")

  Console.print("frame  held   paddle  paddle, running ahead")
  for number in 0..9 {
    buttons = if 2 <= number < 5 { Buttons.of([:right]) } else { Buttons {} }
    ordinary.advance(buttons)
    session.advance(buttons)
    held = if buttons.has(:right) { "right" } else { "-" }
    late = paddle_column(ordinary.frame().picture)
    Console.print(
      "{number}      {held.pad_end(5)}  {late}      {paddle_column(session.frame().picture)}"
    )
  }

  var saved_score = 0
  for _ in 0..30 * runahead.frames_per_second + 30 {
    session.advance(chase_star(session.frame().picture))

    // A real player would also draw frame.picture, queue frame.sound, and put the save in a file.
    frame = session.frame()
    if frame.save is some(save) { saved_score = save[0] }
  }

  cost = session.cost
  Console.print("\nAfter half a minute of chasing stars, the saved score is {saved_score}.")
  print_picture(session.frame().picture)
  Console.print(
    "{cost.displayed_frames} displayed frames took {cost.emulated_frames} emulated ones."
  )
  Console.print("{cost.resyncs} resyncs copied {cost.pages_copied} pages.")
}

fn paddle_column(picture: [u8]) -> Int {
  (picture.find(paddle_color) else panic("every frame draws the paddle")) % screen_width
}

// A player who steers the middle of the paddle toward the star.
fn chase_star(picture: [u8]) -> Buttons {
  star = picture.find(star_color) else return Buttons {}
  gap = star % screen_width - paddle_column(picture)
  if gap < 3 { Buttons.of([:left]) } else if gap > 4 { Buttons.of([:right]) } else { Buttons {} }
}

// Each character stands for two pixels, one above the other.
fn print_picture(picture: [u8]) {
  for row in 0..screen_height by 2 {
    var line = ""
    for at in row * screen_width..(row + 1) * screen_width {
      line.add(block(picture[at] != 0, picture[at + screen_width] != 0))
    }

    Console.print("|{line}|")
  }
}

table block(is_top_lit: Bool, is_bottom_lit: Bool) -> Str {
  false | false => " "
  true  | false => "▀"
  false | true  => "▄"
  true  | true  => "█"
}
