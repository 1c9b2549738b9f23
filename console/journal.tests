import ../samples { after_holding, random_game }
import ./fork { Fork }

test "a frame is replayed at any age that the journal has room for, wherever its ring has got to" {
  (earlier, age) = (each(0..5), each(1..=6))
  held = Buttons { bits: 5 }
  start = random_game(1)
  var fork = Fork.of(start), journal = Journal.new(4)
  for _ in 0..earlier + age { fork.advance_noting(held, edit journal) }

  var core = copy after_holding(start, held, earlier).core
  before = copy core
  ending = journal.replay(age, edit core)
  if age <= 4 {
    expect ending == ending_of(before, held) and core == after_frame(before, held)
  } else {
    expect ending is none and core == before
  }
}
