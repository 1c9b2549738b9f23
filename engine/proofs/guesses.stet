// Why a pass that starts from guessed registers tells what it would do from the true ones.
import ../../console/cartridge { register_count }
import ../../console/core { instructions_per_frame }
import ../../console/world { World }
import ../blocks { Exit, RegisterSet, Usage }
import ../bulk { Bulk }
import ../steps { after_steps }
import ./pieces { Piece, Source, bulk_cost, extra_passes }

// Whether they only differ in registers, and not in these.
pub spec fn are_alike(real: World, guess: World, registers: RegisterSet) -> Bool {
  real == (World { ..guess, registers: real.registers }) and every at in 0..register_count {
    not has_bit(registers, at) or real.registers[at] == guess.registers[at]
  }
}

// Whether the two still agree, apart from registers that weren't defined, which are as far apart as
// they were.
pub spec fn carries(
  usage: Usage,
  real: World,
  guess: World,
  real_after: World,
  guess_after: World,
) -> Bool {
  are_alike(real_after, guess_after, usage.defined) and every at in 0..register_count {
    has_bit(usage.defined, at)
      or real_after.registers[at]
        == guess_after.registers[at] +% (real.registers[at] -% guess.registers[at])
  }
}

// Whether only the registers that are listed as changed have changed, or are listed as defined.
pub spec fn keeps(usage: Usage, before: World, after: World) -> Bool {
  every at in 0..register_count {
    has_bit(usage.changed, at)
      or (not has_bit(usage.defined, at) and after.registers[at] == before.registers[at])
  }
}

pub spec fn after_link(exit: Exit, world: World) -> World {
  if exit is :computed(jump) { world.put(jump.link, jump.return_to) } else { world }
}

pub spec fn goes_alike(exit: Exit, real: World, guess: World) -> Bool {
  match exit {
    :branch(test, _) => real.get(test.register) == guess.get(test.register)
      and real.get(test.base) == guess.get(test.base)
    :computed(jump) => real.get(jump.base) == guess.get(jump.base)
    else => true
  }
}

pub spec fn has_usage_for(piece: Piece, real: World, guess: World) -> Bool {
  (real_after, guess_after) = (after_steps(real, piece.steps), after_steps(guess, piece.steps))
  linked = after_link(piece.exit, guess_after)
  keeps(piece.usage, guess, linked)
    and if are_alike(real, guess, piece.usage.read) {
      goes_alike(piece.exit, real_after, guess_after)
        and carries(piece.usage, real, guess, after_link(piece.exit, real_after), linked)
    }
}

pub spec fn has_usage(piece: Piece) -> Bool {
  opaque
  every real: World, guess: World { has_usage_for(piece, real, guess) }
}

// A way through a block: the passes that follow the first, and the block that comes next.
pub spec data Way { extra: u16, to: Int }

pub spec fn after_way(piece: Piece, world: World, extra: u16) -> World {
  if piece.bulk is some(bulk) {
    bulk.after(world, extra)
  } else {
    after_link(piece.exit, after_steps(world, piece.steps))
  }
}

pub spec fn cost_of(piece: Piece, extra: u16) -> Int {
  opaque

  claim result >= piece.length

  (extra + 1) * piece.length
}

pub spec fn is_way_of(way: Way, piece: Piece, source: Source, id: Int, world: World) -> Bool {
  if piece.bulk is some(bulk) {
    return bulk_cost(bulk, world) is not none
      and way == Way { extra: extra_passes(bulk, world), to: id + 1 }
  }

  after = after_steps(world, piece.steps)
  way.extra == 0 and match piece.exit {
    :branch(test, target) if test.holds_in(after) => way.to == target
    :fall_through | :branch(_, _) => way.to == id + 1
    :jump(target) | :call(target) => way.to == target
    :computed(jump) => source.starts.get(way.to) == after.get(jump.base) +% jump.offset
    :plain => false
  }
}

proof fn bulk_goes_alike(
  piece: Piece,
  source: Source,
  id: Int,
  bulk: Bulk,
  real: World,
  guess: World,
  extra: u16,
  fuel: Size,
) {
  require piece.is_right(source, id), piece.bulk == bulk, are_alike(real, guess, piece.usage.read)
  require extra <= extra_passes(bulk, guess)
  decreases extra

  spec real_after = bulk.after(real, extra)
  spec guess_after = bulk.after(guess, extra)
  claim keeps(piece.usage, guess, guess_after)
    and carries(piece.usage, real, guess, real_after, guess_after)
  claim goes_alike(piece.exit, real_after, guess_after)
  claim fuel < cost_of(piece, extra)
    or source.finish(id, real, fuel)
      == source.leave(piece.start, piece.end, piece.exit, real_after, fuel - cost_of(piece, extra))

  prove piece.fits(source, id) and piece.is_done_by(bulk, id) and has_usage(piece)
  if extra == 0 {
    prove has_usage_for(piece, real, guess)
  } else {
    bulk_goes_alike(piece, source, id, bulk, real, guess, extra -% 1, fuel)
    (real_before, guess_before) = (bulk.after(real, extra -% 1), bulk.after(guess, extra -% 1))
    prove bulk.is_sound_at(real, extra)
      and bulk.is_sound_at(guess, extra)
      and bulk.is_sound_at(guess, extra -% 1)
    prove real_after == after_steps(real_before, piece.steps)
      and guess_after == after_steps(guess_before, piece.steps)
    prove are_alike(real_before, guess_before, piece.usage.read)
      and has_usage_for(piece, real_before, guess_before)
    prove bulk.count.is_never_over()
    prove cost_of(piece, extra) == cost_of(piece, extra -% 1) + piece.length
    prove fuel < cost_of(piece, extra)
      or source.finish(id, real, fuel)
        == source.finish(id, real_before, fuel - cost_of(piece, extra -% 1))
  }
}

// The true world goes the way that a guessed one does, if they agree on what the block reads.
pub proof fn goes_the_same_way(
  piece: Piece,
  source: Source,
  id: Int,
  way: Way,
  real: World,
  guess: World,
  fuel: Size,
) {
  require piece.is_right(source, id), is_way_of(way, piece, source, id, guess)
  require are_alike(real, guess, piece.usage.read),
    cost_of(piece, way.extra) <= fuel <= instructions_per_frame

  spec real_after = after_way(piece, real, way.extra)
  spec guess_after = after_way(piece, guess, way.extra)
  claim keeps(piece.usage, guess, guess_after)
    and carries(piece.usage, real, guess, real_after, guess_after)
  claim source.finish(id, real, fuel)
    == source.finish(way.to, real_after, fuel - cost_of(piece, way.extra))

  prove piece.fits(source, id)
  if piece.bulk is some(bulk) {
    prove piece.is_done_by(bulk, id) and bulk.is_sound_at(guess, way.extra)
    bulk_goes_alike(piece, source, id, bulk, real, guess, way.extra, fuel)
  } else {
    prove has_usage(piece) and has_usage_for(piece, real, guess)
  }
}
