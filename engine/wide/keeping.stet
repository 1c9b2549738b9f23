// Checks what the lanes guessed and loaded, and keeps the passes before the first wrong one.
part of wide

// Returns the number of instructions that they took.
inline fn Wide.keep_right_passes(
  edit self,
  guessed: RegisterSet,
  forecast: Forecast,
  edit run: Run,
  edit state: State,
  edit memory: Memory,
) -> Fuel {
  spec origin = old run.origin
  proved require origin.world == state.world(memory) and origin.has_guessed(guessed, forecast)
  proved require origin.head == run.head < origin.source.starts.size
  proved require @is_tidy(memory)
    and @follows_program(run)
    and run.accounts_for(0)
    and run.has_given_up(run.waiting)

  claim state.fuel <= old state.fuel and run.resume < origin.source.starts.size
  claim origin.source.finish(run.resume, state.world(memory), state.fuel)
    == origin.source.finish(origin.head, origin.world, old state.fuel)

  spec progress = @progress(run)

  // A loop lists the registers that it may use, and testing that here saves proving it.
  if (run.exposed | run.changed) & ~guessed != 0 {
    (run.passes, run.resume) = (0, run.head)
    return 0
  }

  @check_guesses(forecast, state, proof_only(memory), edit run)
  stale = @log.find_stale_lanes(proof_only(memory))
  run.give_up(stale)
  length = @fit_to_fuel(state.fuel, edit run)
  if run.passes == 0 { return 0 }
  prove every lane in 0..run.passes {
    progress.log.loads_hold(lane, progress.log.memory_after(lane, memory))
  } by {
    fresh_lane_holds(@log, memory, stale, lane)
  }

  prove run.places[run.passes - 1] == run.resume
  proof passes_follow_on(progress, run.passes, run.resume, state.fuel)
  @keep_registers(run, forecast, proof_only(progress), edit state)
  @log.commit(run.passes, proof_only(stale), edit memory)
  state.fuel -= length
  prove state.world(memory) == progress.after(run.passes)
  length
}

// A guess is right if the pass before ended with it. It only matters for a register that some pass
// read before setting it.
inline fn Wide.check_guesses(
  self,
  forecast: Forecast,
  state: State,
  memory: ProofOnly<Memory>,
  edit run: Run,
) {
  proved require are_tidy(@registers, @lines) and run.accounts_for(0)
  proved require run.origin.world == state.world(memory)
    and run.origin.has_guessed(run.exposed, forecast)
  spec progress = @progress(old run)

  claim run.accounts_for(0) and run.passes <= old run.passes
  claim every at in 0..register_count {
    not has_bit(run.exposed, at) or progress.has_right_guesses_for(at, run.passes)
  }

  doubtful = run.exposed & (run.changed | forecast.moving)
  prove every at in 0..register_count, lane in 0..lane_count {
    not has_bit(run.exposed, at)
      or has_bit(doubtful, at)
      or run.origin.guesses[at][lane] == run.origin.world.registers[at]
  }

  each_register(doubtful, (register, done) => {
    invariant every at in 0..done {
      not has_bit(doubtful, at) or progress.has_right_guesses_for(at, run.passes)
    }

    @check_guess(register, state.get(register), forecast.steps[register], edit run)
  })
}

inline fn Wide.check_guess(self, register: Register, first: u16, step: u16, edit run: Run) {
  proved require @lines[register].describes(@registers[register]) and run.accounts_for(0)

  claim run.accounts_for(0) and run.passes <= old run.passes and along(first, step, 0) == first
  claim every lane in 1..run.passes { along(first, step, lane) == @registers[register][lane - 1] }

  (line, start) = (@lines[register], first +% step)
  prove every lane in 1..lane_count { along(first, step, lane) == along(start, step, lane - 1) }
  if line.covers(first_lanes(run.passes)) and line.start == start and line.step == step { return }
  expected = ramp(start, step)
  wrong = lanes_where(lane => @registers[register][lane] != expected[lane])
  run.give_up(wrong <<% 1)
}

// Gives up the passes that wouldn't end within the frame, and returns the length of the rest.
inline fn Wide.fit_to_fuel(self, fuel: Fuel, edit run: Run) -> Fuel {
  proved require run.accounts_for(0)

  claim run.accounts_for(0) and run.passes <= old run.passes
  claim result == sum_of(@lengths, ~u64(0), run.passes) and result <= fuel

  proof sums_first_lanes(@lengths, run.passes, lane_count)
  var length = Int(rows.total(@lengths, first_lanes(run.passes)))
  while length > fuel {
    invariant length == sum_of(@lengths, ~u64(0), run.passes)

    (run.passes, run.resume) = (run.passes - 1, run.head)
    length -= @lengths[run.passes]
  }

  length
}

inline fn Wide.keep_registers(
  self,
  run: Run,
  forecast: Forecast,
  progress: ProofOnly<Progress>,
  edit state: State,
) {
  proved require progress.registers == @registers and progress.marks == @marks(run)
  proved require progress.has_plain_registers(run.passes)
    and progress.origin.has_guessed(run.changed, forecast)
  proved require every at, value in progress.origin.world.registers { state.get(u8(at)) == value }
  spec first = progress.origin.world.registers
  spec goal = progress.after(run.passes).registers

  claim every at, value in goal { state.get(u8(at)) == value }

  last = run.passes - 1
  settled = run.changed & (run.exposed | run.defined)
  each_register(settled, (register, done) => {
    invariant every at in 0..register_count {
      state.get(u8(at)) == if at < done and has_bit(settled, at) { goal[at] } else { first[at] }
    }

    state.put(register, @registers[register][last])
  })

  summed = run.changed & ~settled
  each_register(summed, (register, done) => {
    invariant every at in 0..register_count {
      state.get(u8(at)) == if at >= done and has_bit(summed, at) { first[at] } else { goal[at] }
    }

    state.put(
      register,
      @summed(register, state.get(register), forecast.steps[register], run, progress),
    )
  })
}

// What the last pass to set a register left, plus what each later pass added to its guess.
inline fn Wide.summed(
  self,
  register: Register,
  first: u16,
  step: u16,
  run: Run,
  progress: ProofOnly<Progress>,
) -> u16 {
  proved require progress.registers == @registers and progress.marks == @marks(run)
  proved require not has_bit(run.defined, register)
    and first == progress.origin.world.registers[register]
  proved require every lane in 0..lane_count {
    progress.origin.guesses[register][lane] == along(first, step, lane)
  }

  claim result == progress.after(run.passes).registers[register]

  row = @registers[register]
  var value = first, adders = first_lanes(run.passes)
  spec var from = 0
  setters = adders & @setters_of(register, run)
  prove every lane in 0..lane_count {
    has_bit(setters, lane) == (lane < run.passes and progress.marks.is_set(lane, register))
  }

  if setters != 0 {
    value = row[last_lane(setters)]
    adders &= ~first_lanes(last_lane(setters) + 1)
    spec from = last_lane(setters) + 1
  }

  prove from <= run.passes and value == progress.after(from).registers[register]
  prove from == run.passes or has_bit(adders, from)
  if adders == 0 { return value }
  guesses = ramp(first, step)
  gains = row_of(lane => row[lane] -% guesses[lane])
  proof passes_add_up(progress, register, gains, adders, from, run.passes, lane_count)
  value +% u16.wrap(rows.total(gains, adders))
}
