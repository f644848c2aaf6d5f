// The tapes from one file, and where each apartment's rows are on them.
import parallel
import ./tape { Names, Records, Run, Tape }

// An apartment's number is its place in the order of first payments.
pub type ApartmentNumber = u32

// A run of an apartment that already has one.
data Stray { apartment: ApartmentNumber, run: Run }

// `runs` has one for each apartment. That's all of its rows, once the strays have been gathered.
pub type Shelves {
  pub readonly tapes: List<Tape> = [],
  pub readonly runs: List<Run>,
  strays: List<Stray> = [],
}

pub fn Shelves.new(apartment_count: Size) -> Shelves {
  Shelves { runs: List.filled(apartment_count, Run { start: 0, end: 0 }) }
}

inline fn Shelves.tape_of(self, run: Run) -> read Tape { @tapes[Int(run.tape)] }

pub inline fn Shelves.records(self, run: Run) -> Records { @tape_of(run).records(run) }

pub inline fn Shelves.names(self, run: Run) -> Names { @tape_of(run).names_of(run) }

pub inline fn Shelves.prefetch(self, apartment: Size) {
  if @runs.get(apartment) is some(run) { @tape_of(run).prefetch(run) }
}

// Returns the tape's number.
pub fn Shelves.add_tape(edit self, take tape: Tape) -> u32 {
  @tapes.push(tape)
  u32(@tapes.size - 1)
}

// The run isn't empty. A new apartment has the next number.
pub inline fn Shelves.add_run(edit self, apartment: ApartmentNumber, run: Run) {
  if Int(apartment) == @runs.size {
    @runs.push(run)
  } else if @runs[Int(apartment)].end == 0 {
    @runs[Int(apartment)] = run
  } else {
    @strays.push(Stray { apartment, run })
  }
}

// Gives each apartment that has several runs a tape of its own, which `join` makes from them.
pub fn Shelves.gather<E>(edit self, join: pure fn(Shelves, [Run]) -> Tape fails E) {
  var strays = @strays.take()
  parallel.sort_by_int(edit strays, stray => Int(stray.apartment))
  groups = strays.chunks_by(stray => stray.apartment).list()
  joined = parallel.map(groups, group => {
    join(self, [@runs[Int(group[0].apartment)]] + group.map(stray => stray.run))
  })

  for at, tape in take joined {
    end = u32(tape.words.size)
    @runs[Int(groups[at][0].apartment)] = Run { tape: @add_tape(tape), start: 0, end }
  }
}
