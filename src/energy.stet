// The battery and what draws on it. Energy is counted in whole milliwatt-hours, and every cost is
// rounded up.

// The ranges are far beyond any home's, and keep the arithmetic from overflowing.
pub type Watts = Int where 1 <= it <= 5000
pub type Charge = Int where 0 <= it <= 1_000_000_000
pub type Energy = Int where 0 <= it <= 1 << 52
pub type Cores = Int where it >= 1

pub type Span = Duration where it >= 0s

// The owner's rough figures.
pub data Supply {
  stored: Charge,
  reserve: Charge,
  idle: Watts,      // what the computer draws just by being on
  per_core: Watts,  // what each busy core adds to that
}

// How much energy a steady draw takes in this time.
pub fn drawn(watts: Watts, time: Span) -> Energy {
  // A milliwatt-hour is 3,600,000 watt-microseconds. No cost is ever understated.
  claim result * 3_600_000 >= watts * time.micros()
  claim (result - 1) * 3_600_000 < watts * time.micros()

  time.micros().mul_div(watts, 3_600_000, :ceiling) else never
}

// What's left above the reserve after `elapsed` on the battery, during which the cores were busy
// for `busy` between them. It's negative once the battery is into the reserve.
pub fn Supply.spare(self, elapsed: Span, busy: Span) -> Int {
  // In exact watt-microseconds: spending all of the result would still leave the reserve.
  claim (@stored - result) * 3_600_000 - @idle * elapsed.micros() - @per_core * busy.micros()
    >= @reserve * 3_600_000

  // Rounding holds back less than two units.
  claim (@stored - result - 2) * 3_600_000 - @idle * elapsed.micros() - @per_core * busy.micros()
    < @reserve * 3_600_000

  @stored - @reserve - drawn(@idle, elapsed) - drawn(@per_core, busy)
}

// What finishing one job is expected to take from the battery.
pub data Cost {
  // What its busy cores draw.
  processor: Energy,
  // The idle draw until it ends. Jobs that run side by side share this.
  upkeep: Energy,
  // The idle draw for as long as its work would fill every core. This adds up, and takes over from
  // `upkeep` when there are more busy jobs than cores.
  crowding: Energy,
}

// The cost of a job that has `cpu` of processor time to go, and will end in `ends_in`.
pub fn Supply.cost(self, cpu: Span, ends_in: Span, cores: Cores) -> Cost {
  claim result.processor == drawn(@per_core, cpu) and result.upkeep == drawn(@idle, ends_in)
  claim result.crowding == drawn(@idle, cpu).ceil_div(cores)

  Cost {
    processor: drawn(@per_core, cpu),
    upkeep: drawn(@idle, ends_in),
    crowding: drawn(@idle, cpu).ceil_div(cores),
  }
}

test drawn {
  60, 1h    => 60_000
  1, 3600ms => 1
  1, 3601ms => 2
  1, 1us    => 1
  5000, 0s  => 0
}

const supply = Supply { stored: 100_000, reserve: 20_000, idle: 30, per_core: 10 }

test "the idle draw and the busy cores both use up what's spare" {
  expect supply.spare(0s, 0s) == 80_000
  expect supply.spare(1h, 2h) == 30_000
  expect supply.spare(3h, 0s) == -10_000
}

test "a job's cost has its own cores, and the computer's draw meanwhile" {
  expect supply.cost(1h, 2h, 4) == Cost { processor: 10_000, upkeep: 60_000, crowding: 7500 }
}
