// The numbers that describe one model of printer. The defaults suit a 58 mm mechanism that runs
// from two lithium cells.

pub module

pub type Micros = Size
pub type Millivolts = u16
pub type Celsius = Int where -273 <= it <= 1000

// No heating time is worked out for a head outside this range.
pub type WorkingCelsius = Celsius where -40 <= it <= 100

pub type Positive = Int where 1 <= it <= 65_535

// Seven levels of any more would leave the warmest dots with no heat at all.
pub type LevelPercent = Int where 0 <= it <= 14

pub data Profile {
  head: Head = Head {},
  battery: Battery = Battery {},
  motor: Motor = Motor {},
  // A reading of the board's clock is less than this far behind the true time. The motor may stall
  // if this is too small, and a larger one prints more slowly.
  clock_tick_micros: Positive = 1,
}

pub data Head {
  // The resistance of one dot's heater.
  ohms: Positive = 176,
  // The energy that blackens a cold dot when the head is at 25 °C. More prints darker.
  microjoules: Positive = 140,
  // Each of the seven levels of warmth takes this share off a dot's heating time.
  percent_per_level: LevelPercent = 6,
  // A printed row loses a quarter of its heat in this time.
  fade_micros: Positive = 2500,
  // The most time that the board takes between two bursts, to measure and latch.
  burst_gap_micros: u16 = 60,
  // Printing pauses at the first temperature, until the head has cooled to the second.
  pause_celsius: WorkingCelsius = 70,
  resume_celsius: WorkingCelsius = 55,
} where resume_celsius < pause_celsius

pub data Battery {
  // The terminal browns out if the battery sags below this.
  floor_millivolts: Positive = 6000,
  // The internal resistance of the pack and its wiring, which grows as the pack ages.
  milliohms: Positive = 500,
  // The most current that the pack may supply.
  max_milliamps: u16 = 3500,
  // The current that's kept back for the motor and the rest of the terminal.
  reserved_milliamps: u16 = 400,
}

pub data Motor {
  // The motor can start at this speed and stop from it, in rows per second. 160 is 20 mm/s.
  start_speed: Positive = 160,
  top_speed: Positive = 640,
  // The rows that it takes to go from one speed to the other, at a steady acceleration.
  ramp_rows: Positive = 16,
} where start_speed <= top_speed
