// Adds up the ticks that each of a script's timers has reported.

pub shared port Ticks = Tally

pub port type Tally { by_timer: List<Int> }

pub fn Tally.new(timer_count: Size) -> Tally { Tally { by_timer: List.filled(timer_count, 0) } }

// Returns the timer's total so far.
pub fn Tally.add(edit self, index: Int, ticks: Int) -> Int {
  @by_timer[index] += ticks
  @by_timer[index]
}

pub fn Tally.totals(self) -> List<Int> { @by_timer }
