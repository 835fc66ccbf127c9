// Polls a sensor every 100ms and redraws a gauge every 250ms. One slow redraw holds up the loop,
// and the sensor's next signal says how many polls were missed.
import timers

// A handler can't change the variables around it, so what the handlers share is behind a port.
shared port Panel = Tank

port type Tank { liters: Int = 0, redraws: Int = 0 }

pub fn Tank.fill(edit self, liters: Int) { @liters += liters }

pub fn Tank.level(self) -> Int { @liters }

pub fn Tank.count_redraw(edit self) -> Int {
  @redraws += 1
  @redraws
}

// The tank gains a liter at each tick, whether or not anyone was there to poll it.
fn poll(signal: timers.Signal) {
  if signal.overrun > 0 {
    Console.print("sensor: missed {signal.overrun.with_noun("poll", "polls")}")
  }

  Panel.fill(1 + signal.overrun)
}

fn redraw() {
  Console.print("gauge:  [{"#".repeat(Panel.level()).pad_end(15)}] {Panel.level()} liters")
  if Panel.count_redraw() == 2 { _ = Timer.sleep(420ms) }
}

fn main() {
  with Panel = Tank {} {
    timers.scope(set => {
      sensor = set.add(100ms, (signal, _) => poll(signal))
      gauge = set.add(250ms, (_, _) => redraw())

      // This expires once, and leaves no timer armed, which ends the run.
      set.add(1550ms, count: 1, (_, own_set) => {
        for timer in [sensor, gauge] { own_set.disarm(timer) }
      })

      set.run()
    })
  }
}
