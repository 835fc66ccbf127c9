# Notes

## Open questions about the spec
- **Does rearming withdraw a pending signal?** The spec only says that disarming does. Here the signal stays, with its overruns and its place in the queue, and expiries at the new interval add to it. To drop it, disarm first.
- **Do a withdrawn signal's expiries count as "since the last delivery"?** Here they go with the signal, so a timer that's disarmed and then rearmed counts from nothing.
- **What is the cap?** The spec doesn't give it. It's 2,147,483,647, as for Linux's timers.
- **When does a timer expire if it's armed after the clock has run backward?** Here it counts from the latest time that the clock was seen to show, so it's late by as much as the clock is behind. Counting from the low reading would turn the clock's recovery into a burst of false expiries.

## Rules that must always hold
1. A timer never has more than one signal pending.
2. No tick is lost or reported twice: a signal's overrun is the expiries since the last delivery minus one, up to the cap.
3. Once I disarm a timer, I hear nothing from it until I rearm it, even if its signal was pending.
4. A clock that stalls or runs backward never makes a timer expire.
5. A timer is never early and never drifts: it expires at whole intervals from when it was armed, however late I take its signals.
6. A fast timer can't starve a slow one: signals come in the order that they were posted.
7. A signal runs its own timer's handler, once.

## Other rules
- Signals that were posted at the same instant come in the order that their timers were added.
- An expiry at exactly the time of a call has already happened.
- Expiries beyond the cap are dropped, and not left for the next signal.
- A signal is taken before its handler runs. So expiries during the handler go to the next signal, and a signal whose handler fails isn't delivered again.
- A handler may call `deliver` or `run` itself. The next handler then runs inside it, even if that's its own timer's.
- A signal that was pending when the clock was last read stays pending if the clock then goes back. A time that the clock showed only between two readings doesn't count.
- If the clock jumps forward while `wait` is asleep, that's noticed when the sleep ends.
- `wait` lets other tasks run and notices a cancel even when a signal is already pending. `deliver` alone does neither.
- A `TimerId` is never reused, and means nothing to another set.
- The fake clock can go back 100 years, or forward about 185. Further out, timers still work, but a call of `Clock.monotonic_micros` panics, since that port only allows a span of 285 years.
- An interval of `forever` is about 31 years, and expires like any other. For a timer that never expires, disarm it.
