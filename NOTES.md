# Notes

## Open questions about the spec
- **Does rearming withdraw a pending signal?** The spec only says that disarming does. Here the signal stays, with its overruns and its place in the queue, and expiries at the new interval add to it. To drop it, disarm first.
- **Do a withdrawn signal's expiries count as "since the last delivery"?** Here they go with the signal, so a timer that's disarmed and then rearmed counts from nothing.
- **What is the cap?** The spec doesn't give it. It's 2,147,483,647, as for Linux's timers.
- **When does a timer expire if it's armed after the clock has run backward?** Here it counts from the latest time that the clock was seen to show, so it's late by as much as the clock is behind. Counting from the low reading would turn the clock's recovery into a burst of false expiries. So after a jump back of a minute, a new timer of 100ms first expires in 60.1s.
- **How soon should `wait` notice that the clock has changed?** Here it sleeps for the time that's left, and then looks again. So a jump of 2 hours doesn't wake a wait for an hourly timer. And while the clock is stalled or behind, it wakes over and over: with a timer of 10ms and a jump back of a day, that's more sleeps than `stet test` can record. Sleeping off the whole gap would leave it that late for a clock that recovers. A fake that also controlled sleeps would mend both, but `Timer.sleep` would no longer keep to the test's time.
- **Should a signal come again if its handler fails?** Here it doesn't, so its ticks are gone, even if the cause was a cancel during the handler's I/O. Keeping them would run the handler again for work that it may have partly done.
- **May a handler call `deliver` or `run`?** Here it may, and the next handler runs inside it, even if that's its own timer's. So a repeating timer whose handler always calls `run` ends up overflowing the stack. The alternative is to panic at the first such call.

## Rules that must always hold
1. A timer never has more than one signal pending.
2. No tick is lost or reported twice: a signal's overrun is the expiries since the last delivery minus one, up to the cap.
3. Once I disarm a timer, I hear nothing from it until I rearm it, even if its signal was pending.
4. A clock that stalls or runs backward never makes a timer expire.
5. A timer is never early and never drifts: it expires at whole intervals from when it was armed, however late I take its signals. The set's time stands still while the clock is behind.
6. A fast timer can't starve a slow one: signals come in the order that they were posted.
7. A signal runs its own timer's handler, once.

## Other rules
- Signals that were posted at the same instant come in the order that their timers were added.
- An expiry at exactly the time of a call has already happened.
- Expiries beyond the cap are dropped, and not left for the next signal.
- A signal is taken before its handler runs. So expiries during the handler go to the next signal.
- A signal that was pending when the clock was last read stays pending if the clock then goes back. A time that the clock showed only between two readings doesn't count.
- `wait` lets other tasks run and notices a cancel even when a signal is already pending. `deliver` alone does neither.
- A `TimerId` is never reused, and means nothing to another set.
- The fake clock can go back 100 years, or forward about 185. Further out, timers still work, but a call of `Clock.monotonic_micros` panics, since that port only allows a span of 285 years.
- An interval of `forever` is about 31 years, and expires like any other. For a timer that never expires, disarm it.
