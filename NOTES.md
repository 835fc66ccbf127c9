# Notes

## Open questions about the spec
None.

## Rules that must always hold
1. A timer never has more than one signal pending.
2. No tick is lost or reported twice: a signal's overrun is the expiries since the last delivery minus one, up to the cap.
3. Once I disarm a timer, I hear nothing from it until I rearm it, even if its signal was pending, and even if that was its last.
4. A clock that stalls or runs backward never makes a timer expire. The expiry of a trigger, or of a first delay of zero, comes from my call, whatever the clock does.
5. A timer is never early and never drifts: every due time is exactly the time of an arming, plus its first delay, plus whole intervals, however late I take its signals, and no signal comes before it's due. The one exception is a triggered expiry, which is due at the time of its trigger. The set's time stands still while the clock is behind.
6. No timer can starve another, whatever first delays I give and however often I trigger it: signals come in the order that they were posted.
7. A signal runs its own timer's handler, once.
8. A timer with a count never expires more often than that. If I leave it alone, its signals account for exactly that count, each as one plus its overrun, short of the cap.
9. A trigger never moves a timer's beat: its regular expiries all come just when they would have, even one that's due at the same instant.
10. The message loop that README.md recommends returns on a cancel, a deadline or a closed inbox, and starts no handler afterward. It sleeps when it has nothing to do.
11. No message makes that loop panic, or cuts a handler's work short.

## Other rules
- Without a first delay, it's the interval. Without a count, the timer repeats forever. A negative first delay or a count below one panics, as a zero interval does.
- With a first delay of zero, or a trigger that says yes, the timer has expired when the call returns. Its signal goes behind every signal that's already pending, even those posted at the same instant. If it already has one, that keeps its place and gains an overrun.
- A trigger says no if the timer isn't armed, isn't in the set or has a count. Then nothing happens, and the set doesn't even read the clock.
- Other signals that were posted at the same instant come in the order that their timers were added.
- An expiry at exactly the time of a call has already happened.
- The cap is 2,147,483,647. Expiries beyond it are dropped, and not left for the next signal. They still use up the count, and the due times cover them.
- A timer that has run out is armed until its last signal is taken. It's disarmed by the time that handler runs, and stays in the set.
- A signal is the last if its timer had no expiry to come when it was taken. So a rearm can make a pending signal no longer the last.
- Rearming replaces the interval, first delay and count together. A pending signal stays, with its overruns, its due times and its place in the queue, and later expiries add to it. Those that it already holds don't use up the new count.
- A withdrawn signal's expiries go with it, so a timer that's disarmed and then rearmed counts from nothing.
- While the clock is behind, "now" is the latest time that the set has read: for arming and triggering, for due times and for the time to the next expiry. So after a jump back of a minute, a new timer of 100ms first expires in 60.1s.
- Only an armed timer answers when asked. Its next expiry and its expiries to come leave out those that its pending signal holds.
- A signal is taken before its handler runs. So expiries during the handler go to the next signal.
- A signal doesn't come again if its handler fails, even if the cause was a cancel during the handler's I/O.
- A handler may call `deliver` or `run`, and the next handler runs inside it, even if that's its own timer's. So a repeating timer whose handler always calls `run` ends up overflowing the stack.
- A signal that was pending when the clock was last read stays pending if the clock then goes back. A time that the clock showed only between two readings doesn't count.
- `wait` sleeps for the time that's left, and then looks at the clock again. So a jump of 2 hours doesn't wake a wait for an hourly timer, and while the clock is stalled or behind, it wakes over and over.
- `wait` lets other tasks run and notices a cancel even when a signal is already pending. `deliver` alone does neither.
- A signal may gain fields, so a pattern that names them all without `..` may stop compiling.
- A `TimerId` is never reused, and means nothing to another set.
- The fake clock can go back 100 years, or forward about 185. Further out, timers still work, but a call of `Clock.monotonic_micros` panics, since that port only allows a span of 285 years.
- An interval or a first delay of `forever` is about 31 years, and expires like any other. For a timer that never expires, disarm it.
