# Notes

## Open questions about the spec
None.

## Rules that must always hold
1. A timer never has more than one signal pending.
2. No tick is lost or reported twice: a signal's overrun is the expiries since the last delivery minus one, up to the cap.
3. Once I disarm a timer, I hear nothing from it until I rearm it, even if its signal was pending, and even if that was its last.
4. A clock that stalls or runs backward never makes a timer expire, since the set's time stands still while the clock is behind. The expiry of a trigger, or of a first delay of zero, comes from my call, whatever the clock does.
5. A timer is never early and never drifts. No signal comes before it's due, and every regular expiry is due at exactly the time of an arming, plus its first delay, plus whole intervals, however late I take its signals. A trigger's expiry is due at the time of the trigger, and moves or replaces no regular one, even one that's due at the same instant.
6. No timer can starve another, whatever first delays I give and however often I trigger it: signals come in the order that they were posted.
7. A signal runs its own timer's handler, once.
8. A timer with a count never expires more often than that. If I leave it alone, its signals account for exactly that count, each as one plus its overrun, short of the cap.
9. The message loop that README.md recommends returns on a cancel, a deadline or a closed inbox, and starts no handler afterward. It sleeps when it has nothing to do.
10. No message makes that loop panic, or cuts a handler's work short.

## Other rules
- An expiry at exactly the time of a call has already happened. Signals that the clock posts at the same instant come in the order that their timers were added, and ahead of any that a call posts then.
- Expiries beyond the cap, and those of a withdrawn signal, aren't left for the next signal. Those beyond the cap still use up the count.
- In a timer's status, the next expiry and the expiries to come leave out those that its pending signal holds.
- A trigger that's refused doesn't read the clock, so it doesn't move the set's time.
- A signal is taken before its handler runs. So expiries during the handler go to the next signal, and the handler of a last signal finds its timer disarmed. The signal doesn't come again if the handler fails, even if the cause was a cancel during its I/O.
- A handler may call `deliver` or `run`, and the next handler runs inside it, even if that's its own timer's. So a repeating timer whose handler always calls `run` ends up overflowing the stack.
- `wait` lets other tasks run and notices a cancel even when a signal is already pending. `deliver` alone does neither.
- A signal may gain fields, so a pattern that names them all without `..` may stop compiling.
- A `TimerId` is never reused, and means nothing to another set.
- The fake clock can go back 100 years, or forward about 185. Further out, timers still work, but a call of `Clock.monotonic_micros` panics, since that port only allows a span of 285 years.
- An interval or a first delay of `forever` is about 31 years, and expires like any other. For a timer that never expires, disarm it.
