# Notes

## Open questions about the spec
- **Does rearming withdraw a pending signal?** The spec only says that disarming does. Here the signal stays, with its overruns and its place in the queue, and expiries at the new interval add to it. To drop it, disarm first.
- **Do a withdrawn signal's expiries count as "since the last delivery"?** Here they go with the signal, so a timer that's disarmed and then rearmed counts from nothing.
- **What is the cap?** The spec doesn't give it. It's 2,147,483,647, as for Linux's timers.
- **When does a timer expire if it's armed after the clock has run backward?** Here it counts from the latest time that the clock was seen to show, so it's late by as much as the clock is behind. Counting from the low reading would turn the clock's recovery into a burst of false expiries.

## Rules that must always hold
1. A timer never has more than one signal pending.
2. No tick is lost or reported twice: a signal's overrun is the expiries since the last delivery minus one, up to the cap.
3. Once I disarm a timer, I hear nothing from it until I rearm it, even if its signal was pending.
4. A clock that stalls or runs backward never makes a timer expire.
5. A timer is never early and never drifts: it expires at whole intervals from when it was armed, however late I take its signals.
6. A fast timer can't starve a slow one: signals come in the order that they were posted.
7. A signal runs its own timer's handler, once.
