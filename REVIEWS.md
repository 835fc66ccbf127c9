# Reviews

## 2027-01-07, after triggers were added (2b66354)

**No bug found.**

### What I tried
- The same drawn history with and without triggers: seven timers of 1us to 7us, many ties, and a clock that jumps both ways. Every status matched, and the ticks differed by exactly the triggers.
- A trigger just below, at and beyond the cap, at the instant of two timers' expiries, before and after a jump back, on the longest interval, before a rearm with a count, and from a handler that then fails or has removed its own timer.
- On the real clock, a handler that always triggers itself. A 100ms timer, another task and a deadline were all on time, to within a millisecond.
- Two million timers, triggered in scattered order, which were delivered in that order. With a million, a scattered trigger or delivery takes about 2us.
- Five million rounds of adding, triggering and removing a timer, with no growth in memory. A handler that captures 50 MB is no slower to deliver.

### For the owner to decide
1. **A timer with a count ignores Refresh.** Add a timer with interval 1s and count 1,000, jump to 300ms and trigger it. It's armed, but the call says no and nothing is delivered. The ticket only names a timer that isn't armed or isn't in the set. A caller may ignore the answer, so the press can be lost unnoticed. This is the open question in NOTES.md.
2. **A bad count can become "forever".** `set.add(1s, handler, count: timers.Count.of(0))` compiles, and the timer has expired 100 times after 100s. README.md warns of this, but nothing stops it.
3. **A loop whose handler always triggers itself, and never sleeps, can only be tested for about a second.** With such a handler, `tasks.within(1s, () => set.run())` passes on the fake clock. With 60.5s, `stet test --thorough` fails the test at 1.3s of simulated time, after 5 million waits. That's the handler of the ticket's case 4, and neither README.md nor NOTES.md mentions the limit.

These are as NOTES.md says, and I don't reopen them: a one-shot whose handler fails is never heard from again, a handler that keeps calling `run` overflows the stack, a jump of 2 hours doesn't wake a wait for an hourly timer, and an interval of `forever` expires.
