# Reviews

## 2027-01-07, after triggers were added (2b66354)

**No bug found.**

### What I tried
- The same drawn history with and without triggers: seven timers of 1us to 7us, many ties, and a clock that jumps both ways. Every status matched, and the ticks differed by exactly the triggers.
- A trigger just below, at and beyond the cap, at the instant of two timers' expiries, before and after a jump back, on the longest interval, before a rearm with a count, and from a handler that then fails or has removed its own timer.
- On the real clock, a handler that always triggers itself. A 100ms timer, another task and a deadline were all on time, to within a millisecond.
- Two million timers, triggered in scattered order, which were delivered in that order. With a million, a scattered trigger or delivery takes about 2us.
- Five million rounds of adding, triggering and removing a timer, with no growth in memory. A handler that captures 50 MB is no slower to deliver.

### For the owner to decide
1. **A timer with a count ignores Refresh.** Add a timer with interval 1s and count 1,000, jump to 300ms and trigger it. It's armed, but the call says no and nothing is delivered. The ticket only names a timer that isn't armed or isn't in the set. A caller may ignore the answer, so the press can be lost unnoticed. This is the open question in NOTES.md.
2. **A bad count can become "forever".** `set.add(1s, handler, count: timers.Count.of(0))` compiles, and the timer has expired 100 times after 100s. README.md warns of this, but nothing stops it.
3. **A loop whose handler always triggers itself, and never sleeps, can only be tested for about a second.** With such a handler, `tasks.within(1s, () => set.run())` passes on the fake clock. With 60.5s, `stet test --thorough` fails the test at 1.3s of simulated time, after 5 million waits. That's the handler of the ticket's case 4, and neither README.md nor NOTES.md mentions the limit.

These are as NOTES.md says, and I don't reopen them: a one-shot whose handler fails is never heard from again, a handler that keeps calling `run` overflows the stack, a jump of 2 hours doesn't wake a wait for an hourly timer, and an interval of `forever` expires.

## 2027-01-07, a second look, from a user's program (1ba4009)

**One bug, in the loop that README.md recommends.** I found none in the package's own calls.

### Bug: the recommended message loop can't be canceled
README.md says to race `wait` against an inbox and then call `deliver`, "as tests/messages.tests does". That file's `serve` is the only example of changing timers from another task, so users will copy it.

- **Input.** Copy `serve`, `Message` and the inbox, unchanged, into a program. Add a 400ms timer whose handler sleeps for 30ms and logs how that ended. Send no message, and call `tasks.within(1s, () => serve(edit set))`.
- **The right answer.** It polls at 400ms and 800ms, and returns at 1s, as `set.run()` does in its place. README.md says that `wait` reports a cancel or a deadline, and it recommends this loop so that a handler's I/O isn't canceled.
- **What it did.** It never returned. From 1s it kept a core busy, using 4.0s of CPU by the time that I killed it at 5s. It also went on running the handler every 400ms, and each of those sleeps ended with `canceled`.
- It's the same with `tasks.cancel_when(() => serve(edit set), () => _ = tasks.sleep(1s))`. On the fake clock, a test of the loop under a deadline fails after 5 million waits.
- If another task closes the inbox at 1s instead, the handlers still work, but the loop keeps a core busy (3.7s of CPU by 5s), where it should sleep or end.

### What else I tried
- Adding the package to a new program and releasing that, with intervals, first delays and counts from the command line: zero, negative and the largest Int.
- Stopping the process for 1.5s in the middle of a counted timer. One signal reported the missed ticks, the beat held, and the signals added up to the count.
- Sets on four cores at once and inside `tasks.isolated`, whose 800,000 ids all differed.
- A scope inside another set's handler, which works. Using the outer set inside the inner scope doesn't compile.
- The fake clock under `simulate`, with repeated stalls, reversals and resumes, and with the largest jumps either way and back.
- Two million each of one-shots that add their successors, failing handlers and new scopes, with no growth in memory. Adding, rearming, disarming and removing two million timers in sorted or reverse order took about ten times as long as 200,000.

### For the owner to decide
1. **A late message can end the program.** In that same loop, add a one-shot of 100ms whose handler works for 100ms and then removes its timer. At 150ms, while the set still has the timer, another task sends `:disarm` for it. The program panics, with exit code 101. README.md does say that `disarm` needs a timer that the set has, but the sender can't check that, and the example doesn't.
2. **A test reports overruns that a real run doesn't.** With an interval of 250us and an idle loop on the fake clock, the first signal has overrun 3, since a test rounds each sleep up to a millisecond. On the real clock, 4,000 expiries gave 4,000 signals. Neither README.md nor NOTES.md mentions it.
3. **A stall can fail a test even with a slow timer.** Add an hourly timer, jump to 1ms before its expiry, stall the clock and call `tasks.within(2h, () => set.wait())`. `stet test --thorough` fails it after 83 simulated minutes and 5 million waits. NOTES.md says that `wait` wakes over and over, but its example is a fast timer.
