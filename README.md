# timers

Repeating timers that post signals into a pending queue, and report how many ticks were missed while the program was busy.
