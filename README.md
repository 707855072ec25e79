# unwind

Simulated services track which workflows relied on one another's unfinished results, so canceling
one reroutes or unwinds just its dependents, in a safe order.
