# Notes

## Open questions about the spec
- **What is a grade?** SPEC.md names none. Here it's the lowest of four levels whose deductions
  decide every edge. The levels haven't been tried on people.
- **May a deduction be a "what if"?** SPEC.md speaks of corners, counts and prematurely closed loops.
  The two upper levels also suppose one edge, and follow those same rules to a contradiction. They
  never nest such trials, and never keep a guess.

## Rules that must always hold
1. The answer is one closed loop that never branches or touches itself.
2. Every number equals the count of its cell's fenced sides.
3. I never have to guess: the deductions of my level decide every edge.
4. There's only one answer, so a loop that fits the numbers is the one in the key.
5. The grade is honest: I get the level that I asked for, and the level below can't finish it.
6. Every puzzle has its own key, with exactly the inside shaded, and its page gives nothing away.
