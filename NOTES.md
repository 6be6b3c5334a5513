# Notes

## Open questions about the spec
- **May a spell run longer than its number of days, and may anything come between two spells?** Here it may run longer, and nothing may come between. A day that fits neither spell starts the seed over.
- **Does a seed count days from before it fell?** Here it doesn't.
- **Should a garden be saved?** The spec doesn't ask for that, so the program touches no file and a game lasts one sitting.

## Rules that must always hold
1. A seed sprouts only when its own patch has met its conditions in order, each for the required whole number of days. When the patch has, it sprouts that very day.
2. A species never changes its trigger during a game.
3. The notebook records only what really happened.
4. My garden can always be finished: each species can be woken with the tools that I have, and none is lost for good.
5. The weather does what the forecast said, the machine does what I booked, and I never have more covers than I inherited.
