# Notes

## Open questions about the spec
None.

## Rules that must always hold
1. A seed sprouts only when its own patch has met its conditions in order, each for the required whole number of days. When the patch has, it sprouts that very day.
2. A species never changes its trigger during a game.
3. The notebook records only what really happened.
4. My garden can always be finished: each species can be woken with the tools that I have, and none is lost for good.
5. The weather does what the forecast said, the machine does what I booked, and I never have more covers than I inherited.
6. The ending comes exactly once, on the first morning when all eight species are established and alive.
7. Each of a morning's important headlines is either shown or counted.
8. No key changes the game while the terminal is too small to show it.
9. Leaving and coming back changes nothing: the same play gives the same garden, notebook and ending, in one sitting or many.
10. A save is only ever replaced whole, and only by later play of that same game or by `--start-over`. That never replaces a good save with a fresh garden until I've seen its question and pressed `y`.
11. The game never says that a garden is saved when it isn't.
12. Once a step is taken back, the garden plays on as if I had never taken it. The same keys then bring the same weather, sproutings and fallen seeds. But `u` never changes a guess, and an ending that has been shown doesn't come again (rule 6).
13. A guess meets no objection exactly when it would have made each seed of its species swell, split and sprout on just the mornings when it did.

## Other rules that a player would notice

### Weather and seeds
- A year is four seasons of 28 days. A season's first week may have a snap of other air, and its last three keep their usual air: mild, hot, mild and cold.
- A patch is wet only on a day when rain or drizzle reaches it.
- Puddlewort always wants a mild wet spell, and Thawbell a cold wet one and then 14 dry days. Of those two triggers, only the first spell's length depends on the garden's number.
- Nothing may come between two spells. A day that breaks a spell starts the seed over, even if it would have suited the spell before.
- A split seed can shrink back to swollen, and that isn't noted as a swelling.

### Plants
- A patch holds one seed or plant of each species, and species don't crowd each other.
- A plant counts dry days only from when it sprouted. The panel's "blooms in" and "seeds in" count only days that aren't cold.
- A plant that reseeds leaves a seed in its own patch. One that wilts leaves none, and it wilts even if its eighth dry day is also the day that it would reseed.
- A species has died out when, on a morning, no patch has a seed or plant of it. The bird drops one seed on the next first day of spring, which may be that same morning. An established species stays established and counted.
- Outside the schedule, `d` says that its day is too late exactly when, with the forecast, bookings and covers as they stand, a plant now in that bed and not under glass would have wilted by that morning. One that would reseed first doesn't count. If no day is free, it says only that.

### Headlines
- `w` stops early for every important headline, shown or not, even after the game is won. For any species, it's important that it becomes established, dies out or is brought by the bird. Until it's established, so is its swelling, splitting, sprouting, reseeding or wilting.
- A plant with three dry days left gets an important warning, unless its species is established and has a seed in some patch that morning. One that's about to reseed is no exception, and the panel still says "wilts in 3d".
- On the morning when the eighth species is established, the dying out of each species that's gone is told, once.
- Thirst warnings get room first, then dying out, then a species' being established, then the other important headlines. A new seed is told after any wilting or reseeding of that morning, as it is in the story, and dying out is told last.
- The count of those left out stays until the next day passes. It stands at the right of the lowest headline that leaves it room, or else above the forecast's legend.

### The notebook
- It opens at the latest important event of a species that isn't established, so the bird's seed of an established one doesn't turn its page.
- A guess is judged only against the records, so a wrong one can fit until an experiment shows it up.
- An objection about sprouting comes first, and only it says how many sproutings the guess explains. Otherwise the objection is about the latest morning with a swelling or splitting that the guess gets wrong. Ties go to the first patch, from A1 to C5, and then to what the seed really did.

### Taking a step back
- After `u`, a cursor that's in the schedule keeps its column, and the notebook is back at the section and line where it was.
- A save from before there was a `u` has no step to take back until a day passes.

### The two questions, and small terminals
- While the terminal is too small, one `q` asks about leaving, whatever was open. Apart from that, its answer, Ctrl-C and Ctrl-L (which only repaints the message), keys are dropped, Ctrl-Z included.
- A player who stays finds the screen as they left it. Only if the question was both asked and answered at full size does the letter or the ending give way to the garden.
- While another terminal has the garden's lock, the question about leaving gives that as its reason, since moving the file away wouldn't help yet. A reason is cut after ten lines.
- The `y` that leaves doesn't save again, so the exit code agrees with what the question said.
- The question about starting over waits behind a small terminal's message and the question about leaving, and Ctrl-L and Ctrl-Z leave it open. Ctrl-C acts even if it's typed before the question is drawn.
- A garden that opens under that question is saved as any opened garden is, so it counts as saved last.

### Saves
- A saved garden opens on the garden's screen, with the cursor out of the schedule and no message showing. A half-written guess is kept, but the pencil is put down, so `e` takes it up again.
- "Saved last" goes by the time when each file was last changed, so a damaged save has its place too.
- Only a name such as `7.garden` or `-7.garden` is a save's, and `07.garden` isn't. If it names anything but a plain file, that's a save that can't be read.
- `--start-over` replaces only what was there when it began, and can't replace a folder that has anything in it.
- An open garden holds a lock on an empty `N.lock` beside its save. That file stays afterward, and blocks nothing.
- With neither XDG_STATE_HOME nor HOME set, saves are out of reach. While they're out of reach, a garden plays with "NOT SAVED".
- If the save at Ctrl-C or a signal fails, the reason is printed, and the program still ends with 130 or by the signal.
- A run that's refused, or has no terminal to play on, changes no save. It may make the folder and the lock's file.
