# The Drizzle Machine

This is a puzzle game for the terminal. You inherit a bare plot and a weather machine that makes only drizzle. Eight kinds of seed lie in the soil, and each is waiting for its own run of weather, such as a cold wet spell followed by two dry weeks. That run is called its trigger. Your job is to find each trigger by experiment, and to keep the flowers alive until they drop seeds of their own.

Each garden has a number, which decides its triggers and its weather. Build the game, and then start it in one of these ways:

    stet build
    tmp/main                            # the garden that was saved last, or else a new one
    tmp/main --new                      # a new garden, with new triggers
    tmp/main --garden 7                 # garden 7, from its save if it has one
    tmp/main --garden 7 --start-over    # garden 7 afresh, asking first if it has a good save
    tmp/main --list                     # the saves, the last saved first

It needs a UTF-8 terminal of at least 80 by 24, and on a smaller one you can only quit.

## A first garden
This example needs a garden 7 that you haven't played. If you have, add `--start-over` and answer `y`, which replaces that save.

1. Run `tmp/main --garden 7`. Read the last keeper's letter, and press Enter. The plot has three beds, A to C, of five patches each, and you're on patch B3.
2. Press `d` 14 times. That books two weeks of drizzle for bed B.
3. Press `w` to wait for news. It stops at Spring 6, with "Striped seed swelled in B1, B4 and B5."
4. Press `w` again. It stops at Spring 8, with "Button daisy sprouted in B2 and B5."
5. Press `w` twice more. You reach Spring 13, with "Puddlewort sprouted in B2 and B5."
6. Press `n`. The notebook opens at Puddlewort, with the days before those two seeds sprouted. They were mild (`m`) or cold (`c`), and always wet (`≈`) and sunny (`*`):

       Y1 Spr 13 ×2           mmcccccmmmmm          ≈≈≈≈≈≈≈≈≈≈≈≈          ************

7. Press `n` to close the notebook, and then `q` and `y` to leave. `tmp/main --list` now has the line `7  Spring 13, year 1  established 0/8`.

To learn which of those days mattered, try again on another bed with one thing changed.

## How to play
Each day, a patch is cold, mild or hot, dry or wet, and sunny or shady. You have three ways to change that.

- **Drizzle** wets one bed a day. You can book it four weeks ahead, in the schedule beneath the forecast.
- **Glass** makes a patch a step warmer, and keeps all water off. You have three of these covers.
- **Shade cloth** makes a patch a step cooler, and shady. You have three of these too, and they fit over glass.

A trigger is one to three spells, and a spell is some days in a row of one kind of weather. A seed sprouts after its last spell. If more spells are still to come, it swells (`o`) after its first and splits (`Ø`) after its second, so a seed with only one spell sprouts without ever swelling. It shrinks again on a day that doesn't suit it. Until a species first sprouts, you know it only by the look of its seed, such as "Striped seed".

The notebook lines up the days before each swelling, splitting and sprouting, and shows what they have in common. It also tells each species' story. You can pencil in a guess at a trigger, and the notebook will say whether its records bear the guess out, or give an objection.

A plant grows on days that aren't cold. It blooms after 8 of them and reseeds after 20, but 8 dry days in a row kill it. Two species are common, three scarce and three rare. A species is established once it has reseeded, or for the rare ones, once it has done so in two different years. While an established species has no seed or plant left, its mark in the tally at the top right is `×`, until a bird brings a seed in spring. You win on the first morning when all eight are established and each has a seed or plant, and you can go on gardening afterward.

| Key | In the garden | In the notebook |
|-|-|-|
| arrows, or `h` `j` `k` `l` | choose a patch | change species (or `1` to `8`), and scroll |
| `g`, `s` | lay or lift glass, or shade cloth | |
| `d`, `x` | book the next free day of drizzle for this bed, or cancel all of its days | |
| Tab | move to the schedule, where `d` books or frees an exact day, and back | next section |
| Space, `w` | pass a day, or wait up to a week for news | |
| `u` | take back the last Space or `w` | |
| `n` | open the notebook | close it |
| `e` | | write a guess |
| `?` | read the letter again | |
| `q` | leave, after a question (Ctrl-C asks nothing) | close it |

If the next free day is too late for a plant in that bed, `d` still books it, and says so. You can then pick an earlier day in the schedule, where `d` takes the day even from another bed.

A step is one Space or `w`, with all of its days. If you take one too many, `u` takes it back. The garden, the headlines and the notebook are then as they were just before that key, so any covers that you've moved and drizzle that you've booked or canceled since go back too. Your guesses and the cursor stay as they are. It goes back one step only, even if you've left and come back meanwhile. If that step won the game, it stays won, in `--list` too, and the ending doesn't come again.

## Saving
Stop whenever you like. Garden N is saved as `N.garden`, in `$XDG_STATE_HOME/drizzle`, or in `$HOME/.local/state/drizzle` if that variable isn't set, and the program touches nothing outside that folder. It's saved when it's opened, when days pass or are taken back, when `q` asks its question, and at Ctrl-C, SIGTERM or a closed terminal. If the program is killed outright, you lose at most what you did since the last morning that you saw.

- With a good save, `--start-over` opens the saved game under a question. `y` starts afresh and saves at once, and any other key keeps the garden.
- A save that's damaged or can't be read is refused, with exit code 1, until you replace it with `--start-over`, which then asks nothing. `--list` calls it `damaged`.
- A garden that's open in another terminal is refused too. Different gardens may be open at once.
- If saving fails, play goes on, and "NOT SAVED" takes the place of the title until a later save works. If you leave meanwhile, the question says "It isn't saved." and why. The program then prints the reason, and exits with 1.
- If the save is damaged or replaced during play, the game leaves that file alone, and can't save. Move the file away and press `q`, as the question tells you to, and the garden is saved again.
- Saves that are out of reach, as on a disk that isn't mounted, look like no saves: `--list` prints nothing, and a garden opens afresh.
- Put back a copy of a save only while its garden is closed, since an open game may write over it.

A save holds your moves, from which the garden is grown again, so it has no trigger in it.

## What's proved
`stet prove` shows that these rules hold in every garden, whatever you play. They're about what the game holds in its memory and when it writes a save, and not about what it draws. The next section says where they stop.

### Seeds and plants
- On each day, a seed sprouts exactly when its own patch's days since it fell end with its spells, in order, each for at least its number of days.
- A garden's triggers never change.
- A seed counts as swollen or split exactly when it has met its first spell or its first two, and every day since has suited the next.
- A plant blooms on its 8th day that isn't cold and reseeds on its 20th, unless it wilts, which it does on its 8th dry day in a row.
- A seed is thrown only beside a plant of its species that has just reseeded. The bird brings one only on the first day of spring, and only if its species has died out.
- Once the first year is over, every species is somewhere in the garden on each first day of spring.
- A rare species is established exactly when it has reseeded in two different years, and any other when it has reseeded at all.

### The notebook
- Each patch's diary of its days, and the notes of what happened there, are never rewritten. Each swelling, splitting, sprouting, blooming, wilting, reseeding and new seed is noted once, under the morning when it happened, and nothing else is. A patch's own diary bears out each of its notes.
- The notebook compares a record of each noted swelling, splitting or sprouting and no others, newest first. Each has its patch's last 21 days, or all since its seed fell if that's fewer.
- "In common" names a day's warmth, water or light exactly when every record has it, as far back as the shortest record goes.
- A guess meets no objection exactly when it would have made each seed of that species swell, split and sprout on just the mornings when it did.

### The weather and the tools
- The day that's written in a patch's diary is that morning's forecast, under the patch's own covers and with the drizzle booked for its bed. The forecast for a later day doesn't change as it comes closer.
- Booking, freeing and canceling change only the days asked for, and bookings move a day closer as a day passes.
- No more than three glass covers and three cloths are ever out. Only a fourth is refused. Laying or lifting one moves no other, and a passing day moves none.

### The ending, the headlines and small terminals
- A passing day brings the ending on the first morning when all eight species are established and each has a seed or plant, and on no other. Once the game is won, no key brings the ending again, even after `u`, unless you start over.
- Each of a morning's important headlines is either among the three to be shown, or counted, as in "+1 more". No other is counted.
- On a terminal under 80 by 24, no key changes the game, and one `q` asks about leaving.

### Taking a step back
- On the garden's screen, Space and `w` remember how things stood just before them, and `u` can use that only once. No other key changes what's remembered, or loses a move, except the `y` that starts over.
- Taking the step back restores your moves (the covers moved and the days passed), the bookings, the headlines and their count, and the notebook's page. With no step to take back, only the message changes.
- On any screen, `u` changes no guess and doesn't move the cursor.

### Saves
- A key that passes a day, takes a step back, starts over or asks about leaving calls for a save.
- The game counts a garden as saved only once it has written that garden, as it then stood, without a failure.
- Before it writes, the game looks at what's there, and goes on only if it finds nothing, the file that it opened, or one that it has written since.
- Without `--start-over`, a save that the game can't read or finds damaged is refused, and any other opens as the game that it holds.
- With `--start-over`, a good save still opens as the game that it holds, under the question. Only `y` then starts over, and only when the terminal is large enough and the game believes that you can see the question. Any other key then just closes the question, apart from Ctrl-C, Ctrl-L and Ctrl-Z.
- If a save opens, it gives back the same moves, bookings, chosen patch, headlines and count, guesses, notebook page and step to take back, and whether the game is won.
- Nothing but opening and saving a garden changes a file, so `--list` doesn't.

## What's only tested
`stet test --scripts` tries these on examples and on random play, which could miss a mistake.

### Where the proofs stop
Many of the proved rules depend on three things that are only tested:
- The screen and its words show what the game really holds.
- Each key does its own job and nothing more, beyond what the rules above say of keys.
- The same moves grow the same garden. Opening a save and `u` both grow the garden again from your moves, and the proofs about its past hold only from there on.

Single rules depend on these, which are only tested too:
- **New seeds.** Thrown seeds and the bird's reach the soil only through the one piece of code that their rule is proved for.
- **Guesses.** The guess that's judged is the one that you wrote.
- **The ending.** No key brings it early.
- **Headlines.** The game finds the right ones, and knows which are important.
- **Small terminals.** The game reads the terminal's size correctly.
- **Taking a step back.** Pressing `u` does all the restoring that's described above, and no more.
- **Writing a save.** It's written before you see the next screen, it goes to the right file, and it's written whole or not at all. A lock keeps other terminals out meanwhile.
- **Opening a save.** The game reads the right file, and a good save does open. One that's cut short, has a byte changed or belongs to another garden is found to be damaged.
- **Starting over.** The game believes that you can see the question only when it's really on the screen, and it drops keys that you typed before then.

### The rest of the game
- Playing a trigger's spells does wake its seed, and a whole garden can be finished.
- A plant that reseeds throws one seed if there's room beside it.
- The right species are rare, and each species' trigger has the right shape.
- The notebook picks the right objection to a guess, and counts the sproutings that the guess explains. These are compared with a plain replay of the diaries.
- The story, the headlines and where `w` stops match what an onlooker saw over several years. Each story could have happened in the order that it's told.
- `w` stops three days before any species dies out, when it does, when it comes back, and for the ending.
- `d` says that its day is too late exactly when a plant would wilt first. This is compared with letting the days pass.
- The question about leaving says why a save failed, and its advice does rescue a garden.
- The forecast, the plot, the panel beside it and the notebook match the garden when they're read back from the screen. Nothing runs off a screen's edge, and the count of headlines hides nothing. Colors aren't checked.
- No key but `u` and the `y` that starts over swaps the garden for another, and a key with no use in the garden changes nothing. `q` asks first even on a small terminal, and keys that are dropped there don't act later.
- After `u`, the same keys give the same screens as in a game that never took the step, and another year brings the same seeds and plants.
- The same play gives the same screens, notebook and ending in one sitting or many, and a save from the first version still grows the same garden.
- The options, the list, the locks and each way of leaving work in a simulation and in the built program. The simulation also kills the game, cuts the power and fails the disk as it saves.
- A garden of 100 years opens, or takes a step back, within two seconds, and Space answers within a tenth of one.

## What's checked as the game runs
When a garden is made, each trigger is checked against two rules, and drawn again if it fails. No garden can skip that check, but that a good trigger always turns up is only tested.
- There's a season in whose last three weeks the spells fit, and covers and drizzle can give each of them whatever the rain.
- No scarce or rare seed sprouts on an untouched patch in the first three years.

The proofs don't rule out a crash. Any sum or lookup that the compiler can't prove safe is checked as it runs, and a bug there is reported as a panic. Random keys, screens of many sizes and a century of play set off none of these checks.
