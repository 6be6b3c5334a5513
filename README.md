# The Drizzle Machine

You inherit a bare plot and a weather machine that makes only drizzle. Eight kinds of seed lie in the soil, and each is waiting for its own history, such as a cold wet spell followed by two dry weeks. Find out what each one wants, and bring it through to seed.

    stet build
    tmp/main                            # the garden that was saved last, or else a new one
    tmp/main --new                      # a new garden, with new triggers
    tmp/main --garden 7                 # garden 7, from its save if it has one
    tmp/main --garden 7 --start-over    # garden 7 afresh, asking first if it has a good save
    tmp/main --list                     # the saves, the last saved first

It needs a UTF-8 terminal of at least 80 by 24, and on a smaller one you can only quit.

## How to play
Each day, a patch is cold, mild or hot, dry or wet, and sunny or shady.

- **Drizzle** wets one bed a day. You can book it four weeks ahead, beneath the forecast.
- **Glass** makes a patch a step warmer, and keeps all water off. You have three.
- **Shade cloth** makes a patch a step cooler, and shady. You have three, and they fit over glass.

A trigger is one to three spells of weather. A seed swells (`o`) after its first spell and splits (`Ø`) after its second, and it shrinks again on a day that doesn't suit it. The notebook lines up the days before each swelling, splitting and sprouting, and shows what they have in common. Change one thing, repeat it, and see what stays. You can also pencil in a guess, and the notebook will say whether the swellings, splittings and sproutings bear it out.

A plant grows on days that aren't cold. It blooms after 8 of them and reseeds after 20, but 8 dry days in a row kill it. A species is established once it has reseeded, or for the three rare ones, once it has done so in two different years. You win on the first morning when all eight are established and none has died out. While an established species has no seed or plant left, its mark in the tally is `×`, until a bird brings a seed in spring.

| Key | In the garden | In the notebook |
|-|-|-|
| arrows, or `h` `j` `k` `l` | choose a patch | change species (or `1` to `8`), and scroll |
| `g`, `s` | lay or lift glass, or shade cloth | |
| `d`, `x` | book the next free day of drizzle for this bed, or cancel all of its days | |
| Tab | move to the schedule, where `d` books or frees an exact day, and back | next section |
| Space, `w` | pass a day, or wait up to a week for news | |
| `u` | take back the last Space or `w` | |
| `n` | open the notebook | close it |
| `e` | | write a guess |
| `?`, `q` | help, quit | |

If the next free day is too late for a plant in that bed, `d` still books it, and says so. You can then pick an earlier day in the schedule, where `d` takes the day even from another bed.

If you press Space or `w` once too often, `u` takes it back, with all of its days. The garden, the headlines and the notebook are then as they were just before that key, so any covers that you've moved and drizzle that you've booked or canceled since go back too. Your guesses and the cursor stay as they are. It goes back one step only, even if you've left and come back meanwhile. If that step won the game, it stays won, in `--list` too, and the ending doesn't come again.

To begin, choose a patch with a round seed, hold `d` until its bed has two weeks of drizzle, press `w` until something sprouts, and then press `n`.

## Saving
Stop whenever you like. Garden N is saved as `N.garden`, in `$XDG_STATE_HOME/drizzle`, or in `$HOME/.local/state/drizzle` if that variable isn't set, and the program touches nothing outside that folder. It's saved when it's opened, when days pass or are taken back, when `q` asks its question, and at Ctrl-C, SIGTERM or a closed terminal. If the program is killed outright, you lose at most what you did since the last morning that you saw.

- With a good save, `--start-over` opens the saved game under a question. `y` starts afresh and saves at once, and any other key keeps the garden.
- A save that's damaged or can't be read is refused, with exit code 1, until you replace it with `--start-over`, which then asks nothing. `--list` calls it `damaged`.
- A garden that's open in another terminal is refused too. Different gardens may be open at once.
- If saving fails, play goes on, and "NOT SAVED" takes the place of the title until a later save works. If you leave meanwhile, the question says "It isn't saved." and why. The program then prints the reason, and exits with 1.
- If the save is damaged or replaced during play, the game leaves that file alone, and can't save. Move the file away and press `q`, as the question tells you to, and the garden is saved again.
- Saves that are out of reach, as on a disk that isn't mounted, look like no saves: `--list` prints nothing, and a garden opens afresh.
- Put back a copy of a save only while its garden is closed, since an open game may write over it.

A save holds your moves, from which the garden is grown again, so it has no trigger in it.

## What's proved
The proofs are about the garden, the records that are read from it, the state behind the screens, and when a save is written. They don't rule out a panic. Three things that many of the rules depend on are only tested:
- What's drawn on the screen or put into words.
- That each key does its own job and nothing more, except where a rule below names keys.
- That the same moves grow the same garden. Opening a save and `u` both grow the garden again from your moves, and the rules about its past hold from there on.

Seeds and plants
- On each day, a seed sprouts exactly when its own patch's days since it fell end with its spells, in order, each for at least its number of days.
- A garden's triggers never change.
- A seed counts as swollen or split exactly when it has met its first spell or its first two, and every day since has suited the next.
- A plant blooms on its 8th day that isn't cold and reseeds on its 20th, unless it wilts, which it does on its 8th dry day in a row.
- A rare species is established exactly when it has reseeded in two different years, and any other when it has reseeded at all.

The notebook
- Diaries and notes are never rewritten. Each swelling, splitting, sprouting, blooming, wilting, reseeding and arrival is noted once, under the morning when it happened, and nothing else is. A patch's own diary bears out each of its notes.
- A seed is thrown only beside a plant of its species that has just reseeded. The bird brings one only on the first day of spring, and only if its species has died out. That's proved of the one place in the program that sows a patch.
- The comparison has a record for each noted swelling, splitting or sprouting and no others, newest first. Each has its patch's last 21 days, or all since its seed fell if that's fewer.
- "In common" names a part of a day exactly when every record has it, as far back as the shortest record goes.
- A guess meets no objection exactly when it would have made each seed of that species swell, split and sprout on just the mornings when it did. That the guess being judged is the one that you wrote is only tested.

The weather and the tools
- The day that's written in a patch's diary is that morning's forecast, under the patch's own covers and with the drizzle booked for its bed. The forecast for a later day doesn't change as it comes closer.
- Booking, freeing and canceling change only the days asked for, and bookings move a day closer as a day passes.
- No more than three glass covers and three cloths are ever out. Only a fourth is refused, and laying or lifting one moves no other, and nor does a passing day.

The ending, the headlines and the keys
- A passing day brings the ending on the first morning when all eight species are established and each has a seed or plant, and on no other. Once the game is won, no key brings the ending again, even after `u`, unless you start over. That no key brings it early isn't proved.
- Each of a morning's important headlines is either among the three to be shown, or counted, and no other is counted. Finding the headlines, and which are important, is only tested.
- On a terminal under 80 by 24, no key changes the game, and one `q` asks about leaving. Reading the terminal's size is only tested.

Taking a step back
- On the garden's screen, Space and `w` make a note of how things stood just before them, and `u` uses that note up. No other key changes the note, or loses a move, but the `y` that starts over.
- Taking the step back restores your moves (the covers moved and the days passed), the bookings, the headlines and their count, and the notebook's page. With no step to take back, only the message changes. That `u` does all of this, and no more, is only tested.
- On any screen, `u` changes no guess and doesn't move the cursor.

Saves
- A key that passes a day, takes a step back, starts over or asks about leaving calls for a save. That the save is made before you see the next screen is only tested.
- A garden is marked as saved only once the game, as it then stood, has been written without a failure.
- Before it writes, the game looks at what's there, and goes on only if it finds nothing, the file that it opened, or one that it wrote in this sitting. Without `--start-over`, a game that opens a file carries on from it.
- Those two leave three things only tested: that it's the right file, that the write is all or nothing, and that the lock keeps other runs out.
- With `--start-over`, a good save still opens as the game that it holds, under the question. Only `y` then starts over, and only at full size, while the question is marked as shown. Another plain key there just closes it. That it's marked only when it's on the screen, and that keys typed ahead are dropped, is only tested.
- If a save opens, it gives back the same moves, bookings, chosen patch, headlines and count, guesses, notebook page and step to take back, and whether the game is won. That a good save does open is only tested.
- Nothing but opening and saving a garden changes a file, so `--list` doesn't.

A fair puzzle
- For each trigger, there's a season in whose last three weeks the spells fit, and covers and drizzle can give each of them whatever the rain.
- No scarce or rare seed sprouts on an untouched patch in the first three years.
- Those two hold because each trigger is checked as the garden is made, and drawn again if it fails. That a good one always turns up is only tested.
- Once the first year is over, every species is somewhere in the garden on each first day of spring.

## What's only tested
- Playing a trigger's spells does wake its seed, and a whole garden can be finished.
- A plant that reseeds throws one seed if there's room beside it.
- Which species are rare, and the shapes of their triggers.
- Which objection to a guess is shown, and how many sproutings the guess explains. These are compared with a plain replay of the diaries.
- The story, the headlines and where `w` stops, which are compared with what an onlooker saw over several years. Each story is also replayed, to see that it could have happened in the order that it's told.
- `w` stops three days before any species dies out, when it does, when it comes back, and for the ending.
- `d` says that its day is too late exactly when a plant would wilt first. This is compared with letting the days pass.
- The question about leaving says why a save failed, and its advice does rescue a garden.
- All that's drawn. The forecast, the plot, the panel and the notebook are read back from the screen, and compared with the garden, nothing runs off a screen's edge, and the count of headlines hides nothing. Colors aren't checked.
- The keys, including that none but `u` and the `y` that starts over swaps the garden for another, that `q` asks first even on a small terminal, and that keys dropped there don't act later.
- After `u`, the same keys give the same screens as in a game that never took the step, and another year brings the same seeds and plants.
- The same play gives the same screens, notebook and ending in one sitting or many, and a save from the first version still grows the same garden.
- A save that's cut short, has a byte changed or belongs to another garden is refused.
- The options, the list, the locks and each way of leaving, in a simulation and in the built program. The simulation also kills the game, cuts the power and fails the disk as it saves.
- A garden of 100 years opens, or takes a step back, within two seconds, and Space answers within a tenth of one.

## What's checked as it runs
Indexes, sums and ranges that the compiler can't prove safe keep a guard, which panics on a bug. Random keys, screens of many sizes and a century of play set none off.
