# The Drizzle Machine

You inherit a bare plot and a weather machine that makes only drizzle. Eight kinds of seed lie in the soil, and each is waiting for its own history, such as a cold wet spell followed by two dry weeks. Find out what each one wants, and bring it through to seed.

    stet build
    tmp/main                # a new garden, with new triggers
    tmp/main --garden 7     # the same garden every time

It needs a UTF-8 terminal of at least 80 by 24. A game isn't saved.

## How to play
Each day, a patch is cold, mild or hot, dry or wet, and sunny or shady.

- **Drizzle** wets one bed a day. You can book it four weeks ahead, beneath the forecast.
- **Glass** makes a patch a step warmer, and keeps all water off. You have three.
- **Shade cloth** makes a patch a step cooler, and shady. You have three, and they fit over glass.

A trigger is one to three spells of weather. A seed swells (`o`) after its first spell and splits (`Ø`) after its second, and it shrinks again on a day that doesn't suit it. The notebook lines up the days before each swelling, splitting and sprouting, and shows what they have in common. Change one thing, repeat it, and see what stays. You can also pencil in a guess, and the notebook will say whether the records bear it out.

A plant grows on days that aren't cold. It blooms after 8 of them and reseeds after 20, but 8 dry days in a row kill it. You win when every species has reseeded, and the three rare ones have done so in two different years.

| Key | In the garden | In the notebook |
|-|-|-|
| arrows, or `h` `j` `k` `l` | choose a patch | change species (or `1` to `8`), and scroll |
| `g`, `s` | lay or lift glass, or shade cloth | |
| `d`, `x` | book the next free day of drizzle for this bed, or cancel all of its days | |
| Tab | move to the schedule, where `d` books or frees an exact day, and back | next section |
| Space, `w` | pass a day, or wait up to a week for news | |
| `n` | open the notebook | close it |
| `e` | | write a guess |
| `?`, `q` | help, quit | |

To begin, hold `d` until a bed has two weeks of drizzle, press `w` until something sprouts, and then press `n`.

## What's proved
- On each day, a seed sprouts exactly when its own patch's days since it fell end with its spells, in order, each for at least its number of days.
- No trigger changes during a game.
- The day that's written in a patch's diary is that morning's forecast, under the patch's own covers and with the drizzle booked for its bed. Bookings move a day closer as a day passes.
- Diaries and notes are never rewritten. Each noted swelling, splitting or sprouting really followed those spells in that patch.
- Each record in the notebook's comparison is a noted event, with the days that its patch had just before. "In common" names a part of a day exactly when every record has it.
- No more than three glass covers and three cloths are ever out.

## What's only tested
- Every species can be woken in every year, a lost one comes back, and a garden can be finished.
- The forecast for later days comes true.
- How plants grow, wilt and spread, and when a species counts as established.
- The notebook leaves out no sprouting, and judges a guess rightly.
- The keys, and all that's drawn or put into words.
