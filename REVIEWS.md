# Reviews
The owner has since settled all twelve questions below. Numbers 1, 2, 5, 8, 9 and 10 changed the game, and the rest stay as they are.

## 2027-01-08, after `u` was added (e2f2f4e)
No bug was found.

### What was tried
All of it was in the built program, on a terminal.
- **`u`.** In 32 gardens, random play was compared with a twin that took a step, moved covers and drizzle, and took the step back, 12 times each. Often it left by Ctrl-C, SIGTERM or SIGKILL along the way. The garden's screen and the notebook's always matched. Also `u` twice, on the winning step, on a small terminal, and on a save from before there was a `u`.
- **Saves.** A save that's cut short, replaced during play, another garden's, a link or a pipe. Stray files and links in the folder, a lock that isn't a plain file, and a folder that's linked or goes away. Writes that fail and then work, 60 kills while days were passing, one garden opened twice, and `--list` while two gardens were being played.
- **Leaving.** Five signals, a closed terminal, and Ctrl-Z followed by `fg`, `bg`, `kill` or closing the terminal. Piping the program into itself.
- **Odd input.** The largest and smallest garden numbers. Empty, relative and non-UTF-8 folder names. Pasted text, mouse reports and function keys.
- **Size.** After 300 years, with 9,033 sproutings of one species, Space took 0.003 s, `u` 0.04 s and `--list` 0.08 s.

A folder that denies access wasn't tried, since the review ran as root.

### For the owner to decide
Each of these follows README.md or NOTES.md, but could hurt a player. The worst is first.

1. **A save that's damaged during play costs the whole garden, though the game still has it.** In garden 7, pass three days, cut `7.garden` to 20 bytes, and play on. The screen says "NOT SAVED" from then on, and the reason comes only after leaving. The save is then `damaged`, and only `--start-over` is offered. Deleting the file before leaving would have let the game save again, but nothing says so. Should the game tell the player that, or save under another name?
2. **`--start-over` replaces the save before any key, with no question and no copy.** Play garden 7 to Summer 13, run `--garden 7 --start-over`, and press Ctrl-C at once. The save is at Spring 1, even if the terminal was too small to show the game. A player who began that way can lose the garden by repeating the command from the shell's history. Should it ask first?
3. **Saves that are out of reach look like no saves.** Make the folder a link, play garden 7, and move the link's target away, as when a disk isn't mounted. `--list` prints nothing and exits with 0. `--garden 7` starts afresh, and warns only once the letter is closed. When the folder is back, the old save is kept, and the new play can never be saved. Should `--list` and opening say that the folder can't be reached?
4. **A copy from this sitting that's put back during play is overwritten.** Copy `7.garden` at Spring 4, play to Spring 24, move the copy back, and press `q`. The game says "It's saved.", and the copy is gone. A copy from an earlier sitting would have been kept. Should this one be too?
5. **A guess can "fit the records" when the same page rules it out.** In garden 17, play the first sitting of test/sittings.py, and guess "14 days dry" for Thawbell. The verdict is "It fits the records: 1 sprouting, and no false alarms." But the page says "swelled 1", and a seed with one spell never swells. Should swellings and splittings count against a guess?
6. **After `u` on the winning step, the garden is `won` without being finished** (NOTES.md's open question). Play garden 17 as test/sittings.py does to its ending, and press Enter and `u`. Puddlewort is marked as died out, but `--list` prints `17  Winter 28, year 7  established 8/8  won`, and Space brings no ending. Should `u` take the win back too?
7. **The program from before `u` calls a newer save damaged.** Once a day has passed, it refuses the save and suggests `--start-over`, which would destroy a good garden. The same could happen at the next change to saves. Should a save from a newer version get a message of its own?

## 2027-01-08, a second look: the puzzle, the notebook and the terminal (597ad8f)
No bug was found.

### What was tried
All but the dealing was in the built program, on a terminal.
- **The rules.** A separate model, which matches triggers with regular expressions, followed 140 gardens through 81,000 days of random, careful and idle play. It was given the triggers, and read the forecast and where new seeds landed from the screen. The plot, the panel, the bookings, the tally, each morning's headlines and their count, and where 9,000 presses of `w` stopped all matched it. So did 82 returns of the bird.
- **Finishing.** A script that knew the triggers won each of gardens 0 to 99 by keys alone, in 246 to 585 days. The ending came on the right morning, and only once. Dealing the triggers finished for each of gardens 0 to 29,999.
- **The notebook.** The model matched 2,400 pages: the records, "in common" and its sentence, the story and scrolling. It also matched the verdicts on 7,300 guesses, both right and nearly right.
- **Terminals.** No colors, 16, 256 and true color, looking for a mark in its background's color. `TERM` unset or `dumb`, sizes from 0 by 0 to 2000 by 600, and stale cells after keys and resizing. Alt, Ctrl and keypad keys, unfinished escape codes, and keys typed after `y` or Ctrl-C.
- **Options and folders.** Repeated and misspelled options. A state folder with `..` or odd characters in its name, and a linked home, `.local` or `state`. `7.lock` and `7.new` as links out of the folder, a hard link to a save, another program's lock on it, and file times from 1969 to centuries ahead.

A folder that denies access still wasn't tried, since this review also ran as root.

### For the owner to decide
These are smaller than the seven above, which are still open. None breaks a rule in README.md or NOTES.md.

8. **Deleting a lock file during play can cost the rest of the sitting.** Play garden 7 to Spring 4, delete `7.lock`, and open and leave the garden in a second terminal without playing. The first game says "NOT SAVED" from then on, though the save holds just what it had played. As in question 1, should it have a way to save?
9. **After a thirst warning, `d` can book drizzle too late, with no message.** In garden 16, press `d` 14 times, `k`, `d` 14 times, `j`, and `w` 5 times. Puddlewort "needs water within 3 days" in bed B. `d` books the next free day, which is five days off, and all three plants wilt on Spring 27. Only the schedule shows it. Should `d` say so?
10. **The notebook's first advice can't work.** In a fresh garden, `n` opens at the Round seed, with "Try other covers on their patches, and see what makes them swell." That seed has one spell, so it never swells, and nor does the Flat seed. It wants water, which glass keeps off. Should the advice mention drizzle, and that some seeds sprout without swelling?
11. **In the schedule, `d` takes another bed's day without asking, and a second `d` there doesn't give it back.** In garden 7, press `d` 6 times, `j`, Tab, and `dddhhhddd`. Bed B has lost its first three days. A held `d` also keeps booking and freeing the schedule's last day, so 29 presses book 27 days. Are both wanted?
12. **A run with no option can open an unexpected garden, and the garden's screen doesn't give its number.** Mistype `--garden 77`, and press Ctrl-C at the letter. The next run opens that bare plot, which looks like lost progress. A save dated an hour ahead, as after the clock is put back, also opens in place of the one just played. Should a saved garden show its number when it opens?
