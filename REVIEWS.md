# Reviews

## 2027-01-08, after `u` was added (e2f2f4e)
No bug was found.

### What was tried
All of it was in the built program, on a terminal.
- **`u`.** In 32 gardens, random play was compared with a twin that took a step, moved covers and drizzle, and took the step back, 12 times each. Often it left by Ctrl-C, SIGTERM or SIGKILL along the way. The garden's screen and the notebook's always matched. Also `u` twice, on the winning step, on a small terminal, and on a save from before there was a `u`.
- **Saves.** A save that's cut short, replaced during play, another garden's, a link or a pipe. Stray files and links in the folder, a lock that isn't a plain file, and a folder that's linked or goes away. Writes that fail and then work, 60 kills while days were passing, one garden opened twice, and `--list` while two gardens were being played.
- **Leaving.** Five signals, a closed terminal, and Ctrl-Z followed by `fg`, `bg`, `kill` or closing the terminal. Piping the program into itself.
- **Odd input.** The largest and smallest garden numbers. Empty, relative and non-UTF-8 folder names. Pasted text, mouse reports and function keys.
- **Size.** After 300 years, with 9,033 sproutings of one species, Space took 0.003 s, `u` 0.04 s and `--list` 0.08 s.

A folder that denies access wasn't tried, since the review ran as root.

### For the owner to decide
Each of these follows README.md or NOTES.md, but could hurt a player. The worst is first.

1. **A save that's damaged during play costs the whole garden, though the game still has it.** In garden 7, pass three days, cut `7.garden` to 20 bytes, and play on. The screen says "NOT SAVED" from then on, and the reason comes only after leaving. The save is then `damaged`, and only `--start-over` is offered. Deleting the file before leaving would have let the game save again, but nothing says so. Should the game tell the player that, or save under another name?
2. **`--start-over` replaces the save before any key, with no question and no copy.** Play garden 7 to Summer 13, run `--garden 7 --start-over`, and press Ctrl-C at once. The save is at Spring 1, even if the terminal was too small to show the game. A player who began that way can lose the garden by repeating the command from the shell's history. Should it ask first?
3. **Saves that are out of reach look like no saves.** Make the folder a link, play garden 7, and move the link's target away, as when a disk isn't mounted. `--list` prints nothing and exits with 0. `--garden 7` starts afresh, and warns only once the letter is closed. When the folder is back, the old save is kept, and the new play can never be saved. Should `--list` and opening say that the folder can't be reached?
4. **A copy from this sitting that's put back during play is overwritten.** Copy `7.garden` at Spring 4, play to Spring 24, move the copy back, and press `q`. The game says "It's saved.", and the copy is gone. A copy from an earlier sitting would have been kept. Should this one be too?
5. **A guess can "fit the records" when the same page rules it out.** In garden 17, play the first sitting of test/sittings.py, and guess "14 days dry" for Thawbell. The verdict is "It fits the records: 1 sprouting, and no false alarms." But the page says "swelled 1", and a seed with one spell never swells. Should swellings and splittings count against a guess?
6. **After `u` on the winning step, the garden is `won` without being finished** (NOTES.md's open question). Play garden 17 as test/sittings.py does to its ending, and press Enter and `u`. Puddlewort is marked as died out, but `--list` prints `17  Winter 28, year 7  established 8/8  won`, and Space brings no ending. Should `u` take the win back too?
7. **The program from before `u` calls a newer save damaged.** Once a day has passed, it refuses the save and suggests `--start-over`, which would destroy a good garden. The same could happen at the next change to saves. Should a save from a newer version get a message of its own?
