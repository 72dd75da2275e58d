# Reviews

## 2027-01-09, at 251f4cb

One bug, which needs storage to have been full. All of this was seen in the built page, in Chromium.
"3R" slides layer 3 to the right.

### Bug: a tab can stop saving wins and skies, with no notice, though storage has room

Start with nothing saved.

1. In tab A, fill the site's localStorage, as by growing another key until no character more fits.
2. Win First Drop by 3R. A notice rightly says that it couldn't be saved. Press Dismiss.
3. Remove that key, so that there's room again.
4. In tab B, choose Virga, win by 1R 1R 2R, and close the tab.
5. In tab A, choose Round the World, and win by 1R 3L. Look at the list, and reload.

**The right answer:** Round the World keeps its three stars, beside Virga's. README.md says that
every win is added to the scores already there, and that a win that isn't saved brings a notice.

**What it did:** the card gave three stars, and no notice came. The list said "You have 6 of 54
stars.", for First Drop and Round the World, with none for Virga. After the reload it said 3, for
Virga alone. Without step 4, both of tab A's wins are saved.

"Your skies" loses entries in the same way, and never has a notice. Open a link to one sky at step
2, to a second at step 4, and to a third at step 5. Tab A lists the third and the first. Choose
Virga and reload, and there's only the second, though the third was opened when there was room.

### For the owner to decide

- **A second tab can take a hint back, and keep the moves.** On Virga play 1R, and open a second
  tab. Press Hint in the first, play 1R in the second, and reload the first. It has Moves 2 and
  isn't hinted, and 2R earns three stars. That follows from keeping one game. A player can already
  read the hints, Restart and play them again.
- **A link can wipe the game that's open in its own sky.** Play two moves in a made sky, choose
  Virga in another tab, and paste that sky's link into the first. Moves is 0, and "Hinted" is gone,
  since a link goes by the kept game and not by the tab's.
- **"Edit" replaces an unshared draft without asking.** Undo brings it back, but not after a reload.
- **A link that's written by hand can hide the board.** A name of "a", 28 line breaks and "c" is
  accepted, and pushes the whole sky out of a window of 390 by 700, until the player scrolls.
- **Saved scores that give a title twice are all unread.** With `{"best":{"First Drop":1,"First
  Drop":1,"Virga":3}}` there are no stars, even for Virga. The page never writes that, and it keeps
  the text under "scores.unread".

### Tried, with nothing wrong

- **The proved rules,** against a model written afresh from README.md. It agreed on which of 617
  random links could be played, and on the 347 pars. It agreed on the water, hints, "Hinted" and
  scores through 7,634 moves, hints, Undos, Restarts and reloads, with 287 wins.
- **Hints:** H in each dialog, with Ctrl, Alt, Meta and Caps Lock, in a drag and as a win's rain
  falls. Undo after a hinted win, the same hint in two tabs, and a hinted win by touch at 320 by 568
  and 568 by 320.
- **Saving:** wins in two tabs at once, a worse win after a better one with storage full and
  blocked, spoiled scores, and a list of 1,000 skies.
- **Links and the maker:** bad escapes, deep nesting, a false par, odd names, a query, Back and
  Forward, typing past thirty characters, and Z after the focused button or cell has gone.
- **Doing it twice:** double clicks on Remove and "Next sky", and a held Enter.
- **The daily sky** on 730 dates. The list opened within 0.13 s, and a first hint came within 0.02
  s.

Not tried: other browsers, a real phone, sound and a screen reader.
