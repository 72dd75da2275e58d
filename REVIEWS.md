# Reviews

Nothing below is still open. Both bugs are fixed, and so are high contrast, "Remove" and the blank
page without WebAssembly. The owner has decided that the other things stay as they are.

## 2027-01-09, at 251f4cb

One bug, which needs storage to have been full. All of this was seen in the built page, in Chromium.
"3R" slides layer 3 to the right.

### Bug: a tab can stop saving wins and skies, with no notice, though storage has room

Start with nothing saved.

1. In tab A, fill the site's localStorage, as by growing another key until no character more fits.
2. Win First Drop by 3R. A notice rightly says that it couldn't be saved. Press Dismiss.
3. Remove that key, so that there's room again.
4. In tab B, choose Virga, win by 1R 1R 2R, and close the tab.
5. In tab A, choose Round the World, and win by 1R 3L. Look at the list, and reload.

**The right answer:** Round the World keeps its three stars, beside Virga's. README.md says that
every win is added to the scores already there, and that a win that isn't saved brings a notice.

**What it did:** the card gave three stars, and no notice came. The list said "You have 6 of 54
stars.", for First Drop and Round the World, with none for Virga. After the reload it said 3, for
Virga alone. Without step 4, both of tab A's wins are saved.

"Your skies" loses entries in the same way, and never has a notice. Open a link to one sky at step
2, to a second at step 4, and to a third at step 5. Tab A lists the third and the first. Choose
Virga and reload, and there's only the second, though the third was opened when there was room.

### For the owner to decide

- **A second tab can take a hint back, and keep the moves.** On Virga play 1R, and open a second
  tab. Press Hint in the first, play 1R in the second, and reload the first. It has Moves 2 and
  isn't hinted, and 2R earns three stars. That follows from keeping one game. A player can already
  read the hints, Restart and play them again.
- **A link can wipe the game that's open in its own sky.** Play two moves in a made sky, choose
  Virga in another tab, and paste that sky's link into the first. Moves is 0, and "Hinted" is gone,
  since a link goes by the kept game and not by the tab's.
- **"Edit" replaces an unshared draft without asking.** Undo brings it back, but not after a reload.
- **A link that's written by hand can hide the board.** A name of "a", 28 line breaks and "c" is
  accepted, and pushes the whole sky out of a window of 390 by 700, until the player scrolls.
- **Saved scores that give a title twice are all unread.** With `{"best":{"First Drop":1,"First
  Drop":1,"Virga":3}}` there are no stars, even for Virga. The page never writes that, and it keeps
  the text under "scores.unread".

### Tried, with nothing wrong

- **The proved rules,** against a model written afresh from README.md. It agreed on which of 617
  random links could be played, and on the 347 pars. It agreed on the water, hints, "Hinted" and
  scores through 7,634 moves, hints, Undos, Restarts and reloads, with 287 wins.
- **Hints:** H in each dialog, with Ctrl, Alt, Meta and Caps Lock, in a drag and as a win's rain
  falls. Undo after a hinted win, the same hint in two tabs, and a hinted win by touch at 320 by 568
  and 568 by 320.
- **Saving:** wins in two tabs at once, a worse win after a better one with storage full and
  blocked, spoiled scores, and a list of 1,000 skies.
- **Links and the maker:** bad escapes, deep nesting, a false par, odd names, a query, Back and
  Forward, typing past thirty characters, and Z after the focused button or cell has gone.
- **Doing it twice:** double clicks on Remove and "Next sky", and a held Enter.
- **The daily sky** on 730 dates. The list opened within 0.13 s, and a first hint came within 0.02
  s.

Not tried: other browsers, a real phone, sound and a screen reader.

## 2027-01-09, a second look, at c0801fb

One small bug, in a made sky's name. All of this was seen in the built page, in Chromium. The code
hasn't changed since the review above, so its bug is still open.

### Bug: a long name can end in a letter from past its thirtieth character

Open "Make a sky", and type "The long dry road back to the garden" into the name, a key at a time.
Its thirtieth character is the space before "garden".

**The right answer:** the sky is called "The long dry road back to the". README.md says that the
field drops whatever is past the thirtieth, and pasting the same text does give that name.

**What it did:** typing "g" took the space away, and the "a" was then accepted, which left "The long
dry road back to thea". That name outlasted a reload, went into the link, and was the sky's title in
play and in "Your skies". Likewise, "Rain on the roof of my little house" became "Rain on the roof
of my littleo".

### For the owner to decide

- **In high contrast, the maker's cells can't be seen.** With forced colors, which were emulated, a
  light theme shows a blank draft as nothing at all, and a dark one shows only the air's dots.
  Neither shows the ground's empty plots, the piece for sand, or which pieces are chosen. The game
  and the list can still be read.
- **"Remove" is final at one press,** with no question and no Undo. A sky that isn't also open, in
  the draft or in a link has to be drawn again.
- **Typing inside a name pushes its end off.** Put "old tin " before "roof" in "Rain on the roof of
  the barn", and delete it again. What's left is "Rain on the roof of th".
- **Without WebAssembly, the page is blank,** as in Chromium with `--js-flags=--jitless`. README.md
  says that it's needed, but someone who was sent a link is told nothing.
- **Large text runs off a narrow window.** With the browser's font at 24 px, in 390 by 664, the
  count of water is cut off at the right, and the page scrolls sideways.

### Tried, with nothing wrong

- **Coming back:** Back to a cached page after later wins and edits, a tab that was frozen while
  another changed the draft, storage cleared by another tab, and quitting the browser in a hinted
  game.
- **Drags:** one let go outside the window, with a second button down, after Select All, after a
  long touch, as the window turns, and as a link arrives.
- **Quick presses:** double clicks and taps on every tile and on Play, which never reached the board
  behind, and runs of them on arrows, Undo and the maker's sizes, which all counted.
- **All eighteen,** in order, by their hints and "Next sky". Each was won in par, for 36 stars.
- **The daily sky** in six time zones and locales, and over a change of date. On 120 dates, its copy
  in the maker had the same par.
- **The maker:** Japanese composed at the name's limit, the real clipboard, and 400 edits of a
  sky of 6 by 5. None took over 0.12 s, and memory didn't grow.
- **Sound and reading aloud,** from the inside only. No note started after Undo, Restart or muting.
  The accessibility tree had the right sky, hint and counts, and the card's button got the focus.

Not tried: other browsers, a real phone, listening to the sound, and a real screen reader.
