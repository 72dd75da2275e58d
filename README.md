# Rain That Never Lands

Rain That Never Lands is a puzzle that you play in a browser. Over a dry plain, rain vanishes before
it reaches the ground. You slide the layers of the sky to build a staircase of damp air, so that the
rain waters the gardens and misses the hay. There are eighteen skies to win, and a new one each day.
You can also make your own, and send it to a friend as a link. The browser keeps your progress.

## Running it

The game is written in Stet, whose pages are experimental. You need Stet, Node 22.15 or later, and a
browser with WebAssembly. Run this in the project's folder, and open the address that it prints.

    stet run --watch

## Winning First Drop

The page opens on First Drop, which has three layers of sky over the ground.

    . . 3 . .     Layer 1 has a cloud that holds three drops.
    . . ~ . .     Layer 2 has damp air under the cloud.
    . ~ . . .     Layer 3 has damp air too, but it's one cell too far left.
    _ _ 1 _ _     The ground has a garden that needs one drop.

After every move, the cloud lets a drop fall. Damp air (`~`) lets it through, but dry air (`.`)
drinks it, so the dry cell above the garden is in the way.

Click the arrow at the right end of layer 3. On a keyboard, press ↓ three times and then →. The damp
cells line up, and a drop falls all the way to the garden.

    . . 2 . .
    . . ~ . .
    . . ~ . .
    _ _ 1 _ _

The strip at the bottom now reads "2 in clouds + 2 in the air + 1 landed = 5". A card gives you
three stars, and says "1 move, and it can't be done in fewer." Press "Next sky" to go on.

## The rules

### Rain

1. A move slides one layer by one cell, with all that's in it. The sky wraps round.
2. Then every cloud lets one drop fall. A cloud's last drop leaves dry air behind.
3. Each drop stops in the first dry cell beneath it, with lower drops settled first. It passes
   through damp air and clouds, and lands if it meets no dry cell.
4. Ordinary dry air turns damp with one drop, so it never makes a cloud. Cold air stays dry until it
   has gathered two, and then it's a new cloud.
5. A cloud formed during a move waits until the next to rain.
6. The water in clouds, air and ground always adds up to the same whole number.
7. You win when every garden has the drops that it needs, and all the hay is dry. One drop on the
   hay loses, even in the shower that waters the last garden. So does running out of clouds.

### Stars and hints

These hold for every kind of sky. Par is the fewest moves that win. Forecasts and Undo cost nothing.

- A win earns three stars just when it's in par and its game had no hint. A hinted win in par earns
  two, and so does any win in one move more. Every other win earns one.
- No win lowers a sky's stars. The list of skies shows the most that each has earned.
- Hints are unlimited. A hint gives the next move, or says how many to undo. Once either kind has
  been shown, the game is hinted, and the strip says "Hinted". Asking when the game is over shows
  nothing, and doesn't count.
- A game stays hinted through Undo, even at the start, and wherever it carries on. Restart, "Try
  again" and opening a sky afresh each begin a new game with no moves and no hint against it. So
  Restart works at Moves 0, if the game is hinted.

### Controls

Drag a layer sideways, or click the arrows at its ends. On a keyboard, ↑ and ↓ choose a layer, ← and
→ slide it, Z undoes, R restarts and H gives a hint. A key that types a Latin letter goes by that
letter. One that types any other letter, or a vowel or tone mark as in Thai, goes by its place on an
American keyboard.

While you drag, dotted lines forecast just where the drops would stop. A forecast changes nothing.

- Holding Shift with ← or → shows the chosen layer slid one cell, with the same forecast. With no
  layer chosen, it only chooses the top one. It shows nothing during a drag, or once the game is
  over.
- That forecast ends when the arrow is let go, on Escape, when the window loses the focus, when a
  drag begins, and when the sky or the chosen layer changes. Letting go of Shift alone doesn't end
  it. Once it has ended, the arrow has to be pressed again.

### Opening a sky

The browser keeps one game, which is the last that any tab chose, opened by a link or changed. It
keeps the sky, the moves and whether the game is hinted, so a first hint is a change. A visit, a
forecast and any further hint keep nothing. One tab never changes the game that's open in another.

- **A visit** or a reload opens on the kept game, with no hint showing and no rain. That's exactly
  its sky's start with its moves played, and Undo works back to the start. Its coming back never
  earns or loses a star, and a game that was kept before hints counted isn't hinted. If it was won,
  can't be read, names no sky or has a move that the rules refuse, the first unwon sky opens.
- **A choice** from the list, or the maker's "Play", goes by the tab's own game. If that's
  unfinished and in the chosen sky, it carries on. Otherwise the sky starts afresh. Either way, this
  tab's game becomes the one that's kept. Choosing the sky that's being played just closes the list.
- **A link** carries on the kept game, if that's unfinished and in the link's sky, and otherwise
  starts afresh. It doesn't touch the draft. It then leaves the address bar, so that a reload
  follows the kept game.

### Making a sky

The maker is under "Make a sky", in the list of skies. Choose a piece of air and a piece of ground,
and press a cell to put one there. On a keyboard, the arrows move among the cells, Enter places the
chosen piece, and Z undoes. Typing a piece's mark places it too.

| Mark | In the air | Mark | On the ground |
|-|-|-|-|
| `.` `~` | dry, damp | `_` | sand |
| `o` `*` | cold, cold with a drop | `H` | hay |
| `1` to `9` | a cloud | `1` to `3` | a garden |

- A sky has 3 to 6 columns, which come and go at the right, and 2 to 5 layers, which come and go at
  the bottom. New ones are dry air and sand. The draft begins as five columns and three layers.
- A cloud of 7 or more shows its number, in place of that many drops.
- A name has up to 30 characters and is trimmed, and a blank one is "A Nameless Sky". A character is
  a Unicode code point, so 🌧 is one and a flag is two. The field drops whatever is past the
  thirtieth. Typing a name from start to end always gives the same name as pasting it.
- Undo takes back placing, resizing and copying, until the page is reloaded or another tab changes
  the draft. It leaves the name alone, except that undoing a copy brings back the earlier name.
- The browser keeps one draft. Editing it changes no game or star.

The verdict is the first of these that applies: "It needs a garden.", "It needs a cloud.", "It's too
big to check.", "It can't be won." or "Par N." Only a sky with a par can be played or shared. Its
par is worked out afresh whenever it's opened or comes back, and is never read from a link or from
what's saved.

A sky is too big if play can reach more than 20,000 positions in it. That counts the start, and each
other position that's still open and has enough water left for its gardens. Positions that differ
only in their puddles, or in a garden's spare drops, count once. They all count even if one move can
win, since a hint may have to search any of them. The largest of the eighteen has 6,448. No verdict,
link or hint may take more than two seconds on an ordinary computer.

Two made skies with the same cells and ground are one sky, with one entry, one score and the name
that it was last opened under. A game in it carries on under a new name. A made sky is never one of
the eighteen or a daily one, and its stars aren't among the 54.

### Links

A link is the page's address, a `#`, and then JSON such as this, as base64url with no padding:

    {"name":"A Nameless Sky","chart":"..5..\n.....\n.....\n_H1H_"}

The name is trimmed and isn't blank. The chart has a line of marks for each layer and then for the
ground, with no spaces. Anything else after the `#`, or a sky that has no par, brings "That link
isn't a sky that can be played." The visit then opens as usual, and nothing saved changes.

### Your skies

"Your skies" lists each made sky that's been opened, with the latest first. A kept game's coming
back doesn't count as opening it.

- No single press removes a sky. "Remove" asks first, as in `Remove "Two"?`, with the focus on
  "Keep", and only the question's "Remove" removes it. Escape keeps it and leaves the list open. If
  a link closes the list, or another tab removes the sky, the question goes too.
- Removing a sky keeps its score, and any game in it.
- A saved entry that can't be read is ignored by itself. An entry's stars go by the par that was
  saved with it, but its sky is checked again before it's played or shared.

### Saved scores

A score is a win's count of moves, except that a hinted win in par scores one more. Each sky's
lowest is saved, and its stars follow from that. So stars from before hints counted all stand.

Scores are read one by one. A whole number is taken on trust, even under par, and any other entry is
ignored by itself. A number in quotes counts only if it's too long for JavaScript to hold. If the
text isn't a list of scores at all, the stars start from nothing, and at the next win that text is
kept under "scores.unread".

### When storage is full or blocked

Playing, making and sharing go on. Only a win or the sound switch brings a notice that it wasn't
saved. Two things always hold:

- While storage has room, every win and every opened sky is saved.
- No tab's saving undoes a win, a sky or a removal that another has saved.

The wins and skies that a tab couldn't save still show there, beside whatever other tabs save, until
it's closed or reloaded. Once there's room, its next win saves the earlier ones too, and so does its
next change to "Your skies". If another tab has opened, renamed or removed a sky meanwhile, that
overrules what this one had yet to save about it.

A removal needs no room, so it's saved even when storage is full. If a game's first hint can't be
saved, no game is kept, so that it can't come back without the hint.

### The browser's settings

- With reduced motion, the clouds are still, the hinted arrow is lit steadily, and the canvas is
  painted only while its picture changes. A move's rain still falls, since it shows what happened.
- With forced colors, the pictures in the maker and the help keep their own colors. Each cell, plot
  and piece has a line round it, a chosen piece has a thick one, and the focus is dashed.
- Without WebAssembly, the page says that it needs it, and does nothing else. A link stays in the
  address bar, and nothing saved changes. A browser that has it never shows that sentence.

## Known limits

- A second tab's move can replace a hinted kept game with an unhinted one.
- A link goes by the kept game, so it can wipe a tab's own game in that same sky.
- "Edit" replaces the draft without asking, and a reload makes that final.
- Line breaks in a hand-written link's name can push the board out of the window.
- Typing inside a nearly full name pushes its end off.
- With the browser's font at 24 px, the count of water runs off a window 390 wide.
- Once dismissed, the notice of a failed save doesn't return until a save has worked.
- Without JavaScript, the page is blank.
- The kept game and the draft aren't joined between tabs. A tab that couldn't save one goes on with
  its own, and its next change there replaces whatever another tab has saved.
- Opening the sky that's already first in "Your skies", under the same name, changes nothing there.
  So it doesn't overrule what another tab has yet to save about that sky.
- Saved scores that give a title twice are all unread. The page never writes them that way.

## What's proved

The proofs cover a sky of any size, and **stop short of the page and the browser.** They don't rule
out a panic or say how long anything takes. They're in rules/, levels/ and made/, under site/src.

- **Every move** follows the seven rules of rain, and the counts of water are right. One is refused
  only if the game is over or there's no such layer, and then nothing changes.
- **A game** is always its sky's start with its moves played. Undo takes off only the last, Restart
  takes off all, and a hint or a forecast changes none. A forecast has exactly its move's drops.
- **A hint** is true for as long as it shows. It starts a shortest win of the length that it gives,
  or there's no win and it names the fewest moves to undo. The solver always finishes, so an open
  game in a winnable sky always has one. A game is hinted just when the rules say.
- **Par** is the fewest moves that win a daily sky, where it's at least five, or a made one,
  wherever that came from. No game beats a par that's right.
- **Stars** are earned as the rules say, and only a winning move records them. No win lowers a sky's
  stars or changes another's, and joining two tabs' scores keeps the better of each.
- **Good saved scores** are read unchanged, even beside a bad entry, if no title is given twice.
- **A visit, a link and a choice** each carry on the earlier game or start afresh as the rules say.
  A sky that comes back has the kept title, and a made one has the kept cells and ground.
- **A verdict** is true, and the first that applies. Only a sky with a par gets a link, and that
  reads back as exactly its sky and name.
- **The draft and its name** stay within their sizes. Placing changes one cell or plot, and resizing
  keeps those that remain and adds dry air and sand.
- **"Your skies"** puts an opened sky first, in place of its old entry, and a removal leaves the
  others. Joining two tabs' lists keeps what the other added or renamed, brings back nothing that it
  removed, and keeps this tab's other skies.
- **Nothing saves** but a win, the sound switch, the kept game, the draft and "Your skies", and only
  the function that asks can remove a sky. These claims are in app.stet, and rest on Stet's
  experimental model of a page.

## What's only tested

- **The page** is only tested: what a click, a key or a drag asks for, what's shown, when something
  is saved, and its trip through storage or the address bar. So it's only tested that every win is
  recorded, that nothing else touches the scores, that "Remove" waits for a yes, and which earlier
  game a link or a choice is given. Two plain models follow two tabs, one as storage fills and
  empties. Scripts play with storage really full, with it blocked, and without WebAssembly.
- **The levels** rest on tests for reading and writing charts, and for finding a kept game's sky.
  Tests compare the eighteen pars with the solver, check that the titles differ, and make the daily
  sky for 90 dates.
- **Scores** rest on tests for telling a good entry from a bad one, and for adding up the stars.
- **The maker** rests on tests for counting positions, Undo, copying, and trimming and typing a
  name. They also show that a sky with a par can be played and shared, and a cut link is refused.
- **Joining two lists** rests on tests for their order, and for telling that a sky was reopened.
- **The two seconds** are timed on the slowest skies that a random search found. A link is the
  slowest step. It took 0.6 s on an ordinary computer, and 2.0 s with that slowed four times.
- **The picture** is read back from the canvas's pixels, and each animation ends on the sky that the
  rules gave. With reduced motion, the painting stops on just what a fresh one would show.
- **The layout** of every level and ending, the maker and the list is measured in twelve windows,
  from 320 by 256 to 1280 by 800. No part covers another or runs off the side.

The page has only been tried in Chromium, with touch, forced colors and other keyboard layouts
emulated. Nobody has listened to its notes, or tried its descriptions with a screen reader.

## Working on the code

    stet prove          # proves the claims
    stet test           # runs the tests, which need Chromium
    stet test --scripts # also runs those in test/, which drive the built page
    stet release        # writes the site to site/dist

| In site/src | What it holds |
|-|-|
| rules/ | The rules, the solver, the session and the scores, with no vars or views |
| rules/position.stet | The game as mathematics, in which the claims about winning are written |
| rules/proofs/ | The lemmas behind those claims, which a reader can skip |
| rules/searches.stet | The long searches, which run as WebAssembly |
| made/ | A made sky's grid, verdict, name and link, and the entries of "Your skies" |
| levels/ | The eighteen levels, the maker of the daily one, and which game a sky opens on |
| saved/ | The scores, the kept game and "Your skies", as the browser keeps them |
| play.stet, hand.stet | The game that's being played, and the layer that's chosen or held |
| draft.stet, sound.stet | The maker's draft and the sound, each with what it saves |
| animation.stet, turn.stet, tune.stet | What's moving, and when each part of it is seen and heard |
| paint/, scenery.stet | The drawings, and the canvas that they're painted on |
| app.stet and the other views | The controls and dialogs, each beside its style sheet |

Tests are beside the code that they try, or else are named for their subject, as
saved/full_storage.tests is. They share their steps and skies through the helpers.tests files, and
the scripts share theirs through test/support/chromium.mjs.

The page uses Stet's look, icons, dialog, tooltips and shortcuts, and a toast for a bad link. It
leaves extra/gestures, which pans and zooms a whole picture, since a drag here belongs to one layer
and one finger. A result or a hint isn't a toast, since it has to stay until the sky changes. It
leaves extra/undo, whose history no claim can read, so Undo plays the earlier moves again. In the
maker, that would bring back the whole draft, and so lose a name that was typed since. And it leaves
widgets/list_keys, which moves along one list, since the maker's cells go both ways.
