# Rain That Never Lands

A puzzle on a canvas. Over a dry plain, rain vanishes before it reaches the ground. Slide the layers
of the sky to build a staircase of damp air, water the gardens in as few moves as you can, and keep
the hay dry. There are eighteen levels, and a new one is made for each day. You can make your own
too, and send it to a friend as a link.

Drag a layer sideways, or click the arrows at its ends. While you drag, dotted lines show where the
drops would fall. On a keyboard, ↑ and ↓ choose a layer, ← and → slide it, Z undoes, R restarts and
H gives a hint. Hold Shift with ← or → to see the dotted lines without making the move. Your stars
and your game are kept in the browser, and so are your skies.

It's written in Stet, whose pages are experimental. It needs WebAssembly, and has only been tried in
Chromium.

    stet run --watch    # serves the page, and prints its address
    stet prove          # proves the claims
    stet test           # runs the tests, which need Node 22.15 or later, and Chromium
    stet test --scripts # also runs those in test/, which drive the built page in Chromium
    stet release        # writes the site to site/dist

## The rules

1. A move slides one layer by one cell, with all that's in it. The sky wraps round.
2. Then every cloud lets one drop fall. A cloud's last drop leaves dry air behind.
3. Each drop stops in the first dry cell beneath it, with lower drops settled first. It passes
   through damp air and clouds, and lands if it meets no dry cell.
4. Ordinary dry air turns damp with one drop. Cold air stays dry until it has gathered two, and then
   it's a new cloud.
5. A cloud formed during a move waits until the next to rain.
6. The water in clouds, air and ground always adds up to the same whole number.
7. You win when every garden has the drops that it needs, and all the hay is dry. One drop on the
   hay loses, even in the shower that waters the last garden. So does running out of clouds.

Par is the fewest moves that win. It earns three stars, one move more earns two, and any other win
earns one. Hints are unlimited, but a win that used one earns two stars at most: two in par or in
one move more, and otherwise one. Forecasts and Undo cost nothing.

Two things always hold, for the eighteen, the daily sky and made skies alike:

- A win earns three stars just when it's in par and its game had no hint.
- No win lowers a sky's stars. The list shows the most that each has earned.

A cell that's damp after one drop could never gather a second. So there are two kinds of dry air,
and only the cold kind makes clouds.

## What the page does

**A game is hinted** once a hint of either kind has been shown in it, and the strip at the bottom
then says "Hinted". Asking when the game is over shows nothing, and doesn't count.

- It stays hinted through Undo, even at the start, and wherever it carries on: after a reload, when
  its sky is chosen again or opened by a link, and under a made sky's new name.
- Restart, "Try again" and opening a sky afresh each begin a new game, with no hint against it. So
  Restart works at Moves 0, if the game is hinted.

**The browser keeps one game:** the one that was last chosen or changed, in any tab. That's its sky,
its moves and whether it's hinted, so a game's first hint is a change.

- A visit opens on it, with Undo working back to its start, and with no hint showing and no rain.
  It's exactly its sky's start with its moves played by the rules, and its coming back never earns
  or loses a star. One that was kept before hints counted isn't hinted.
- If it was won, can't be read, names no sky or has a move that the rules refuse, a visit opens on
  the first unwon sky.
- Choosing the sky that's open just closes the list, unless its game is over, when it starts afresh.
  Either way it counts as a choice, so that tab's game is the one that's kept. A visit, a forecast
  and any further hint keep nothing. Restart and choosing another sky drop the moves.
- One tab never changes the game that's open in another. If storage is full or blocked, play goes
  on, and only a win or the sound switch brings a notice that it wasn't saved. If a game's
  first hint can't be saved, no game is kept, so that it can't come back without the hint.

**A score** is a win's count of moves, except that a hinted win in par scores one more. Each sky's
lowest is saved, and its stars follow from that. So stars from before hints counted all stand.

**Saved scores** are read one by one. A whole number is taken on trust, even under par, and any
other entry is ignored by itself. A number in quotes counts only if it's too long for JavaScript to
hold. If the text isn't a list of scores at all, the stars start from nothing, and at the next win
that text is kept under "scores.unread".

**What a tab couldn't save** still shows there, beside whatever other tabs save, until it's closed
or reloaded. Once there's room, its next win is saved along with the wins that weren't, and its next
change to "Your skies" along with the changes that weren't. Two things always hold:

- While storage has room, every win and every opened sky is saved.
- No tab's saving undoes a win or a sky that another has saved, or a removal. If another tab has
  opened, renamed or removed a sky meanwhile, that overrules what this one had yet to save about it.
  Opening the sky that's already first, under the same name, changes nothing and overrules nothing.

The kept game and the draft aren't joined like that. A tab that couldn't save one goes on with its
own, and its next change there replaces whatever another tab has saved.

**A forecast** shows just where a move's drops would stop, and changes nothing in the game.

- Shift with ← or → shows the chosen layer slid one cell, with the forecast that a drag would show.
  With no layer chosen, it only chooses the top one. It shows nothing during a drag, or once the
  game is over.
- It ends when that arrow is let go, on Escape, when the window loses the focus, when a drag begins,
  and when the sky or the chosen layer changes. Letting go of Shift alone doesn't end it, and once
  it has ended, the arrow has to be pressed again.

**Other keyboard layouts.** A key that types a Latin letter goes by that letter. One that types any
other letter, or a vowel or tone mark as in Thai, goes by its place on an American keyboard.

**With reduced motion,** the clouds are still, the hinted arrow is lit steadily, and the canvas is
painted only while its picture changes. A move's rain still falls, since it shows what happened.

**Without WebAssembly,** the page says that it needs it, and does nothing else. A link stays in the
address bar, and nothing saved changes. A browser that has it never shows that sentence.

**With forced colors,** the pictures in the maker and the help keep their own colors. Each cell,
plot and piece has a line round it, a chosen piece has a thick one, and the focus is dashed.

## Made skies

**The maker** is under "Make a sky", in the list of skies. Choose a piece of air and a piece of
ground, and press a cell to put one there. On a keyboard, the arrows move among the cells, Enter
places the chosen piece, and Z undoes. Typing a piece's mark, from the table below, places it too.

- A sky has 3 to 6 columns, which come and go at the right, and 2 to 5 layers, which come and go at
  the bottom. New ones are dry air and sand. The draft begins as five columns and three layers.
- A name is up to 30 characters, trimmed, and a blank one is "A Nameless Sky". A character is a
  Unicode code point, so 🌧 is one and a flag is two. The field drops whatever is past the thirtieth.
  Typing a name, from start to end, always gives the same name as pasting it.
- Undo takes back placing, resizing and copying, until the page is reloaded or another tab changes
  the draft. It leaves the name alone, except that undoing a copy brings back the earlier name.
- The browser keeps one draft. Editing it changes no game or star.

**The verdict** is the first of these that applies: "It needs a garden.", "It needs a cloud.", "It's
too big to check.", "It can't be won." or "Par N." Only a sky with a par can be played or shared.

**A sky is too big if play can reach more than 20,000 positions in it.** That counts the start, and
each other position that's still open and has enough water left for its gardens. Positions that
differ only in their puddles, or in a garden's spare drops, count once. They all count even if the
sky can be won in one move, since a hint may have to search any of them. The largest of the eighteen
has 6,448. No verdict, link or hint may take more than two seconds on an ordinary computer.

**Playing.** "Play" opens the sky as choosing it from the list would. Its par is worked out afresh
whenever it's opened or comes back, and is never read from a link or from what's saved.

- Two made skies with the same cells and ground are one sky, with one entry, one score and the name
  that it was last opened under. A game in it carries on under a new name.
- A made sky is never one of the eighteen or a daily one, and its stars aren't among the 54.
- A cloud of 7 or more shows its number, in place of that many drops.

**A link** is the page's address, a `#`, and then JSON such as this, as base64url with no padding:

    {"name":"A Nameless Sky","chart":"..5..\n.....\n.....\n_H1H_"}

The name is trimmed and isn't blank. The chart has a line for each layer and then the ground, with
no spaces.

| Air | | Ground | |
|-|-|-|-|
| `.` `~` | dry, damp | `_` | sand |
| `o` `*` | cold, cold with a drop | `H` | hay |
| `1` to `9` | a cloud | `1` to `3` | a garden |

- Opening one plays its sky and leaves the draft alone. A kept game in that sky carries on, unless
  it's won or lost, and any other is replaced. The link then leaves the address bar, so a reload
  follows the kept game.
- Anything else after the `#`, or a sky that has no par, brings "That link isn't a sky that can be
  played." The visit opens as usual, and nothing saved changes.

**"Your skies"** lists each made sky that's been opened, the latest first. A kept game's coming back
doesn't count as opening it.

- No single press removes a sky. "Remove" asks first, as in `Remove "Two"?`, with the focus on
  "Keep", and only the question's "Remove" removes it. Escape keeps it and leaves the list open. If
  a link closes the list, or another tab removes the sky, the question goes too.
- Removing one keeps its score, and any game in it.
- A saved entry that can't be read is ignored by itself. Its stars go by the par that was saved with
  it, but it's checked again before it's played or shared.
- With storage full or blocked, making, playing and sharing go on, with no notice. A removal needs
  no room, so it's saved even when storage is full.

## What's proved

The proofs cover the game's rules, for a sky of any size. **They stop short of the page and the
browser.** So for every rule below, these are only tested: what a click, a key or a drag asks for,
what's then shown, when something is saved, and its trip through storage or the address bar.

**Playing**

- Every move follows rules 1 to 6, and a game is won, lost or still open as rule 7 says. A move is
  refused only if the game is over or there's no such layer, and then nothing changes.
- The counts of water in clouds, in the air and on the ground are right, and add up to the total.
- A game is always its sky's start with its moves played. A move adds only that move, Undo takes off
  only the last, Restart takes off all, and a hint changes none.
- A forecast has exactly the drops that its move would let fall, and where each would stop. Working
  it out can't change the game.

**Hints and par**

- The solver always finishes. It finds a shortest win if there's any win at all.
- A hint is true for as long as it shows. Its move starts a shortest win, of the length that it
  gives. If it says that there's no way to win, there isn't, and it names the fewest moves to undo.
- An open game always has a hint, if its sky can be won. Asking when it's over changes nothing.
- Asking makes a game hinted if a hint is given, and not otherwise. Moves and Undo leave that as it
  was. After Restart, or in a sky that's opened afresh, the game isn't hinted.
- The daily sky's par is the fewest moves that win it, and is at least five. That a sky is found for
  each date is only tested, on 90 dates.

**Stars**

- A win earns three stars if it takes no more than par and its game isn't hinted. Any other win
  earns two or one, as the rules say.
- Only a winning move can record a score, so a game that comes back records none. That every win
  does get recorded and saved is only tested.
- Joining a tab's unsaved wins to the saved ones leaves each sky with the more stars of the two.
- Recording a win leaves its sky with those stars or the ones that it had, whichever is more. No
  other sky's stars change. A made sky is separate from any other with its name, and from one of the
  eighteen with its cells. That no two of the eighteen share a title is only tested, and so is
  adding up the stars.
- Good saved scores are read unchanged. A bad entry doesn't spoil the others, so long as the text is
  still a list of scores with no title twice. Telling a good entry from a bad one is only tested.
- Nothing saves to the browser but a win, the sound switch, the kept game, the draft and "Your
  skies". That the last four leave the scores alone is only tested.

**A game that comes back**

- It's its sky's start with exactly the kept moves played. It's hinted if it was when it was kept,
  and not otherwise, and no hint is showing.
- It comes back if its sky is found, the rules allow every move, and it wasn't won. Otherwise the
  first unwon sky opens, with no moves.
- The sky has the kept title, and a made one has the kept cells and ground. That a sky which exists
  is always found is only tested.

**Made skies**

- One that's being played can be won in its par and in no fewer, whatever link or saved text it came
  from.
- Opening one carries on an earlier game if that's unfinished and has the same cells and ground, and
  the game stays as hinted as it was. Otherwise it starts afresh. Which earlier game is looked at,
  the tab's or the kept one, is only tested.
- A verdict is true, and the first that applies. "Too big" means that the count of positions is over
  20,000, but the counting is only tested.
- Only a sky with a par gets a link, and the link reads back as exactly that sky and name. That
  every sky with a par in the maker can be played and shared is only tested, and so is refusing a
  link that's cut short.
- The draft always has 3 to 6 columns and 2 to 5 layers, and a name has 1 to 30 characters. Placing
  changes one cell or plot. Resizing keeps those that remain, and adds dry air and sand. Undo,
  copying and trimming are only tested, and so is that typing a name matches pasting it.
- Adding a sky to "Your skies" puts it first, in place of any entry that it had. Removing one leaves
  the others. Only the function that asks the question can remove one. That it waits for a yes is
  only tested, with double clicks, double taps and held keys.
- Joining a tab's unsaved list to another tab's keeps each entry that the other added or renamed,
  and brings back none that it removed. Every other sky in this tab's list stays. The order is only
  tested, and so is telling that the other tab opened a listed sky again.

The proofs don't rule out a panic or say how long anything takes, and they take a sky's start to be
whatever its chart is read as. The claims are in rules/, levels/ and made/, under site/src. Those on
which code may save are in app.stet and saved.stet, and rest on Stet's experimental model of a page.

## What's only tested

- **The eighteen levels' pars.** A test compares every one with the proved solver. "It can't be done
  in fewer" rests on that, and it's proved that no game beats a par that's right.
- **Reading a level** from its chart, and that a sky reads back from the chart that's written for
  it.
- **The two seconds.** A script times the slowest skies that a random search found, in Chromium.
  Here a verdict took at most 0.3 s and a hint 0.1 s. A link took 0.6 s, with loading the page and
  checking a kept game that was as slow. With the processor slowed four times, that link took 2.0 s.
- **What the page says and does.** Mixes of clicks, drags, forecasts, hints, Undo, Restart, changes
  of level, links and reloads in two tabs are compared with a plain model, step by step, with the
  scores and the list that they save. Another model follows two tabs as storage fills and empties.
  Scripts play with the browser's storage really full, and with it blocked.
- **The picture.** Tests read cells, clouds' drops, gardens, hay and the forecast back from the
  canvas's pixels. Others check that the animation ends on the sky that the rules gave.
- **The controls:** dragging, interrupted touches, two fingers, keys, Undo, reloads and two tabs.
  Other layouts are tested with the key events that they'd send, and not with a real keyboard.
- **Reduced motion.** After each kind of change, the painting stops, and leaves just what a fresh
  painting would. The page still looks for a change in every frame.
- **Forced colors,** emulated in a light theme and a dark one. Pictures of the screen show each
  cell, plot and piece, what's in it, and each choice and focus. No real theme was tried.
- **The page without WebAssembly,** in Chromium with `--js-flags=--jitless`.
- **The layout.** On every level, and for every kind of ending, no part of the page covers another
  or runs off the side. That's measured in twelve windows, from 320 by 256 to 1280 by 800. So
  are the maker, the list, its question, and made skies with the widest name and the most water.

The choice and timing of notes are tested, but nobody has listened to them. The sky is described
for screen readers, but hasn't been tried with one.

## The code

| In site/src | |
|-|-|
| rules/ | The rules, the solver, the session and the scores, with no vars or views |
| rules/position.stet | The game as mathematics, in which the claims about winning are written |
| rules/proofs/ | The lemmas behind those claims, which a reader can skip |
| rules/searches.stet | The long searches, which run as WebAssembly |
| made/ | A made sky's grid, verdict, name and link, and the list of them, with no vars or views |
| levels/ | The eighteen levels, the maker of the daily one, and which a visit opens on |
| play.stet, draft.stet, saved.stet | The game in hand, the maker's draft, and what's kept between visits |
| turn.stet, tune.stet | When each part of a move is seen and heard |
| paint/, scenery.stet | The drawings, and the canvas that they're painted on |
| app.stet and the other views | The controls and dialogs, each beside its style sheet |

The page uses Stet's look, icons, dialog, tooltips and shortcuts, and a toast for a bad link. It
leaves extra/gestures, which pans and zooms a whole picture, since a drag here belongs to one layer
and one finger. A result or a hint isn't a toast, since it has to stay until the sky changes. It
leaves extra/undo, whose history no claim can read, so Undo plays the earlier moves again. In the
maker, that would bring back the whole draft, and so lose a name that was typed since. And it leaves
widgets/list_keys, which moves along one list, since the maker's cells go both ways.
