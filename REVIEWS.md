# Reviews

## 2027-01-08, at 400351a

Two small bugs. I found no wrong par, no wrong pier blamed, and no bridge replaced without the warning.

Below, Ford is `?plan=12-r1-2-r1-8-r1-2&frames=1&stones=4&name=Ford`, Plank is `?plan=6-r1-6&frames=1&name=Plank`, and each case starts with nothing saved.

### Bugs

1. **Play drops a number that's beyond its limit, and gives no reason.**
   - Input: on a touch screen of 390 by 800, open Ford and tap Edit. Set pier B to 6. Type 15 in Stone 1, and tap Play without pressing Enter. Typing 70 for pier A does the same.
   - Right answer: the player is told "A stone weighs 1 to 12." README.md says that an edit that would break a limit is refused, with the reason.
   - What it did: it opened the game with a stone of 4, and that version replaced Ford in the list. The reason wasn't drawn in any frame, and isn't there after Edit. With a mouse it shows only while the button is down. This is a whole number, so it isn't the notice that the ticket accepts.
2. **A finished bridge that's removed in another tab doesn't start afresh, and can be finished again with no score.**
   - Input: open Plank in two tabs. In the first, play `yard>AB AB>yard`. In the second, remove Plank. In the first, press Undo and then Redo.
   - Right answer: the first tab goes back to 0 moves at the removal. README.md says that if a removed bridge is still open in another tab, it starts afresh there.
   - What it did: it kept its 2 moves. After Undo and Redo it said "The bridge stands!", and Plank was listed again with no best score.

### For the owner to decide

- **Tuning can take over a bridge that has another name.** This is README.md's open question. Open `?plan=12-r1-6-r1-8-r1-2&frames=1&stones=4&name=Weir`, and then Ford. Edit, set B to 6, and Play: the only tile is Ford. Edit, set B to 7, and Play: Weir's design is off the list too. Both warnings said "Play replaces Ford", and nothing ever named Weir.
- **With no name, a round can make the list longer,** which the ticket's first "must hold" rules out if it's read round by round. Open `?plan=7-r1-6&frames=1&name=Weir`, and then `?plan=6-r1-6&frames=1`. Play with A at 7, and then with A at 8. The list has 2 tiles, then 1, then 2.
- **Edit in a game can lose an unplayed draft, with no warning.** Draw a design and don't play it. Open Plank, press Edit, and reload. The design is gone for good, since only Undo had it. README.md says so, but the page doesn't.
- **A replaced version can't be got back after a reload, unless its link was kept.** Finish Plank, Edit, set A to 5, Play and reload. The only tile can't be finished, Undo is empty, and Back doesn't lead to the old one. Its best score is still saved, but nothing on the page leads to it.
- **Do opposite thrusts on one arch cancel?** README.md says that a pier's thrust goes through the arch below "to the pier on that side", and On the Crown's advice says the same. In `?plan=36-r3-36_c1-12-r1-12&frames=1`, C leans left by 6 and D leans right by 6, both on arch AB. The page cancels them, shows A and B at 36/36, and gives par 5. If each went to its own side, both would be at 42/36 and it couldn't be finished. Cancelling is reasonable, but no rule says it. The Toll House has two piers on one arch too.

### What I tried

All of it was on the built site in headless Chromium, by mouse, keys and emulated touch. No real phone or other browser was tried.

- 284 random designs of up to three tiers and six arches, against a model of my own that also cancels thrusts on an arch. Every verdict agreed, as did the tags or the first pier after each of 1,783 moves.
- Twenty odd names through Edit, Play and a reload, such as a NUL, a newline, bad UTF-8, `%2541`, and 40 and 41 emoji. Fourteen odd or malformed links.
- Half-typed numbers before Play, a refused span, double clicks on Play, Edit and Next bridge, and the game's keys while a dialog is open.
- Two tabs on one game and on one draft, the browser's Back to a page that had missed changes, and full storage.
- The widest and tallest designs, with drags, in three sizes of window. The slowest of five large verdicts took 1.8 s, and no frame took over 60 ms.

## 2027-01-08, second review, at 04ad574

Two more small bugs. I looked where the review above didn't, and found no lost data, no wrong figure, and no bridge replaced without the warning. The code is the same as it was then. Ford and Plank are as above, and each case starts with nothing saved.

### Bugs

1. **With over 100 small designs listed, the rest never get a verdict, and one of them can be finished for no stars.**
   - Input: open `?plan=A-r1-B&frames=1` for every A and B from 11 to 20, and then Plank. Open `?bridge=mill-race`, and press Bridges. Then choose Plank, and play `yard>AB AB>yard`.
   - Right answer: Plank has par 2, and earns three stars. README.md gives every design a verdict, and sets no limit on the list.
   - What it did: the page threw an uncaught "never settles", and Plank's tile still said "checking…" after a minute. Its game said so too, and ended with "There are no stars until its par is known." So did the verdict in the office, until the design was changed. With 150 designs, 50 tiles were stuck, and with 90 there was no error. Closing Bridges and opening it again gave Plank its par, but the fault came back after a reload.
2. **A stone that's dragged and put back where it was can go to another pier, and cost a move.**
   - Input: open `?plan=40-f1-40_12-r1-12&frames=1&stones=4,8`, and play `yard>AB AB>CD 4>A 8>A`. Take the stone of 4 by its top third, drag it a little way aside, and let it go at the very point where it was taken. A mouse and a finger do the same.
   - Right answer: it stays on A, at 4 moves, as when it's taken by its middle. Pointing at that same spot describes pier A, and the tests hold that putting a piece back costs nothing.
   - What it did: the stone went up to pier C, at 5 moves, and C's tag went from 0/6 to 0/8. Undo takes it back. I saw it only with two stones stacked on a tier whose arches are all flat and of span 1, which none of the twelve has.

The first bug of the review above isn't only in Play. In Ford's office, type 70 for pier D and click Add a stone with a mouse. The stone is added, the 70 is dropped, and no reason is left on the page.

### For the owner to decide

- **Finishing a bridge in one tab empties it in the other.** Open Plank in two tabs, and play `yard>AB AB>yard` in the first. The second follows the first move, and then goes to 0 moves while the first says "The bridge stands!" README.md says that two tabs show the same game. The score is kept.
- **A listed bridge's name can't be cleared.** Open Ford, Edit, clear the name, and Play. The game is headed Untitled bridge, but its tile still says Ford. Edit, set B to 6, and Play: there are two tiles, though both rounds were under one name. README.md's open question has the same rule, but here no round took a tile away first.
- **A rename doesn't reach a game that's open in another tab.** Open Ford in two tabs. In the second, Edit, rename it Weir, and Play. The first is still headed Ford, and its Edit gives a draft named Ford. Set B to 6 there and Play: the list has Weir and Ford.

### What I tried

All of it was on the built site in headless Chromium. No real phone or other browser was tried.

- All twelve bridges and two designs, finished at par by following Hint, once each by clicks, by drags and by taps on a phone's screen. Each hint marked what it named, and each pier's arrows added up to its tag. With the mouse, each preview was what then happened, and the Ledger agreed with the picture.
- 2,100 random steps in two tabs, against a model of my own of the ticket's rules: links, Edit, copies, renames, Undo, Redo, reloads and removals. The list, the draft and the warning agreed after every step, through 302 Plays of which 36 replaced a bridge.
- Lists of 10 to 300 designs, storage that's blocked altogether, and a tab that was frozen while another played the draft.
- Names typed through an input method, also at the limit. Thirteen ways to write a number, such as `6.0`, `1e1` and `６`. Copy link with a number half typed.
- Shortcuts with Ctrl, Alt, capitals and a Russian layout, sorting the Ledger, and that turning the sound off starts no more notes.
- Windows from 320 to 1,366 wide, and a phone on its side.
