# Knock Out the Props

This is a puzzle about building stone bridges, which you play in a browser. A wooden frame holds each arch up until its keystone drops. Knock the frame out, and the arch pushes outward on both of its piers. With a frame or two and a few stones for ballast, you have to free every arch in as few moves as you can. There are twelve bridges, and you can draw more.

## Start it

Run this in the project's folder, and open http://127.0.0.1:8080.

    stet run --watch

It needs Stet, whose pages are experimental, and Node 22.15 or later. It has only been tried in Chromium.

## Play a bridge

The page opens on The Mill Race, which has piers A, B and C, two dotted bays, and one frame in the yard. Each pier's tag shows how hard it's pushed, out of the most that it can resist.

1. Press the bay between A and B. The frame goes there, arch AB is built on it, and the keystone drops.
2. Press that arch to lift its frame, and then press the bay between B and C. Arch AB is now free, and B's tag reads 6/7, so B just holds.
3. Press arch BC, and then the yard. The two arches now balance each other, and B's tag reads 0/10.

The page says "The bridge stands!" Three moves is the fewest possible, so you earn three stars.

You can also drag a piece, or use Tab and Enter. If a pier gives way, **Undo** takes the move back. **Hint** gives the next move of a shortest finish, **Ledger** sets out every pier's load, and **Rules** lists the keys.

## Draw and share a bridge

1. Press **Bridges** and then **New design**. The drawing office opens on a draft with one arch.
2. Type Brook as its name, and press **Add a bay**. The verdict is par 3.
3. Type 2 for pier C, and press Enter. C is now too light, so the verdict is "can't be finished".
4. Press **Add a stone**. That can weigh C down, so the verdict is par 4.
5. Press **Copy link**. Anyone who can reach your site can play the bridge by that link:

       http://127.0.0.1:8080/?plan=12-r1-12-r1-2&frames=1&stones=4&name=Brook

6. Press **Play** to try it yourself. It's now listed in Bridges, and **Edit** leads back to the office.

To publish the game, run `stet release`, which writes the site to site/dist.

## The rules

### Moves and forces

- A move carries one frame or one stone, or waits for a keystone. A keystone drops at once in a bay that's one column wide, and takes one more move for each further column. Until then its frame has to stay.
- An upper frame stands on the free arch below it. An upper pier rises with the first frame beside it. Stones go on piers, and may stay there for good.
- Weights and thrusts are whole numbers, and all the weight reaches the ground through piers or frames. An arch weighs 12 for each column. A framed arch bears on its frame. A free one gives half of its load to each pier, and any odd unit to the right one.
- A free arch pushes each pier outward with ¼ of its load if it's pointed, ½ if it's round and ¾ if it's flat, rounded up.
- A pier hands its load and its unbalanced thrust to whatever it stands on. On a pier, that thrust has an arrow of its own. On an arch, opposite thrusts cancel, and the rest goes through to the pier on that side.
- A pier's limit is half of its load, rounded down, and it fails only when its unbalanced thrust is more than that. Piers are judged only once a piece has been put down, so a frame's new place can steady the arch that it has just left.
- A collapse names the first pier that gave way. That's the one furthest beyond its limit, or the earlier letter in a tie. The arches beside it fall, framed or free, and so does all that stood on what fell. Then the piers that are left are judged again. Every pier that had been built keeps its letter in the picture.
- While you hold a piece, the arrows show what would happen if you put it where you're pointing, or in the yard if it can't go there. Putting it back where it lay costs no move, and while it's dragged over that spot the arrows show it staying. A stone counts as part of its own pier, even where it reaches into the one above.

### Par and hints

- Par is the fewest moves possible. It earns three stars, and up to two moves more earn two. Stars show only once par is known.
- A design's verdict is its par, "can't be finished" or "too large to check". Every listed bridge gets one, however long the list is, and they're worked out again after a reload.
- The search gives up once it has reached over 40,000 positions without a collapse, and never by the clock. It tells equal stones apart, so that's over 20,000 even if you don't. Hint has the same limit, counting from where you are.
- With equal stones, a hint says where the one to lift is, and marks it.

### The office

- There's one draft. It begins as a new design, as a copy of any bridge, or by Edit in a design's game. Beginning another sets it aside with no warning, as a step that can be undone, as edits can.
- The picture is the finished bridge without stones, and marks the piers that are beyond their limits. A bay is added at the right of its tier, and is removed with the pier on its right.
- A design has 1 to 3 tiers, each with at least one bay, and at most 12 arches and 9 columns. Spans are 1 to 3, and each upper bay lies within one bay of the tier below. Piers weigh 1 to 60. There are 1 or 2 frames, and up to 2 stones of 1 to 12, which may be equal. A name has up to 40 Unicode code points of any kind.
- An edit that would break a limit is refused, and the reason is always left in sight.
- Pressing a button enters the number that's being typed. If that's refused, Play stays in the office and lists nothing, and its next press plays the draft as shown. Any other button does its job, and the reason stays until the edit after it. If the button is refused too, both reasons show. Bridges and Rules cover the bar, so they repeat the reason.
- A number that isn't written as a whole one gets Stet's own notice instead, and doesn't stop Play.

### Links and the list

- The office and the game offer a design's link, such as `?plan=30-f1-40-f3-48-f1-42_c1-12-r1-12-r1-8-r1-14&frames=2&stones=2,8&name=Toll`. Tiers go from the ground up, parted by `_`. Pier weights alternate with bays, which are `p`, `r` or `f` and a span. An upper tier may begin with `c` and its first column, which is otherwise 0. Stones and name are optional, and other fields are ignored.
- Opening a link lists its design under the twelve, by the link's name. If the link has no name, a listed bridge keeps its own, and opens under it. A link that's malformed or beyond the limits says what's wrong, offers the list, and saves nothing.
- Designs that differ only in name, or in the order of their stones, are one bridge. One with no name reads as Untitled bridge.
- Removing a bridge removes its moves and its best score. Nothing done with one bridge changes another's.

### What Play does

A draft *continues* a bridge once Edit is pressed in that bridge's game, or once it's played as that bridge. That lasts through edits, Undo, Redo, a reload and Back to your draft. A new design or a copy continues nothing, even if it looks just like the last draft. Nor does a draft that was set aside and that Undo or Redo brings back.

1. Play lists the draft under its own name, even an empty one, and opens it as a game like any of the twelve. If that bridge is listed already, it keeps its place and takes the draft's name.
2. If the draft continues a different bridge that's listed under exactly the same name, Play *replaces* that one. Two bridges with no name have the same name. The old version leaves the list, and the draft takes its place unless it has its own. So no such round of Edit and Play makes the list longer. Nothing else replaces a bridge.
3. The old version keeps its moves and its best score, but only its link leads back to it, and lists it again.

The office's bar says beforehand which bridge Play replaces. It also says which one Play renames, unless that's the one that the draft continues. Both warnings count a number that's still being typed.

### Saving, and two tabs

- The browser keeps your best scores, your list, the draft and the moves on each unfinished bridge, which Undo can still take back. Moves that you've undone or started over from are forgotten when you leave the bridge. The draft's Undo is forgotten at a reload.
- Tabs share the draft, and the bridge that it continues. Two tabs on one bridge show the same game, except that finishing it in one starts it afresh in the other.
- A bridge that's removed in another tab goes to 0 moves, with nothing to undo or redo, whatever state its game is in. A move lists a removed or replaced bridge again.
- Edit continues the version that its tab shows, even if another tab has replaced it, so Play then replaces nothing. A rename doesn't reach a game that's open in another tab either, so Edit there gives a draft with the old name.
- Play takes off only the bridge that it has warned of, even if another tab has just changed the list. If that change means a rename that the bar hasn't told of, the press stays in the office and tells of it.

## What's proved

These two commands run the proofs and the tests. The tests need Chromium.

    stet prove --thorough
    stet test --thorough --scripts

The proofs hold for any bridge and any position, unless the code panics or never answers. They're about the rules, and not the page. The files are in site/src.

- All the weight reaches the ground, and each part's load and unbalanced thrust are what the rules give (forces.stet, loads.stet, thrust.stet).
- A game is lost exactly when a standing pier is pushed beyond its limit. The first pier to give way, each later one, and what falls with each are as the rules say. A collapse always ends, and only when every pier that's left holds (game.stet, collapse.stet, works.stet).
- A game starts with only its lowest piers built, and is won exactly when every part stands free and no pier fails. Each move is recorded once, in order, and none is taken after the end (game.stet, works.stet).
- A move is taken exactly when the rules allow it, and changes just what they say. Nothing stands on a part that isn't standing, stones are only on built piers or in the yard, no frame is lost or gained, and no arch is freed before its keystone drops (rules.stet, stage.stet, works.stet).
- Recording a score keeps the better one, and the stars are as the rules give (scores.stet).
- A finish that Hint finds is allowed and safe, and none is shorter. A design's par is the fewest moves that finish it. When the search finds that there's no finish, there is none, and it gives up only past its limit (solver.stet, verdict.stet).
- A design is accepted exactly when it's within the limits, though the one about upper bays is only tested. The piers that the office finds beyond their limits are exactly those that are (design.stet, forces.stet).
- The text of a link reads back as exactly its design. Two designs count as one bridge exactly when the rules say so (proofs/link.stet).
- Saving or removing one bridge's moves, best score or listed name changes no other's (attempts.stet, scores.stet, shelf.stet).
- Given the bridge that a draft continues, listing the draft changes the list just as steps 1 and 2 of Play say, and no third bridge is lost, moved or renamed. The rules behind the two warnings name a bridge exactly when it would leave, or when one other than the old version would be renamed (shelf.stet).

## What's only tested

model.tests is a second copy of the rules of moves and forces, which calls none of the game's code. The tests compare the two after every move from every position that a player can reach on the twelve bridges, and on small made-up ones.

- That comparison checks that tiers become the right *plan*, the lettered piers and arches that the proofs are about. Other tests check that they make one exactly when each upper bay lies within one below.
- The twelve pars are written in by hand, and both the hints' search and the model's have to find them. Small made-up designs' verdicts are compared with the model's too.
- The hints' search has to come to the model's answer from every position of the first six bridges, and from up to 200 of each of the others.
- The sentence about a collapse's later piers is compared with the model for every collapse that a player can cause.
- Made-up designs of any size have to be reachable by edits, and every point of their pieces has to lead back to where the piece lies. Examples check that each edit changes just what it names, which way a part falls, and which reason is given for a refused move, edit or link.
- Page tests check all that the page shows, does and saves, including the two examples above (readme.tests). That takes in links in the browser's address, the name that a link opens under, which bridge a draft continues, and that nothing but Play replaces a bridge. It also takes in two tabs, that warnings and reasons are in sight, and that each hint and verdict shows beside its own position, in lists of up to 301.
- After each event of every page test, a bridge with no moves on record has to have nothing to undo or redo (session.stet).

The artwork was checked by eye, in still pictures. No test checks how the animations look or how the sounds sound, or that turning them off silences them.

## Stet's parts

The page uses the starter's look, icons, dialog, tooltips, shortcuts, extra/data_table and extra/undo. It leaves out extra/zoomable, since dragging to pan would compete with dragging a piece, so a wide bridge scrolls sideways on a phone. It leaves out toasts, since its messages have to stay for as long as they're true. The office uses plain fields and not extra/data_table's grid, since piers and bays alternate and aren't rows of one kind, and a phone has its own pickers for those fields.
