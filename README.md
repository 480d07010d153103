# Knock Out the Props

A puzzle of twelve stone bridges. A wooden frame holds each arch up until its keystone drops. Knock the frame out, and the arch pushes outward on both piers. With a frame or two and a little ballast, free every arch in as few moves as you can. Then draw your own, and share them.

Drag a frame or a stone, or press it and then its new place. Tab and Enter work too. While you hold a piece, the arrows show what would happen if you put it where you're pointing, or in the yard if it can't go there. Putting a piece back where it lay never costs a move, and while it's dragged over that spot the arrows show it staying. A stone counts as part of its own pier, even where it reaches into the one above. **Hint** gives the next move of a shortest finish, **Ledger** sets out every pier's load, and **Rules** has the keys. Your best scores are kept in the browser, and so are the moves made on each unfinished bridge, which Undo can still take back. Moves that you've undone or started over from are forgotten when you leave the bridge. Two tabs on the same bridge show the same game, except that finishing it in one starts it afresh in the other.

    stet run --watch                 # serves it on port 8080
    stet prove --thorough
    stet test --thorough --scripts   # needs Node 22.15 or later, and Chromium
    stet release                     # writes the site to site/dist

It's written in Stet, whose pages are experimental. It has only been tried in Chromium.

## The rules

- A move carries one frame or one stone, or waits for a keystone. A keystone drops at once in a bay that's one column wide, and takes one more move for each further column. Until then its frame has to stay. An arch weighs 12 for each column.
- An upper frame stands on the free arch below it. An upper pier rises with the first frame beside it. Stones go on piers, and may stay there for good.
- Weights and thrusts are whole numbers, and all the weight reaches the ground through piers or frames. A framed arch bears on its frame. A free one gives half of its load to each pier, and any odd unit to the right one.
- A free arch pushes each pier outward with ¼ of its load if it's pointed, ½ if it's round and ¾ if it's flat, rounded up.
- A pier hands its load and its unbalanced thrust to whatever it stands on. If that's an arch, the thrust goes through it to the pier on that side. If it's a pier, the thrust has an arrow of its own there. Opposite thrusts on one arch cancel there, and only the rest goes on.
- A pier's limit is half of its load, rounded down, and it fails only when its unbalanced thrust is more than that. Piers are judged when a piece has been put down. A bridge needn't stand while a piece is being carried, so a frame's new place can steady the arch that it has just left.
- A collapse names the first pier that gave way. That's the one furthest beyond its limit, or the earlier letter in a tie. The arches beside it fall, and so does all that stood on what fell. A framed arch falls with a pier beside it, as a free one does. Then the piers that are left are judged again. Every pier that had been built keeps its letter in the picture.
- Par is the fewest moves possible. It earns three stars, and up to two moves more earn two.

## Your own bridges

- **Drawing.** Bridges opens the drawing office on a new design, or on a copy of any bridge. Its picture is the finished bridge without stones, and marks the piers that are beyond their limits. Edits can be undone, and the draft survives a reload, though its Undo doesn't. There's one draft, which every tab shares. Opening the office on another design replaces it, with no warning, as a step that Undo takes back. A bay is added at the right of its tier, and is removed with the pier on its right.
- **Limits.** A design has 1 to 3 tiers, each with at least one bay, and at most 12 arches and 9 columns. Spans are 1 to 3, and each upper bay lies within one bay of the tier below. Piers weigh 1 to 60. There are 1 or 2 frames, and up to 2 stones of 1 to 12, which may be equal. A name has up to 40 characters of any kind, counted as Unicode code points. An edit that would break a limit is refused, with the reason.
- **Refused numbers.** No number is refused without the reason being left in sight. Pressing a button enters the number that's being typed. If that's refused, Play stays in the office and lists nothing, and its next press plays the draft as shown. Any other button does its job, and the reason stays until the edit after it. If the button is refused too, both reasons show. Bridges and Rules cover the bar, so they repeat the reason. A number that isn't written as a whole one gets Stet's own notice instead, and doesn't stop Play.
- **Par.** A design's verdict is its par, "can't be finished" or "too large to check". **The search gives up once it has reached over 40,000 positions without a collapse,** and never by the clock. It tells equal stones apart, so that's over 20,000 even if you don't. Hint gives up in the same way, counting from where you are. Every listed bridge gets its verdict, however long the list is. Verdicts aren't saved, so they're worked out again after a reload. Stars are shown only once par is known.
- **Playing.** Any design can be played as the twelve are, and Edit leads back to the office. With equal stones, a hint says where the one to lift is, and marks it.
- **Links.** The office and the game offer a design's link, such as `?plan=30-f1-40-f3-48-f1-42_c1-12-r1-12-r1-8-r1-14&frames=2&stones=2,8&name=Toll`. Tiers go from the ground up, parted by `_`. Pier weights alternate with bays, which are `p`, `r` or `f` and a span. An upper tier may begin with `c` and its first column, which is otherwise 0. Stones and name are optional, and other fields are ignored. A link that's malformed or beyond the limits says what's wrong, offers the list of bridges, and saves nothing.
- **The list.** Playing a design, or opening its link, lists it under the twelve. Designs that differ only in name, or in the order of their stones, are one bridge, listed under the latest name given. Play gives the draft's name, even an empty one. A link with no name leaves the listed name as it was, and opens the bridge under it. Removing one removes its moves and its best score. If it's still open in another tab, it goes to 0 moves there with nothing to undo or redo, whatever state its game is in, and a move lists it again. Nothing done with one bridge changes another's moves or best score.
- **Tuning.** A draft *continues* a bridge once Edit is pressed in that bridge's game, or once it's played as that bridge. That lasts through edits, Undo, Redo, a reload and Back to your draft, and every tab shares it. New design and Edit a copy start a draft that continues nothing, even if it looks just like the last. A draft that was replaced, and that Undo or Redo brings back, continues nothing either. Edit continues the version that its tab shows, even if another tab has replaced it, so Play then replaces nothing.
- **Replacing.** If the draft has become a different bridge, and has exactly the name that the one it continues is listed under, Play puts it in that one's place. Two designs with no name have the same name. If it's listed already it keeps its own place, and the old version leaves all the same. Nothing else replaces a bridge. The old version keeps its moves and its best score, but only its link leads back to it. That lists it again, as does a move in a tab where it's still open. Once its first version is listed, no round of Edit and Play under one name, or none, makes the list longer, so long as the version that it starts from is still listed.
- **Renaming.** A listed bridge that a draft lands on takes the draft's name, or loses its own if the draft has none. No name reads as Untitled bridge. A rename doesn't reach a game that's open in another tab, so Edit there gives a draft with the old name.
- **The warnings.** The office's bar says beforehand which bridge Play replaces, and which it renames, unless that's the one that the draft continues. Both count a number that's still being typed. Play takes no other off the list, even if another tab has just changed it. If that change means a rename that the bar hasn't told of, the press stays in the office and tells of it.

## What's proved

These hold for any bridge and any position, unless the code panics or never answers. They're about the rules and not the page: what's shown, and what reaches the browser's storage, are only tested. So is turning a bridge's tiers into its *plan*, the lettered piers and arches that the rules work on. The files are in site/src.

**Forces and collapses**

- All the weight of the masonry and the placed stones reaches the ground, through piers and frames (forces.stet, loads.stet).
- Each part's load and unbalanced thrust are what the rules above give. That includes opposite thrusts canceling on an arch (forces.stet, thrust.stet).
- A game is lost exactly when a standing pier is pushed by more than half of its load. The first to give way is the one furthest beyond its limit, or in a tie the earlier in the plan (forces.stet, game.stet, collapse.stet).
- A part falls exactly when it gives way or loses something that it stands on, and a stone falls exactly when its pier does. Each later pier is picked by the same rule from what's left, and each fall is put down to the pier that caused it. A collapse always ends, and only when every pier that's left holds (works.stet, collapse.stet).

**Moves and scores**

- A game starts with only its lowest piers built, and is won exactly when every part stands free and no pier fails. Each move is recorded once, in order, and none is taken after the end (works.stet, game.stet).
- A move is taken exactly when the rules allow it. The piece goes where it's sent, a frame frees the arch that it leaves, and a pier rises only beside a new frame. A new keystone takes one move for each column of its span after the first, and the others come down by a step. Nothing else changes (rules.stet, works.stet).
- Nothing stands on a part that isn't standing, stones are only on built piers or in the yard, and no frame is lost or gained. An arch is only freed after its keystone has dropped (stage.stet, works.stet).
- Recording a score keeps the better of the old and the new. The stars for a score and a par are as the rules above give (scores.stet).

**Hints and par**

- A finish that Hint finds is allowed and safe, and none is shorter. When it finds that there's no finish, there is none (solver.stet).
- A design's par is the fewest moves that finish it, and "can't be finished" means that no moves do (verdict.stet). The twelve bridges' pars are written in by hand, and only tested.
- The search gives up only after reaching over 40,000 positions without a collapse (solver.stet).

**Your own bridges**

- A design is accepted exactly when it's within the limits above. One limit is only tested: that each upper bay lies within one bay below (design.stet).
- The piers that the office finds beyond their limits are exactly those pushed by more than half of their load, in the finished bridge without stones (forces.stet, works.stet).
- The text of a design's link reads back as exactly that design, name and all. Two designs count as one bridge exactly when they differ in no more than name and the order of their stones (proofs/link.stet).
- Saving or removing one bridge's moves, best score or listed name changes no other's (attempts.stet, scores.stet, shelf.stet).
- A new version takes the old one off the list exactly when it's a different bridge with the same name, and the warning goes by that same rule. The list then gets no longer. The new version takes the old one's place, unless it's listed already, in which case it keeps its own. Either way it has the draft's name, even an empty one, so the next version under that name adds no tile. No third bridge is lost, moved or renamed. The rule for the other warning gives a name exactly when a bridge other than the old version is renamed, and it's that bridge's (shelf.stet). Which bridge counts as the old version is only tested.

## What's only tested

model.tests is a second copy of the rules of moves and forces, which calls none of the game's code. The tests compare the two after every move from every position that a player can reach on the twelve bridges, and on small made-up ones.

- That a level's tiers become the right plan, with the right weights, and with its piers lettered in the plan's order. The comparison with the model covers that.
- That each bridge's par is the fewest moves. Both the hints' search and the model's own search have to find it.
- That the hints' search comes to an answer. It's compared with the model's from every position of the first six bridges, and from up to 200 of each of the others.
- That a design's tiers make a plan exactly when each upper bay lies within one below, and that its verdict is asked for with its own frames and stones. Small made-up designs' verdicts are compared with the model's.
- That each edit changes just what it names, and that made-up designs of any size can be drawn by edits.
- Which bridge a draft continues, that the warnings are in sight before Play is pressed, that a link with no name opens under the listed one, and that nothing but Play replaces a bridge.
- That a link gets through the browser's address unharmed, and that a malformed one is refused.
- That every point of a piece leads back to where it lies, on made-up designs.
- That a bridge with no moves on record has nothing to undo or redo. That's checked after each event of every page test (session.stet).
- Which reason is given for a refused move, edit or link, that no button hides a refused number's reason, and which way a part falls.
- That the sentence about a collapse's later piers names them in order, and says which were beyond their limits already. It's compared with the model for every collapse that a player can cause.
- All that the page shows and does: the arrows, tags, sentences, stars and ledger, clicks, keys and drags, Undo, and saving scores and half-built bridges. That includes putting the search's answer into words, and showing it only for the position that was asked about. It also includes the office, the list, showing each verdict beside its own design, in lists of up to 301, and saving each bridge under its own key.

The artwork was checked by eye, in still pictures. No test checks how the animations look or how the sounds sound, or that turning them off silences them.

## Stet's parts

The page uses the starter's look, icons, dialog, tooltips, shortcuts, extra/data_table and extra/undo. It leaves out extra/zoomable, since dragging to pan would compete with dragging a piece, so a wide bridge scrolls sideways on a phone. It leaves out toasts, since its messages have to stay for as long as they're true. The office uses plain fields and not extra/data_table's grid, since piers and bays alternate and aren't rows of one kind, and a phone has its own pickers for those fields.
