# Knock Out the Props

A puzzle of twelve stone bridges. A wooden frame holds each arch up until its keystone drops. Knock the frame out, and the arch pushes outward on both piers. With a frame or two and a little ballast, free every arch in as few moves as you can.

Drag a frame or a stone, or press it and then its new place. Tab and Enter work too. While you hold a piece, the arrows show what would happen. **Hint** gives the next move of a shortest finish, **Ledger** sets out every pier's load, and **Rules** has the keys. Your best scores are kept in the browser, but a half-built bridge isn't.

    stet run --watch                 # serves it on port 8080
    stet prove --thorough
    stet test --thorough --scripts   # needs Node 22.15 or later, and Chromium
    stet release                     # writes the site to site/dist

It's written in Stet, whose pages are experimental. It has only been tried in Chromium.

## The rules

- A move carries one frame or one stone, or waits for a keystone. A keystone drops at once in a narrow bay, and after one or two more moves in a wider one. Until then its frame has to stay.
- An upper frame stands on the free arch below it. An upper pier rises with the first frame beside it. Stones go on piers, and may stay there for good.
- Weights and thrusts are whole numbers, and all the weight reaches the ground through piers or frames. A framed arch bears on its frame. A free one gives half of its load to each pier, and any odd unit to the right one.
- A free arch pushes each pier outward with ¼ of its load if it's pointed, ½ if it's round and ¾ if it's flat, rounded up.
- A pier hands its load and its unbalanced thrust to whatever it stands on. If that's an arch, the thrust goes through it to the pier on that side.
- A pier's limit is half of its load, rounded down, and it fails only when its unbalanced thrust is more than that. Piers are judged when a piece has been put down, and not while it's being carried.
- A collapse names the first pier that gave way. That's the one furthest beyond its limit, or the earlier letter in a tie. Whatever it held up falls, and the piers that are left are judged again.
- Par is the fewest moves possible. It earns three stars, and up to two moves more earn two.

## What's proved

These hold for any bridge and any position, in every call that returns. The files are in site/src.

- The load that reaches the ground through piers and frames equals the weight of all the masonry and the placed stones. Each part's load and unbalanced thrust are exactly what the rules above give (forces.stet, loads.stet, thrust.stet).
- A game is lost exactly when a standing pier is pushed by more than half of its load, and a collapse's first pier is the one that the rule above picks (forces.stet, game.stet, collapse.stet).
- A game is won exactly when every part stands free and no pier fails. Each move counts once, and none is taken after the end (game.stet).
- Nothing stands on a part that isn't standing, stones are only on built piers or in the yard, and no more frames are in use than there are. An arch is only freed after its keystone has dropped (works.stet).
- Recording a score never makes a best score worse (scores.stet).

## What's only tested

- That a level's tiers become the right plan, which moves are allowed, and that a piece goes where it's sent.
- That each bridge can be finished in its par, and that the hints' search finds nothing shorter. The pars came from a separate breadth-first search, which isn't in this project.
- How a collapse spreads beyond its first pier.
- All that the page shows and does: the arrows, tags, sentences, stars and ledger, clicks, keys and drags, Undo, and saving.

The artwork was checked by eye, in still pictures. No test checks how the animations look or how the sounds sound.

## Stet's parts

The page uses the starter's look, icons, dialog, tooltips, shortcuts, extra/data_table and extra/undo. It leaves out extra/zoomable, since dragging to pan would compete with dragging a piece, so a wide bridge scrolls sideways on a phone. It leaves out toasts, since its messages have to stay for as long as they're true.
