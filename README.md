# Soaking Off the Stamps

A puzzle on a canvas. Dip an envelope in warm water to float its stamps into the layout that the album shows, in few dips, and without washing the address away.

Pull a drop in from any edge, and let go to dip. The buttons do the same, and so do the arrow keys and Enter. You see what a dip will do before you make it, and Undo and Hint are free. The album has 24 envelopes, of which the first six teach the rules. Today's post and Lucky dip make up more, and each has a link that gives a friend the same one.

It's written in Stet, whose pages are experimental. It has only been tried in Chromium.

    stet run --watch    # serves the page, with Node 22.15 or later
    stet prove
    stet test           # needs Chromium

## The rules

These fill in what SPEC.md leaves open.

- A dip goes in by whole squares, from one to the whole envelope. It soaks each stamp that's even partly under water, and that stamp's number goes down by one.
- At zero a stamp comes loose, and rises until all of it is clear of the water. It pushes loose stamps ahead of it, and catches under a stuck one or at the envelope's far edge.
- It then clings with its full number again, even if it couldn't move.
- The address takes a set number of wettings, whether or not a stamp is covering it. One more makes it run, and that dip has to be undone.
- Only the stamps' places have to match the picture, and not their numbers.
- Par earns three stars, up to two over earns two, and any other finish earns one. The browser keeps the album's best scores. It doesn't keep a half-played envelope, or scores from the post.
- A hint follows the one route by which the picture was made. So it may ask you to undo dips that would have got there another way.

## What's proved

These hold for every envelope and every dip, provided that the call returns.

- A stamp only moves in a dip that soaks it while it displays 1. Any other soaking takes one off its number, and a dry stamp doesn't change.
- Stamps keep their shape, stay on the envelope and never overlap, at every square of their rise.
- They only move straight up, and never get past a stamp that was in their way, stuck or loose.
- Floating doesn't stop while a loose stamp is in the water with room just above it.
- A dip counts as one wetting if it reaches the address, and otherwise as none.
- Every picture, in the album or from the post, was reached by legal dips, after which the ink hadn't run and no stamp covered the address. The code ensures that by replaying each route as its puzzle is made, and refusing one that's unfair.
- Nobody wins with an address that can't be read.
- Recording a score never loses an earlier one, or makes it worse.

## What's only tested

- Which squares a dip puts under water, and that a dip comes to an end.
- Exactly how far each stamp rises and pushes others. That's compared with a separate model, on generated envelopes.
- That par is the fewest dips possible. A full search checks all of the album, and six envelopes from the post. That the post finds an envelope for a seed is likewise only tried on a few.
- Hints, stars, the forecast's words and saving.
- The page: the mouse, touch, keys, interrupted gestures, phone sizes and a game through the whole album. Tests read back the canvas's description and some of its pixels, though not the digits drawn on it. They also check that the animation never overlaps two stamps, and sinks just the squares that the rules wet.

No test listens to the sound.

## The code

In site/src, rules/ has the game and all of its claims, with no vars or views. stage/ has the geometry of the gesture and the animation, art/ draws, and views/ has the markup. The files beside them hold the page's state, starting with game.stet.

The page uses Stet's look, icons, dialog, shortcuts, tooltips and extra/undo. It leaves out toasts, since a forecast or a verdict has to stay for just as long as it's true, and tabs, since the album fits on one sheet.
