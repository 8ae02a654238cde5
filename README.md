# Soaking Off the Stamps

This is a puzzle that's played in a browser. You dip an envelope in warm water to float its stamps into the layout that the album shows, in few dips, and without washing the address away.

The album has 24 envelopes, and the first six teach the rules. Today's post and Lucky dip make up more, each with a link that gives a friend the same one. The browser keeps your stars, your half-played envelopes and your best wins.

## Start it, and win an envelope

You need Stet, and Node 22.15 or later. Stet's pages are experimental, and this one has only been tried in Chromium. In this folder, run:

    stet run --watch

1. Open <http://127.0.0.1:8080/?envelope=1>. The Balloon is at the bottom of the envelope, and the album's picture has it at the top.
2. Press **Bottom** twice. The status, which is the line under the basin, says "Bottom edge, 2 deep. Balloon will float."
3. Press **Dip 2 deep**. The Balloon floats up, the status says "That's the picture, in 1 dip.", and you earn three stars.

You can also pull a drop in from any edge and let go, or aim with the arrow keys and press Enter. Undo is free, and so is asking Hint where you stand. Being shown a dip can cost a star.

## What's proved, and what's only tested

The rules of the puzzle are proved, for every envelope and every dip. What the page draws, says and saves is only tested. The proofs assume that the code doesn't crash or run forever, though a dip is proved to end.

**Dips.** It's proved that a dip soaks, counts down and moves just the stamps that the rules below say, and wets the address when they say. Stamps keep their shape, stay on the envelope, and never overlap or get past one that was in their way. Only one arrangement meets those rules, so they fix where each stamp lands. Which dip a gesture or a key makes is only tested.

**Puzzles.** It's proved that you win just when the stamps match the picture and the ink hasn't run, and that every puzzle can be won. Each picture was reached by legal dips that left the address readable, which is checked whenever a puzzle is made. No envelope from the post can be won under its par, which is at least three. The album's pars are only tested, by a separate search of all 24. So is the promise that a link goes on giving the same envelope, for 105 posts.

**Stars.** It's proved that a win earns the stars that the rules give, so one that counts as helped never earns three. Adding a score never loses an earlier one, makes it worse or changes another envelope's, and an envelope's scores give it the most stars that one of its wins earned. A score is only recorded for a win, though that proof relies on Stet's experimental model of a page. Which wins count as helped, and that a score is that win's number of dips, are only tested.

**Hints.** It's proved that a hint is true of the position that it's given, and that the dip to show starts the shortest finish and wins any tie by the rule. That it's about the position on show is only tested, and so are its words, its two steps and its speed.

**Coming back.** It's proved that a saved game reads back exactly, unless it was won, and that a saved win does too. Even a damaged save gives either nothing, or all of the dips that it holds, made legally from the start, and coming back never wins a game. The choice between a new win and the saved one is proved to follow its rule. No proof covers the browser's storage, so it's only tested that scores, dips, marks and wins are saved, and found again under the right envelope.

**The page.** Everything else is only tested. The tests play the whole album in Chromium, use the mouse, keys and up to three fingers, read pixels back from the canvas, and try windows from 320 by 256 up. They also try several tabs, full or damaged storage, games of 3,001 dips and ten kinds of bad network. No test checks what the tones sound like.

To run the proofs and the tests, you also need Chromium and Python:

    stet prove
    stet test --scripts

## The rules

These fill in what SPEC.md leaves open. The *leaf* is the album's page beside the basin, and the *slip* is the result that lands on the basin. A *mount* is the dashed place where a stamp belongs. *Par* is the fewest dips that win.

A rule in **bold** must always hold, whatever else is changed.

### Dips and stars

- A dip goes in by whole squares, from one to the whole envelope, until the game is won or the ink has run. It soaks each stamp that's even partly under water, and that stamp's number goes down by one.
- At zero a stamp comes loose, and rises straight up until all of it is clear of the water. It pushes loose stamps ahead of it, and catches at the envelope's far edge, or under a stamp that's stuck or caught. It then clings with its full number again, even if it couldn't move.
- A dip that reaches the address is one wetting, whether or not a stamp is covering it. The address takes a set number of those. One more makes it run, and that dip has to be undone.
- Only the stamps' places have to match the picture, and not their numbers. No envelope has two stamps of one design.
- Par earns three stars, up to two over earns two, and any other finish earns one. **A helped win never earns three,** and otherwise earns its usual stars.

### What you see, hear and touch

- Each stamp that a dip would move has its landing outlined in its own color.
- At rest, an unfilled mount's dashes show even over a stamp, but never over a number. Its name is on its largest uncovered part, or is left out if it has none.
- The status gives a dip's result, and the leaf a win's stars, only once the showing ends or is cut short.
- A dip is heard unless the sound is muted, even if the browser had stopped the page's audio.
- The envelope's description gives each stamp's place, size, number and full glue, for a screen reader.
- A shortcut in the middle of a pull ends the pull, so letting go makes no dip.
- **A touch of two or more fingers on the basin never makes a dip.** The second finger ends the pull and cancels the aim, and no touch there aims or dips until every finger has left. The basin doesn't zoom.

### Links

- A new visit to `/` opens the album's first unfinished envelope, or its first if all are finished. The address changes to name it, in the same step of the browser's history. So a reload, Back or Forward returns to the envelope that was on show there.
- A link that has `post` or `envelope`, but names no envelope, is damaged. It opens what `/` would and says so, and its address is left as it is. That notice stays until the player aims, uses a control under the basin or its shortcut, or goes to an envelope by a good link, as the album's buttons do.
- **Every envelope, picture, par and shared link stays as it is.**

### Hints

- Hint, or H, first says where the player stands: on par, able to finish over par, unable to finish in par more dips, or with the ink run. It goes by the shortest finish that keeps the ink from running. Off par, it also gives the fewest undos that get back on par. That's free, and it cancels any aim.
- **A hint is true of the position on show: its finish exists and none is shorter, "can't" is never wrong, and its undos are the fewest that work.**
- While the answer shows, the button and H take a second step. Show me aims the finish's first dip, with ties going to Left, Top, Bottom, Right, and then to the shallowest. If there's no finish, Go back makes the undos, for free, and Redo can bring them back.
- The answer goes after the second step, or when the player aims, undoes, redoes, resets, opens another envelope, or cancels with Esc or a tap on the basin.
- A held key's repeats do nothing to a hint, and nor does the second click of a double click.
- **Once the page has loaded, a hint comes within two seconds, whatever the network does.** Until then the status says "Thinking…", the page goes on responding, Hint does nothing, and whatever would clear the answer cancels it.
- The search runs in a worker. If that hasn't started in 0.3 seconds, the page searches by itself, and stands still for that moment. A worker's script that arrives later changes nothing on show, and serves the next hint.

### Helped wins

- Show me marks the envelope as helped, even if that dip is never made, except on the album's first six. The first answer warns of that, unless the leaf already says "Helped". Redoing any dip of a helped win marks the envelope too, but that win costs nothing while it only waits.
- The mark survives Undo, Reset, reloads and damaged kept dips, and applies in every tab. If the browser refuses to keep it, it lasts for the visit. It ends only when an envelope that was left won opens fresh, on a return or by Try it unaided. A win that's undone or reset wasn't left won.
- A game that has been played under the mark is helped, and so is its win. It stays helped until its own tab opens it again, even if another tab ends the mark, and playing on in it brings the mark back. Any other tab loses the mark, along with a dip that Show me had aimed there. A mark that comes after a win doesn't change that win.
- A helped win's slip says so, and offers Try it unaided, which opens the envelope fresh.

### Retracing a win

- The browser keeps the dips of one win for each envelope, from the album or the post. A new win takes its place, except that **a kept win is never replaced by a longer one, and an unaided one never by a helped one of the same length.**
- When the player comes to an envelope and it opens with no dips made, that win waits under Redo. **What waits is a whole win that the player made on that envelope.** Each Redo makes its next dip, and the last brings up the slip. A half-played envelope opens with nothing to redo. Choosing the envelope that's already open doesn't open it again.
- From there it's an ordinary game. Undo, Reset and hints leave the win under Redo. A dip of the player's own empties Redo, and so does Try it unaided, until the next time that the envelope opens fresh.
- While no dips are made and that win waits, the status offers it, as in "Redo retraces your win in 4 dips." If it was helped, and the leaf doesn't already say "Helped", the offer is "Redo retraces your helped win in 4 dips, and limits this one to two stars."
- A win that Redo finishes isn't a new one, so it changes no score and no kept win.
- A win from before wins were kept has no dips to retrace, and kept dips that are damaged or don't win count as none. The stars stay, and the next win is kept, whatever its length. If the browser refuses a win's dips, nothing is said, and any earlier win stays.

### What the browser keeps

- It keeps each envelope's dips, for the album and the post, but not undone dips or the aim. **A game that comes back is exactly what its dips, made legally from the start, would give, so leaving and returning never gains a dip, a wetting or a star.** It comes back even with its ink run, and with no animation or sound. Undo, Reset and Hint work on its dips.
- An envelope opens fresh if it was left won, if its kept dips are damaged or not allowed, or if the browser refused to keep them. The status tells of a refusal when it happens. No score changes.
- Playing one envelope never erases another's dips or score, even from a second tab. Two tabs on the same envelope each play their own game, and the one that changed last is kept.
- A score is the fewest dips of an envelope's wins. There are four lists of them: the album's and the post's, each unaided and helped. Scores from before there were helped wins count as unaided. **No best score is ever lost, made worse or given to another envelope, including those that an earlier version saved.**
- The leaf, the album and Today's post show the most stars that any one win earned. The album's total is out of 72, and leaves out the post.
- A list of scores that's damaged counts as empty, so all of its stars go, and nothing is said. The other lists, kept dips and kept wins stay, but retracing a win doesn't bring its stars back. The next win of that kind starts the list again. The damaged text is then set aside, as under `scores.unread`, and the page never reads it again.

## Limits

- Redo's warning hides with the offer, while a forecast, a hint or a damaged link's notice shows. Redo still costs the star then.
- A hint can take over two seconds on a much slower device.
- Reloading a damaged link opens whichever envelope is first unfinished by then.
- A browser that's killed can lose the dips and scores of its last minute.
- A browser has no lock on its storage. Of two wins that two tabs save within a few milliseconds, one's score or dips may be lost.

## The code

The page is in site/src, and starts at app.stet. These files hold its state:

| File | What it does |
|-|-|
| game.stet | It opens an envelope, and carries out what the player does. |
| links.stet | It reads and writes the page's address. |
| marks.stet | It keeps the helped marks, and knows whether this game is helped. |
| bookmarks.stet, wins.stet, collection.stet | They keep half-played dips, best wins and scores. |
| advice.stet | It gets a hint's answer from the worker. |
| keys.stet, pointer.stet | They turn keys and pulls into the game's moves. |
| playback.stet, sound.stet | They show a dip, and play its tones. |

words.stet has all of the status's words. views/ has the markup, art/ draws, and stage/ has the geometry of the gesture, the animation and the mounts. The part of a mount that's chosen for its name is proved to be inside it, and clear of the stamps that it's given.

rules/ has the puzzle and nearly all of the claims, with no vars or views. There, aid.stet says in one table why a win is helped, and timeline.stet has Undo's history. It has two searches: search.stet lists what an envelope can become, for the post, and finish.stet heads for one picture, for the hints. At the top, proofs/ has what the prover saved from its longer searches.

Each file's tests are beside it. The page tests share helpers.tests, and all tests can use the routes and sketches in rules/examples.tests. Dips, pars and hints are compared with the slow models in rules/model.tests, which have to stay apart from the code that they check. The tested claims in game.stet, such as that Undo can always get back to the start, are checked after every event of every page test. The tests that read digits expect Liberation Serif, and may fail with another font.

The scripts in test/ check what a page test can't, such as sound and a hint's speed. They share chromium.py and audio.py.

The page uses Stet's look, icons, dialog, shortcuts, tooltips and extra/undo. It leaves out toasts, since a forecast or a verdict has to stay for just as long as it's true, and tabs, since the album fits on one sheet.
