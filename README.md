# Soaking Off the Stamps

A puzzle on a canvas. Dip an envelope in warm water to float its stamps into the layout that the album shows, in few dips, and without washing the address away.

Pull a drop in from any edge, and let go to dip. The buttons do the same, and so do the arrow keys and Enter. You see what a dip will do before you make it. Undo is free, and so is asking where you stand, but being shown a dip limits that win to two stars. The album has 24 envelopes, of which the first six teach the rules. Today's post and Lucky dip make up more, and each has a link that gives a friend the same one. The browser keeps your best scores, any envelope that you leave half played, and your shortest win on each, which Redo retraces when you come back.

It's written in Stet, whose pages are experimental. It has only been tried in Chromium.

    stet run --watch    # serves the page, with Node 22.15 or later
    stet prove
    stet test --scripts # needs Chromium, and Python for the scripts

## The rules

These fill in what SPEC.md leaves open.

- A dip goes in by whole squares, from one to the whole envelope. It soaks each stamp that's even partly under water, and that stamp's number goes down by one.
- At zero a stamp comes loose, and rises until all of it is clear of the water. It pushes loose stamps ahead of it, and catches under a stuck one or at the envelope's far edge.
- It then clings with its full number again, even if it couldn't move.
- The address takes a set number of wettings, whether or not a stamp is covering it. One more makes it run, and that dip has to be undone.
- Only the stamps' places have to match the picture, and not their numbers. No envelope has two stamps of one design.
- Unaided, par earns three stars, up to two over earns two, and any other finish earns one.
- The status gives a dip's result only once the showing ends or is cut short.
- A dip is heard unless the sound is muted, even if the browser had stopped the page's audio.
- At rest, an unfilled mount's dashes show even over a stamp, but never over a number. Its name is on its largest uncovered part, or is left out if it has none.
- Each stamp that a dip would move has its landing outlined in its own color.
- A shortcut in the middle of a pull ends the pull, so letting go makes no dip.
- A second finger on the basin ends the pull and cancels the aim. No touch on the basin then aims or dips until every finger has left it. The basin doesn't zoom.
- The envelope's description gives each stamp's place, size, number and full glue, for a screen reader.
- A new visit to `/` opens the album's first unfinished envelope, and the address changes to name it, in the same step of the browser's history. So a reload, Back or Forward returns to the envelope that was on show there.
- A link that has `post` or `envelope`, but names no envelope, opens the album's first unfinished one and says so. That stays until the player aims, uses a control under the basin or its shortcut, or goes to an envelope by a good link, as the album's buttons do. Its address is left as it is.

**Hints**

- Hint, or H, first says where the player stands: on par, able to finish over par, unable to finish in par more dips, or with the ink run. It goes by the shortest finish that keeps the ink from running. Off par, it also gives the fewest undos that get back on par. That's free, and it cancels any aim.
- While that answer shows, the button and H take a second step. Show me aims the finish's first dip, with ties going to Left, Top, Bottom, Right, and then to the shallowest. If there's no finish, Go back makes the undos, for free, and Redo can bring them back.
- The answer goes after the second step, or when the player aims, undoes, redoes, resets, opens another envelope, or cancels with Esc or a tap on the basin.
- A held key's repeats do nothing to a hint, and nor does the second click of a double click. So a double click on Hint only asks, and one on Show me or Go back counts as a single click.
- An answer comes within two seconds, whether the network is slow, hanging or gone. Until then the status says "Thinking…", the page goes on responding, Hint does nothing, and whatever would clear the answer cancels it. The search runs in a worker. If the worker hasn't started in 0.3 seconds, as when its script is late, the page searches by itself, and stands still for that moment. A script that arrives after that changes nothing on show, and serves the next hint.

**Helped wins**

- Show me marks the envelope as helped, even if that dip is never made, except on the album's first six. The first answer warns of that, unless the leaf already says "Helped".
- A helped win earns its usual stars, but two at most. Its slip says so, and offers Try it unaided, which opens the envelope fresh with nothing to redo.
- The mark survives Undo, Reset, reloads and damaged kept dips, and applies in every tab. If the browser refuses to keep it, it lasts for the visit. It ends only when an envelope that was left won opens fresh, by that button or on a return. A win that's undone or reset wasn't left won.
- A game that has been played under the mark stays helped until its own tab opens it again, even if another tab ends the mark, and playing on in it brings the mark back. Any other tab loses the mark, along with a dip that Show me had aimed there. A mark that comes after a win doesn't change that win.

**Retracing a win**

- The browser keeps the dips of each envelope's shortest win, helped or not, for the album and the post. Among equals it keeps an unaided one over a helped one, and otherwise the latest.
- When the player comes to an envelope and it opens with no dips made, that win waits under Redo. Each Redo makes its next dip, and the last brings up the slip. A half-played envelope opens with nothing to redo. Choosing the envelope that's already open doesn't open it again.
- From there it's an ordinary game. Undo, Reset and hints leave the win under Redo. A dip of the player's own empties Redo, and so does Try it unaided, until the next time that the envelope opens fresh.
- While no dips are made and that win waits, the status goes on "Redo retraces your win in 4 dips." If that win was helped, and the leaf doesn't already say "Helped", it goes on "Redo retraces your helped win in 4 dips, and limits this one to two stars."
- Redoing any dip of a helped win marks the envelope as helped again, as Show me does. Otherwise a reload and Redo would turn that win into three stars. It costs nothing while it only waits.
- A win that Redo finishes isn't a new one, so it changes no score and no kept win.
- A win from before wins were kept has no dips to retrace, and kept dips that are damaged or don't win count as none. The stars stay, and the next win is kept, whatever its length. If the browser refuses a win's dips, nothing is said, and any earlier win stays.

**What the browser keeps**

- It keeps each envelope's dips, for the album and the post. The envelope comes back as it was left, even with its ink run, and with no animation or sound. Undo, Reset and Hint work on those dips. Undone dips and the aim aren't kept.
- An envelope opens fresh if it was left won, if its kept dips are damaged, or if one isn't allowed. No score changes.
- Playing one envelope never erases another's dips or score, even from a second tab. Two tabs on the same envelope each play their own game, and the one that changed last is kept.
- It keeps the fewest dips of each envelope's unaided wins, and apart from those, of its helped ones. Scores from before there were helped wins count as unaided. The post's go by their number, apart from the album's, whose total is out of 72. The leaf, the album and Today's post show the most stars that any one win earned. A win's stars reach the leaf when its showing ends.
- Scores are kept in four lists: the album's and the post's, each unaided and helped. A list that's damaged counts as empty, so all of its stars go, and nothing is said. The other lists, kept dips and kept wins stay, but retracing a win doesn't bring its stars back. The next win of that kind starts the list again. The damaged text is then set aside in the browser's storage, as under `scores.unread`, and the page never reads it again.
- The status says so if the browser refuses to keep the dips, and that envelope then opens fresh. A browser that's killed can lose the dips and scores of its last minute. It has no lock on its storage, so of two wins that two tabs save within a few milliseconds, one's score or dips may be lost.

**What must always hold**

- A game that comes back is exactly what its dips, made legally from the start, would give. Leaving and returning never gains a dip, a wetting or a star.
- A hint is true of the position on show: its finish exists and none is shorter, "can't" is never wrong, and its undos are the fewest that work.
- Once the page has loaded, a hint comes within two seconds, whatever the network does.
- A helped win never earns three stars.
- What waits under Redo when an envelope opens is a whole win that the player made on that envelope.
- A kept win is never replaced by a longer one, and an unaided one never by a helped one of the same length.
- A touch of two or more fingers on the basin never makes a dip.
- No best score is ever lost, made worse or given to another envelope, including those that an earlier version saved.
- Every envelope, picture, par and shared link stays as it is.

## Limits

- Redo's warning is part of the offer to retrace a win, so it hides with the offer while a forecast, a hint or a damaged link's notice shows. Redo still costs the star then.
- A hint can take over two seconds on a much slower device.
- Reloading a damaged link opens whichever envelope is first unfinished by then.

## What's proved

These hold for every envelope and every dip, provided that the code doesn't crash or run forever. A dip is proved not to run forever.

No proof covers the browser's storage. That scores, dips and wins are saved, and found again under the right envelope, is only tested. They can still be lost, as "What the browser keeps" says.

**A dip**

- Any dip from one square to the whole envelope is allowed, until the game is won or the ink has run.
- A dip of n squares soaks just the stamps that have a square within n of that edge. It counts as one wetting if the address has such a square, and otherwise as none.
- A stamp only moves in a dip that soaks it while its number is 1, and it then has its full number again. Any other soaking takes one off its number, and a dry stamp doesn't change.
- Stamps keep their shape, stay on the envelope and never overlap, at every square of their rise.
- They only move straight up, and never get past a stamp that was in their way, stuck or loose.
- A loose stamp only stops in the water if it's caught: at the far edge, under a stuck stamp, or under another that's caught. So it pushes any loose stamps that have room.
- A stamp stops at the waterline, unless another that has floated pushed it higher.
- Only one arrangement meets all of those rules, so they fix exactly where each stamp lands.

**A game**

- Every picture, in the album or from the post, was reached by legal dips, after which the ink hadn't run and no stamp covered the address. That's checked on every call that makes a puzzle, which replays the route and refuses an unfair one.
- A player wins just when every stamp is in its pictured place and the ink hasn't run, and is stopped just when it has run. So every puzzle can be won, and nobody wins with an address that can't be read.
- No envelope from the post can be won under its par, which is at least three.
- A win's stars follow the rules above, so one that counts as helped never earns three. Which wins count as helped is only tested.
- A score is only recorded for a win. That proof relies on Stet's experimental model of a page. That the score is that win's number of dips is only tested.
- Adding a score never loses an earlier one, makes it worse, or changes another envelope's.
- An envelope's scores give it the most stars that any one of its wins earned, helped or not.

**A hint**

- Its finish exists, keeps the ink from running and takes at most par dips, and none is shorter. The dip to show is allowed, starts such a finish, and wins any tie by the rule above.
- If it has no finish, then no legal dips, up to par of them, make the picture without the ink running.
- After its undos, what's left of par is enough to finish, and after fewer it isn't. There are no undos just when the dips made and the finish add up to no more than par. That they can't add up to less is proved for the post, and tested for the album.
- That the hint is about the position on show is only tested, and so are its words, its two steps and its speed.

**Coming back**

- A saved game comes back with the same dips, stamps and wettings, even with its ink run. One that was won comes back fresh. That a helped game comes back helped is only tested.
- Even a damaged save gives either a fresh game, or all of the dips that it holds, made legally from the start. It never gives a game that's already won.

**A kept win**

- Even a damaged save gives either no win, or a whole one: all of the dips that it holds, made legally from that envelope's start. That they're the player's own dips, and that they wait under Redo, is only tested.
- Of a new win and the saved one that was found, the shorter is chosen to keep. If they're equal, it's the unaided one if just one was helped, and otherwise the new one. Its dips, and whether it was helped, read back unchanged.

**A mount**

- The part of a mount that's chosen for its name is inside the mount, and clear of the stamps that it's given. That there's a name whenever there's room, and that it fits, are only tested.

The proofs stop there. None says what the page draws, or which dip a gesture makes.

## What's only tested

- That the album's pars are the fewest dips possible. A plain search, which is separate from the post's, checks all 24 in full. It also checks some envelopes from the post.
- That none of the first six envelopes can be done at par without the rule that it teaches, and that each envelope keeps its number and its par.
- That the post finds an envelope for a seed, and that a link goes on giving the same one. 105 seeds are pinned, and two of those in the browser too.
- The words of a forecast and of a hint, and that a score is saved under the right envelope, beside those that were there, for the album and the post.
- A hint's two steps, what clears or cancels it, and held keys and double clicks.
- The helped mark: its warning, what it survives, what ends it, and how it acts with two tabs or full storage.
- That dips are kept through a reload, Back, other tabs and full storage, and that Undo, Reset and Hint work on them. The longest game that's tested has 3,001 dips.
- That a win waits under Redo by each way of coming to an envelope, what empties Redo, and the status's offer, which warns just when Redo would cost a star. That a retraced helped win stays helped, and how wins are kept with several tabs, damage or full storage. The longest that's tested has 3,001 dips.
- That a reload, Back or Forward returns to the envelope that was on show, and that a visit to `/` takes one step of the history.
- The stars on the leaf and on Today's post, what becomes of damaged scores, the notice of a damaged link, and that a result waits for its showing.
- That the game in play is the pictured one, that its aim is allowed, that Undo can get back to the start, that Redo leads to the whole of a waiting win, and that a hint's answer is about the position on show. Those are checked after every event of every page test.
- The drawing. Tests read pixels back as the digit on a stamp, at rest and in the water, as the depth on the drop, as the landings on five routes, as the dashes of every mount in the album, and as the whole layout of one envelope and its picture. They also check that the animation never overlaps two stamps, and sinks just the squares that the rules wet. The digits' shapes follow Liberation Serif, so those tests may fail with another font.
- The page: the mouse, touches of one to three fingers, keys, held keys, interrupted gestures, windows from 320 by 256 up, all of the album in sight from 1280 by 800 up, and a game through the whole album.
- That each canvas is painted again if the browser wipes it, that a dip's tones reach the speakers until Undo or Mute, even after the audio was suspended or closed, that each mount's name is whole along the hints' route through every envelope in the album, that an envelope comes back still and silent, that a finger still dips after a lift that went unreported, that the costliest hints come within two seconds while the page keeps moving, and that hints come in that time on ten kinds of bad network. The scripts in test/ check those, since a page test can't.

Dips are also compared with a separate model, on the album's envelopes and on generated ones of any shape from 3 to 8 squares a side. Hints are compared with a plain search, on the album's first 15 envelopes and on some from the post. No test checks what the tones sound like.

## The code

In site/src, rules/ has the game and nearly all of its claims, with no vars or views. It has two searches: search.stet lists what an envelope can become, for the post, and finish.stet heads for one picture, for the hints. stage/ has the geometry of the gesture, the animation and the mounts, art/ draws, and views/ has the markup. The files beside them hold the page's state, starting with game.stet. At the top, proofs/ has what the prover saved from its longer searches.

The page uses Stet's look, icons, dialog, shortcuts, tooltips and extra/undo. It leaves out toasts, since a forecast or a verdict has to stay for just as long as it's true, and tabs, since the album fits on one sheet.
