# Drawing Inside the Feedback

Point a camera at its own screen, and you get a tunnel. This web page lets you draw in that tunnel. It has up to four imaginary cameras, each of which shows the whole page again, so every stroke repeats into tunnels, spirals and ferns.

## Running it

It's written in Stet, whose pages are experimental, and it has only been tried in Chromium. You need Node 22.15 or later, and the tests need Chromium.

    stet run --watch    # serves the page at http://127.0.0.1:8080
    stet prove          # proves the claims
    stet test           # runs the tests, which takes several minutes
    stet test --scripts # also runs the scripts in test/

The scripts in test/ start Chromium without its sandbox.

## The words that it uses

- The **page** is the square that you draw on. It's 1,000 units across, whatever its size on your screen.
- A **camera** is a rectangle on the page, in which the whole page is shown again, smaller.
- An **original** is a mark on the page itself. The originals and the cameras are what's saved.
- An **echo** is a camera's picture of an original, or of another echo.
- A **generation** is one round of filming. An original's echo is of generation 1, and that echo's echo is of generation 2. The page has **settled** when any more would be too small to see.
- A **pin** marks where a camera's tunnel ends, which is the place that its echoes close in on.
- A **stand-in** shows your mark under the pointer when you draw inside an echo, until the real echo has had time to get there.
- A camera's **Fade** makes its echoes more transparent. An echo's **strength** is what the Fades of all the cameras on its way leave of the ink, multiplied together.
- A **stroke** is all that you draw from pressing to letting go.

## A first drawing

1. Under *Start from*, click *Blank*. You get one camera, and a border whose echoes show its tunnel.
2. Let the tunnel grow for a few seconds. Then click *Bold*, and the *Pause* button under the page.
3. Point halfway from the middle of the page to its right edge. The hint under the page says "You're inside an echo: generation 4, at 41% size", and a ring near the top right corner marks where the original will go.
4. Click. Two pink dots appear: the original in the ring, and a stand-in under the pointer.
5. Press S four times. Each press is one generation, and adds an echo that's nearer to the pointer. The fourth takes the stand-in's place, in a new color, since this camera shifts the color each time.
6. Press P to play, and the echoes go on down to the pin.

## What it does

### Drawing

*Draw* (D) works anywhere. Inside an echo, the page traces the pointer back through the topmost camera at each step, and puts the mark on the original page, so it appears in the larger echoes too. Tracing stops at the last echo that's at least 5% of the page across and keeps at least a quarter of its strength. Turn off *Draw inside echoes* to draw over the echoes instead.

A line follows the path that the browser reported, however slowly the page is running, though it may show late. It gets thinner in the smallest echoes, so that its original doesn't blot out the page, but it's never under 2 units wide at the pointer.

The cameras can't see a stand-in. It's solid, and has the original's color, so the mark takes on the cameras' color shifts and Fades when its echo arrives. It goes early if a camera on its way is moved or removed.

Cameras are transparent, which lets a fern's fronds overlap. From front to back, the page shows stand-ins, originals and then echoes. A higher camera's echoes are in front of a lower one's, and a later stroke is in front of an earlier one.

With only a keyboard, Tab to the page. The arrow keys move a crosshair by 10 units, or by 1 with Shift. With any tool, Space or Enter presses there, and a second press lets go. Escape cancels a drag on the page, though not on a slider.

### Aiming the cameras

With *Aim* (A), drag a camera's body to move it, its edge to resize and tilt it, or its pin to steer its tunnel. A camera is from 10% to 95% of the page across. You can grip an edge or a pin from a little way off. That **reach** is 12 screen pixels for a mouse, 18 for a finger, and 15 units for the crosshair.

The panel adds, removes and shuffles the cameras, and gives each one sliders, a mirror, a color shift and a Fade of 0 to 50%. At 50%, solid ink is half as strong in the first echo and a quarter in the second, and what's behind shows through. A Fade works with any color shift, and originals never fade. It's 0 in every starting scene, in a camera that's added or shuffled, and in any drawing that was saved without one.

### Erasing and recoloring

*Erase* (E) removes a whole stroke with its echoes. *Recolor* (C) gives a stroke the brush's ink, and keeps its shape, its width and its place in front or behind. Choosing an ink while in Recolor stays in Recolor. A stroke stays one stroke wherever it's saved. Each shape of a starting scene is a stroke, and so is each separate piece of a drawing that was saved before these tools existed. The border isn't one.

Both tools take the stroke whose ink is in front under the pointer, or else the nearest within reach. That ink may be a stand-in, an original, or an echo that has appeared, is at least 1% of the page across and keeps at least a tenth of its strength. While the echoes on show come from cameras that have since moved, the tools refuse echoes, and say why. A change of color shift or Fade isn't a move.

Pointing outlines the stroke's originals and the echo under the pointer, and the hint says what would happen. Letting go acts on the stroke that's outlined then, and the other echoes regrow as they do after Undo. The press is canceled if you let go on nothing or off the page, press Escape or leave the window.

### Pausing and undoing

*Pause* (P), *Step* (S) and *Replay* (R) show the echoes one generation at a time, and *Pace* sets how fast they play. A change to a camera's place, color shift or Fade only reaches the echoes as generations pass, so on a paused page they wait. After such a change or an Undo, they catch up at one generation a frame, whatever the pace, until you draw again.

"Settled at generation 11" means the picture with just those generations, and no older ones. That matters where cameras overlap, since echoes that are too small to see add up there, and could go on changing for ever. So after a stroke or a camera's move, the page grows that picture out of sight, at a generation a frame, and then shows it. The overlap may change shade at that moment.

*Undo* takes back the last 100 changes, until you reload or change the drawing in another tab. A whole drag is one change, and so is a key that's held on a slider, or an Erase or Recolor that changes something. While the page plays, Undo wipes the echoes, and they grow back. While it's paused, the other marks keep their stand-ins and echoes, and the undone mark's echoes go once the rest have been redrawn.

### Saving

The drawing is kept in the browser, and *Save a picture* downloads it as a PNG. While a change is under way or couldn't be saved, the browser asks before you leave.

Tabs share the drawing, and each change is made to the newest saved one. Another tab's save ends a drag in this tab, and keeps what it has done. It cancels an Erase or a Recolor instead, since the stroke may no longer be the same.

*Start from* offers nine starting scenes. *Recent drawings* is a row of the last three drawings that a starting scene, *Clear* or another recent drawing replaced, newest first, each with its cameras and border. It outlasts a reload, tabs share it, and it's hidden while it's empty.

- The row skips a drawing that has no marks, or has just a starting scene's with none erased or recolored. One that's already there moves to the front.
- Choosing a recent drawing opens it as one step to undo, and puts it first. The bin under it throws it away, after a question. Drawing, erasing, recoloring, Undo and Redo don't change the row.
- If a drawing can't be saved in the row, the page asks before replacing it. A no changes nothing, and a yes doesn't cover what another tab has drawn since the question.

### When something goes wrong

If the saved drawing can't be read, the page opens on Spiral, under a notice that says so. The stored text is left alone until the next change replaces it, whatever its size. A copy then stays in storage, under "scene.unread" or that with a number, for as long as it fits. It's given up without a word when a change or a recent drawing needs its room.

A row that can't be read has its own notice, and is replaced by the next drawing that's kept. Neither an unreadable row nor an unreadable drawing keeps the other from opening.

If the browser's graphics restart, the drawing and the thumbnails come back by themselves once the browser gives the canvases back. The echoes regrow as they do after Undo. A paused page stays paused, and Undo's history and any stroke that's under way are kept.

## Limits

The times here were measured by hand, in Chromium with no GPU.

### While you draw

- A mark that's drawn in an echo, over an original or other ink that's in front, can vanish behind that ink once its stand-in goes.
- Each generation blurs a mark a little, so a Fine dot deep in a 95% camera is only about a third as bright as its ink. A Fade dims it further, and with a Fade of 5, one showed at 9% of its ink.
- A camera sees 20 units past each edge of the page, so that lines aren't nicked where they cross into it. Ink that's just off the page therefore has an echo just outside the camera's frame, with no source in sight.
- A browser that doesn't report the moves between frames gets one straight line for each frame. Chromium only reports them to a page that's served over HTTPS or from the same machine.
- In a high-contrast theme, every color button but the chosen ones is a blank circle, which only its tip names.

### While you set up cameras

- A camera's middle has to stay on the page, so a dragged pin can stop 300 units short of the pointer, and nothing says why.
- On a phone, a swipe that starts on a slider and scrolls the panel can also change the camera. Undo takes that back.
- The rainbow shift needs canvas filters. In a browser without them, it tints toward violet.
- Colors are rounded in each generation. At a Fade of 1, the fortieth echo's red, green or blue can be off by about 11 in 255.
- While any camera has a Fade, a generation takes 1.3 to 2 times as long, and the finest detail in every camera is about a tenth dimmer than its Fade alone would make it. That's because the second coat that keeps thin lines bright has to be kept out of faded ink.

### While you erase or recolor

- Where cameras overlap heavily, the tools can miss a solid echo, and the hint doesn't say that it's too deep. Under two centered 95% cameras, that starts at generation 13. Four are searched through five generations, or fewer with much ink close by. The search takes the generations in turn and stops after 100,000 steps, where an echo near the pointer costs ten, and each line or group of lines in it costs about one. Originals and stand-ins are always searched.
- Faded echoes that overlap can add up to solid ink. The tools judge each echo by itself, and pass over such ink if each keeps under a tenth of its strength.
- On a touch screen, lifting a second finger during a press makes letting go change nothing, unless the first has moved since.
- An echo's outline goes round the whole stroke, even any part that an edge cuts off or that hasn't appeared yet. Where an edge cuts off the nearest ink, the reach to what's left can fall short by about half the line's width.
- Pointing takes about 10 ms a move in a starting scene with a minute's drawing, and under 20 ms with four centered 95% cameras. The first move after a change takes about 30 ms, or 0.2 s with storage full.
- A stroke of over 1,000 points has a rougher outline, which is quicker to paint. One that covers the page can still take 0.1 to 0.2 s to outline at first.

### While the page is paused

- The page gets slower the longer you draw in its echoes, so lines show later, though they keep their shape.
- Draw, Erase and Recolor go by the Fades as they're set, even if the echoes don't show them yet.
- Regrowing the echoes takes a frame for each generation, and uses the cameras as they are now. So the echoes jump if a camera has moved.
- If you remove the only camera, add another and Step, then the next regrowing gives strokes more echoes than they had. An Erase, a Recolor, an Undo or a graphics restart sets that off.

### While you save

- In a starting scene there's room for ten to twenty minutes of drawing, which the page and the recent drawings share. A minute's brisk scribbling takes 270 to 520 KB of the browser's 5 MB: about 300 on Spiral, and the most on Fern. A line keeps about 60 places a second and its corners, so a faster mouse adds less than a tenth to that.
- Large cameras that overlap fill storage much sooner, since a stroke begins a new piece in each echo that it crosses. With one of 95% and one of 90%, a minute can take 1,750 KB, which fills it in three.
- A drawing is saved in the row before it leaves the page, so it needs room twice over. One of more than 2.5 MB always gets the question.
- The row skips a starting scene if you've changed only its cameras, or erased every shape. Once that's replaced, only Undo brings it back.
- A failed save waits for the next change, even if room has been made since. A browser that's killed may lose its last minute.
- If another tab saves after this one has failed to, this one saves no more changes until it's reloaded. It only says that they couldn't be saved, and not why or what to do. *Start from* still puts its drawing in the row, but nothing suggests that.
- A tab that's still open on a version from before Fade refuses to save over a drawing that this version has saved since, and says that its changes couldn't be saved. If that old version is loaded afterward, as after a rollback, its save sets every Fade to 0. Stet then keeps the earlier text under "scene.replaced", and nothing frees that copy.

## What's proved, and what's only tested

The proofs cover geometry, counting, and which steps are called. Those about steps rest on Stet's experimental model of a page. **For every rule, it's only tested that the controls hand the proved code the right values, and that the right pixels end up on the screen.** Within that, these are proved:

- **A mark lands under the pointer.** Its original is on the page, and its echo is within 0.01 units. Tracing takes the topmost camera, and stops only outside every camera or at its limits of size and strength. The brush works out a width that's from 2 units to the chosen one in that echo, and at most 40 in the original, give or take 0.001. That the mark then shows is only tested.
- **A straight line to the pointer would pass close by each place that it skips.** That's within 2 units, or a pixel and a quarter for a place on a whole pixel, as the code measures it. That the saved line does go that way is only tested.
- **There are up to four cameras, and each shrinks the picture** to at most 96%, give or take 0.001 units. No two share a number, one can be added whenever there are fewer, and one that's added or put on top is drawn last. A pin is its own echo, to a millionth of a unit each way.
- **The picture advances once for each generation that's counted.** A generation takes one shot, and then each camera draws once, though it's only tested that they draw that shot. Only frames and thumbnails run the cameras. A paused page advances at most once for each Step, and a change neither unpauses it nor asks for a Step.
- **The echoes settle.** By the last generation, even the largest camera has shrunk the page to under one unit. No frame goes further, and a playing page doesn't stop sooner. On a model of the canvas that only counts, a settled page has just the generations that it says, all grown since the last change. It's only tested that the page does settle, and that every change starts the count again.
- **Given any piece of a stroke, just that stroke is outlined, erased or recolored.** A new stroke's pieces belong together, and to no earlier stroke. Finding the piece under the pointer is only tested, and so is giving the same one to the outline and the change.
- **Dragging a camera keeps its Fade.** With every Fade at 0, no fading step runs, and strength never stops tracing. How faint an echo looks is only tested.
- **The row has at most three drawings, and none twice.** One that's put in goes first, the others keep their order, only a new one pushes out the third, and taking one out leaves the rest. The step that replaces a drawing waits for the row's go-ahead or your yes, and the step that throws one away waits for your yes. It's only tested that each button takes that step, and that the drawing is really saved by then.

All the rest is only tested, including colors, Undo, saving, unreadable saves, graphics restarts and the notices. A saved drawing's cameras and a saved row's limits are checked at run time, as they're read. The tests read pixels in Chromium with no GPU, but for one script that emulates a GPU and crashes it. No test reaches the line that finds canvas filters missing, since Chromium has them, so the violet tint is tested by telling the page that there are none.

## The code

It's all in site/src, and most modules have their tests beside them. `erasing`, `recoloring` and `fading` are tests of a whole feature, and `helpers` has what the tests share. The scripts in test/ drive the built page in real time, for what a page test's browser can't do.

| Part | Modules |
|-|-|
| The drawing's rules | `scene` has the marks, `rig` the stack of cameras, and `row` the recent drawings. `camera`, `lens` and `plane` are the geometry, and `route` is the way from an original to an echo. |
| The tools' rules | Draw uses `trail`, `trace` and `stroke`, and Aim uses `grip`. Erase and Recolor use `pick`, which searches a `thicket` of lines and leaves the edges to `clipping`. |
| The rules of time | `player` decides what each frame does, and `settling` when to stop. `draft` regrows echoes out of sight, `ages` knows how long each mark has echoed, and `showing` which echoes are on show. |
| Plain data | These are `brush`, `colors`, `presets`, `shapes` and `suggestions`. |
| The canvas | `feedback` is the loop itself, which paints on a `sheet`. `filters` and `canvases` say what the browser lacks or has given back. |
| Input | `hand` turns the pointer into a `gesture`, and `commands` has the keys. `sight` puts together what Erase and Recolor can see. |
| Changes | `studio` has the editing commands, and `replacing` those that replace a drawing. `history` is Undo, and `playback` runs the frames. |
| Storage | `saving` has the scene and follows other tabs, `recent` has the row, and `unread` deals with unreadable saves. |
| Views | These are `app` and the rest. |

The first four parts have no vars or views.

The page uses Stet's look, icons, tabs, dialog, tooltips, toasts, shortcuts and extra/undo. It leaves out extra/gestures and extra/zoomable, which pan and zoom but can't tilt, and would take the drag that draws. It leaves out extra/panes because the page is a square that's already as large as fits.
