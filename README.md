# Drawing Inside the Feedback

Point a camera at its own screen, and you get a tunnel. This page has up to four imaginary cameras, each a rectangle that shows the whole page again, so every stroke repeats into tunnels, spirals and ferns.

It's written in Stet, whose pages are experimental, and has only been tried in Chromium.

    stet run --watch    # serves it at http://127.0.0.1:8080
    stet test           # needs Node 22.15 or later, and Chromium
    stet test --scripts # also drives the built page in real time, and restarts its graphics
    stet prove

## Using it

- **Draw** anywhere. Inside an echo, the page traces the pointer back to the original and puts the mark there, so it appears in the larger echoes too. A ring shows where. Turn off *Draw inside echoes* to draw over them instead. A line follows the path that the browser reported, however slowly the page is running, though it may show late.
- **Aim** a camera by dragging its body to move it, its edge to shrink and tilt it, or its pin to choose where its tunnel ends. The panel has sliders for each camera, a mirror and a color shift.
- **Fade,** from 0 to 50%, makes all that a camera shows that much more transparent than its source. At 50%, solid ink is half as strong in the first echo and a quarter in the second, and what's behind shows through. Each camera has its own, which works with any color shift, and a change reaches the echoes as a change of shift does. Originals never fade. It's 0 for a camera that's added or shuffled, in every starting scene, and in drawings and rows that were saved before there was a Fade. An echo's *strength* is what the fades of all the cameras on its way leave, multiplied together, as they're set now. Draw traces back no further than the last echo that keeps at least a quarter.
- **Erase** (E) removes a whole stroke with its echoes, and **Recolor** (C) gives it the brush's ink, keeping its shape, width and place in front or behind. Pointing outlines the stroke's originals and the echo under the pointer, and the line under the page says what would happen. Letting go acts on the stroke that's outlined then, as one step to undo, unless it changes nothing. Letting go on nothing or off the page, Escape, leaving the window and another tab's save all cancel the press. The echoes regrow as after Undo. Choosing an ink while in Recolor stays in Recolor.
- **With only a keyboard,** Tab to the page. The arrow keys move a crosshair by 10 units, or by 1 with Shift. Space or Enter presses there, and again lets go, with any tool. Escape cancels a drag on the page, though not on a slider.
- **Pause, Step and Replay** show the echoes one generation at a time. While the page is paused, the echoes don't follow a camera that you move. After a camera moves, or an Undo, they catch up at one generation a frame, whatever the pace, until you draw again. An Undo while it's paused leaves the other marks and their echoes in place. The undone mark's echoes go once the rest have been redrawn, which takes a frame for each generation, and uses the cameras as they are then.
- **Start from** one of nine scenes, or shuffle the cameras. Undo takes back the last 100 changes, until you reload or change the drawing in another tab. A whole drag, or a key that's held on a slider, is one change.
- **Recent drawings** holds the last three drawings that *Start from*, *Clear* or another recent drawing replaced, newest first, each with its cameras and border. It skips one that has no marks, or just a starting scene's with none erased or recolored, and is hidden while it's empty. One that's already there moves to the front. Choosing one opens it as one step to undo, and puts it first. Drawing, erasing, recoloring, Undo and Redo don't change the row. The bin under each throws it away, after a question.

A stroke is all that was drawn from pressing to letting go, and stays one wherever it's saved. Each shape of a starting scene is a stroke, and so is each separate piece of a drawing that was saved before these tools. The border isn't.

Erase and Recolor take the stroke whose ink is in front under the pointer: a stand-in, an original, or an echo that has appeared, is at least 1% of the page across, and keeps at least a tenth of its strength. Front means as it's painted, so a stand-in comes before an original, an original before echoes, a higher camera before a lower, and a later stroke before an earlier. With no ink right there, they take the nearest within Aim's reach. While the echoes on show come from cameras that have since moved, they refuse echoes, and say why. A change of color shift or of fade isn't a move.

The drawing is kept in the browser, and can be saved as a PNG. Tabs share it: each change is made to the newest saved drawing, and another tab's save ends a drag here and keeps it. An erasing or a recoloring is given up instead, since the stroke may no longer be the same. While a change is under way or couldn't be saved, the browser asks before you leave. A failed save waits for the next change, even if room has been made since. If another tab saves after this one has failed to, this one saves no more until it's reloaded.

The row outlasts a reload too, and tabs share it. If a drawing can't be saved at its front, the page asks before replacing that drawing, and a no changes nothing. A yes doesn't cover what another tab has drawn since the question.

A saved drawing that can't be read gives way to the spiral, under a notice that says so. The stored text is left alone until the next change replaces it, whatever its size. A copy of it then stays in storage, under "scene.unread" or that with a number, for as long as it fits. It's given up without a word when a change or a recent drawing needs its room. A row that can't be read has its own notice, and is replaced by the next drawing that's kept. Neither keeps the other from opening.

If the browser's graphics restart, the drawing and the thumbnails come back by themselves once it gives the canvases back. The echoes regrow as after Undo, a paused page stays paused, and Undo's history and any stroke that's under way are kept.

## Its rules

The page is a square of 1,000 units. The proofs cover geometry, counting, and which drawing steps are called. Two things are only tested, for every rule: that the controls hand the proved code the right values, and what ends up on the screen. The tests read pixels in Chromium with no GPU, but for one that emulates a GPU and crashes it. The proofs about which steps are called rest on Stet's experimental model of a page.

| Rule | Proved | Only tested |
|-|-|-|
| A mark in an echo lands under the pointer | For any cameras and any place on the page, the traced original is on the page, and its echo is within 0.01 units of the pointer | Turning pointer events into places, joining them into lines, and painting them, at pixel ratios of 1, 2 and 3 |
| A stroke has the shape that you drew, however slowly the page is running | Only that a straight line to the latest place would pass within 2 units of each place that's waiting to be skipped. For a place on a whole pixel it's a pixel and a quarter, which can be more in a small window. The claim measures that as the code does | That the line does go that way, by a separate measure. That the page gets every move, at ten frames a second and at full speed, playing and paused. That a mouse that reports 1,000 times a second takes at most half as much storage again as one that reports 125 times |
| A mark can be seen under the pointer, with any fade, unless other ink lies in front | Its strength and its width. By the cameras' fades, the echo that's drawn in keeps at least a quarter of its strength. It's from 5% to 100% of the page across. At any such size, the brush makes the mark at least 2 units wide, no wider than the nib, and its original at most 40 wide, give or take 0.001 | That strokes use that width. That fine pink dots keep their hue and over a quarter of their brightness, with five sets of cameras that have no fade. That dots of each width keep over a tenth of theirs, in six tunnels with fades from 2% to 50%. That a line a quarter of a pixel wide still shows |
| Where cameras overlap, the topmost is used | Tracing enters a camera if there's one under the pointer, and each step back takes the last listed camera that covers that place. It stops only outside every camera, or where its size would go under 5% or its strength under a quarter. With every fade at 0, its strength never stops it. A camera covers just its echo of the page, to 0.001 units. Cameras are drawn in the order that tracing lists them in, and one that's added or put on top goes last | That the one that's drawn last shows in front |
| Each echo is exactly one generation older than its source | A frame advances the picture once if it counts a generation, and otherwise not at all. Only frames and thumbnails run the cameras. In each generation, one shot of the picture is taken, and then each camera draws once. A paused picture advances at most once for each Step, and a change to the drawing neither unpauses it nor asks for a Step | That every camera draws that shot, so that a Step adds just the next generation's echoes. That a redrawing stays out of sight until it's done. How many generations a paused page has after one, as after an Undo |
| Cameras always shrink the picture | Any two places on the page are at most 96% as far apart in an echo, give or take 0.001 units | That an echo has just the size and tilt that were chosen |
| The echoes settle | By the last generation, even the largest camera has shrunk the page to under one unit across, and no frame goes further. A playing page doesn't stop before it has settled. On a model of the canvas that only counts generations, "Settled at generation 11" means that the echoes have grown from nothing for just 11, all since the last change | That the page does come to settle, and that every change starts the count again. That the settled picture has the right marks and cameras, and equals its Replay in every pixel |
| Undo on a paused page leaves the other marks alone | Nothing | That each piece of a stroke keeps its stand-in, and its echoes to the age that they had, if no camera has moved. That's tested in pixels, and against a plain model |
| The stroke that's outlined is the one that changes, all of it, and nothing else does | A new stroke's pieces all belong together, and to no earlier stroke. Given any piece, the outline is of just that stroke, erasing removes just that stroke, and recoloring changes just its ink. The other strokes keep their order, and the cameras and the border stay as they were | That the outline and the change are given the same piece, even if another tab saves. What the outline shows, and what cancels a press. That the settled picture is in every pixel as if the stroke had never been drawn, or drawn in its new ink. That on a paused page the other strokes keep their stand-ins and ages |
| Erase and Recolor take the ink in front, and pointing never freezes the page | Nothing | Which stroke is found, against dots that are painted forward through random cameras, with and without fades. That it's never by an echo of under a tenth's strength. That an echo can be taken just while it's on show, against a model of the canvas. That a search stops at 100,000 steps, and that no starting scene with a minute's scribbling reaches it. The times below were measured by hand |
| A camera's fade makes its echo that much more transparent | Nothing about how faintly an echo is painted. Only that dragging a camera on the page keeps its fade, and that with every fade at 0, none of the fading steps run | How strong each echo is, down a tunnel, by every route through two cameras, with a shift, over another echo and in a thumbnail. That a line thinner than a pixel survives the least fade. That the slider is one step to undo, and reaches the echoes as a shift does. That the fade is kept by a reload, another tab and the row, and is 0 in new cameras and earlier saves. That a saved picture changes with it. That with no fade, eight starting scenes are in every pixel as they were before, which was compared once, by hand |
| A pin marks where each tunnel ends | The pin is its own echo, to a millionth of a unit each way | That echoes close in on it, and that it's drawn and dragged there |
| There are up to four cameras | There are never more than four, no two share a number, and one can be added whenever there are fewer | The button that adds one |
| A replaced drawing with marks of your own comes back, until three others push it out or you agree to lose it. Changes to a starting scene's cameras alone aren't kept | The row never has more than three drawings, or one twice. One that's put in goes first, and the others keep their order. Only the third is ever pushed out, and only by one that wasn't there. Taking one out leaves the rest. The step that replaces a drawing waits for the row's go-ahead or your yes, and the step that throws one away waits for your yes | That the drawing is really saved: each button that replaces it takes that step, the row is offered its newest version, and the go-ahead only comes once that's saved or rightly skipped. That a drawing comes back in every pixel after a reload, and unchanged in another tab. What the row shows |

Colors, the rest of Undo, saving, replacing an unreadable save, coming back after the graphics restart, the notices and the controls are only tested. A saved scene's cameras, and a saved row's limits, are checked at run time, as they're read.

The owner has settled these rules and limits:

- In a starting scene there's room for ten to twenty minutes of drawing, which the page and the recent drawings share. A minute's brisk scribbling takes 270 to 520 KB of the browser's 5 MB: about 300 on Spiral, and the most on Fern. A line keeps about 60 places a second and its corners, so a faster mouse adds less than a tenth to that. A drawing is saved in the row before it leaves the page, so it needs room twice over, and one of more than 2.5 MB always gets the question. A browser that's killed may lose its last minute.
- Large cameras that overlap fill storage much sooner, since a stroke begins a new piece in each echo that it crosses. With one of 95% and one of 90%, a minute can take 1,750 KB, which fills it in three.
- A camera sees 20 units past each edge of the page, so that lines aren't nicked where they cross into it. Ink that's just off the page has an echo just outside the camera's frame, with no source in sight.
- Undo regrows the other echoes. While playing, it wipes them and they grow back. While paused, it regrows them through the cameras as they are now, so they jump if one has moved.
- Cameras are transparent, which lets a fern's fronds overlap.
- A mark that's drawn in an echo over an original, or other ink that's in front, can vanish behind that ink once its stand-in goes.
- Work on a starting scene's cameras alone doesn't join the row, so once another scene replaces it, only Undo brings it back.
- A tab that has stopped saving, because another saved after it had failed to, only says that its changes couldn't be saved, and not why or what to do.
- A paused page gets slower the longer you draw in its echoes, so lines show later, though they keep their shape.
- If a paused page's only camera is removed and another added, then after a Step, regrowing the echoes for an Erase, a Recolor, an Undo or a graphics restart gives the other strokes more than they had.
- A camera's middle has to stay on the page, so a dragged pin can stop 300 units short of the pointer, and nothing says why.
- On a phone, a swipe that starts on a slider and scrolls the panel can also change the camera, which Undo takes back.
- In a high-contrast theme, every color button but the chosen ones is a blank circle, which only its tip names.

Erase and Recolor have these limits:

- Where cameras overlap heavily, the deepest echoes are passed over. A search takes the generations in turn, and stops after 100,000 steps, where an echo near the pointer costs ten, and each line or group of lines that's tried in it costs about one. Four centered 95% cameras are searched through five generations, or fewer with much ink close by. Originals and stand-ins are always searched.
- So Erase and Recolor can miss a solid echo, from the thirteenth under just two centered 95% cameras, and the hint doesn't say that it's too deep.
- On a touch screen, lifting a second finger during a press makes letting go change nothing, unless the first has moved since.
- In Chromium with no GPU, pointing takes about 10 ms a move in each starting scene with a minute's drawing, and under 20 ms with those four cameras. The first move after a change sorts the lines, which takes about 30 ms, or 0.2 s with storage full.
- A stroke of over 1,000 points has a rougher outline, which is quicker to paint. One that covers the page can still take 0.1 to 0.2 s to outline at first.
- An echo's outline goes round the whole stroke, even any part that an edge cuts off or that hasn't appeared yet. Where an edge cuts off the nearest ink, the reach to what's left can fall short by about half the line's width.
- A starting scene with every shape erased has no marks, so the row skips it.

Fade has these limits:

- A mark that's drawn deep in a faded tunnel has a solid stand-in, and then fades to as little as a quarter when its echo arrives. A fine dot there also blurs, to about an eighth of its ink's brightness.
- Draw, Erase and Recolor go by the fades as they're set, even on a paused page whose echoes don't show them yet.
- Faded echoes that overlap add up, so cameras that overlap heavily can still fill an area with solid ink. Erase and Recolor judge each echo by itself, and pass over such ink if each keeps under a tenth.
- Colors are rounded in each generation. At a Fade of 1%, the fortieth echo's red, green or blue can be off by about 11 in 255.
- Thin lines get a second coat to keep them bright, which would undo a fade. So while any camera has one, the page also works out what unfaded ink would cover, and keeps that coat out of there. In Chromium with no GPU, a generation then takes 1.3 to 2 times as long, and the finest detail in every camera is about a tenth dimmer than its fade alone would make it.
- A tab that's still open from before Fade refuses to save over a drawing that this page has saved since, and says that its changes couldn't be saved. Only if that old page is loaded again afterward, as after a rollback, does its save set every fade to 0.

A browser that doesn't tell a page of the moves between its frames still gets a straight line for each frame. Chromium only tells one that's served over HTTPS or from the same machine.

These were left open by the brief:

- Original marks lie in front of echoes.
- A camera is from 10% to 95% of the page across.
- A tunnel never ends, so tracing stops at the last echo that's at least 5% of the page across. Lines get thinner in the smallest echoes, so that their originals don't blot out the page, but are never under 2 units wide at the pointer. Each generation blurs a mark a little, so a fine dot deep in a 95% camera is only about a third as bright as its ink.
- A mark that's drawn in the fifth echo takes five generations to come back to the pointer. Until then, a stand-in that the cameras can't see is shown there, unless a camera on its way is moved or removed. The ink is the original's color, so the mark under the pointer takes on the cameras' color shifts and fades when it arrives.
- Where cameras overlap, echoes too small to see add up to visible ink, which could go on thickening and changing color for ever. So "Settled" means the picture with just the generations that it names, and no older ones. After a stroke or a camera's move, the page grows that picture out of sight, at a generation a frame, and then shows it. The overlap may change shade at that moment.
- The rainbow shift needs canvas filters. In a browser without them it tints toward violet. The tint is tested by telling the page that there are none. No test reaches the line that finds them missing, in `filters`, since Chromium has them.

## The code

It's all in site/src. The scripts in test/ drive the built page, for what a page test's browser can't do.

| | |
|-|-|
| Rules, with no vars or views | `plane`, `lens`, `camera`, `rig`, `scene`, `trace`, `trail`, `stroke`, `grip`, `pick`, `thicket`, `settling`, `player`, `draft`, `ages`, `showing`, `row` |
| Plain data | `brush`, `colors`, `presets`, `shapes`, `suggestions` |
| The canvas | `sheet`, `filters`, `canvases` (when they're given back), and `feedback`, which is the loop itself |
| State | `studio` (the scene and its history), `recent` (the saved row), `unread` (unreadable saves), `hand` (the pointer), `playback` (time), `commands` (keys) |
| Views | `app` and the rest |

It uses Stet's look, icons, tabs, dialog, tooltips, toasts, shortcuts and extra/undo. It leaves out extra/gestures and extra/zoomable, which pan and zoom but can't tilt, and would take the drag that draws. It leaves out extra/panes because the page is a square that's already as large as fits.
