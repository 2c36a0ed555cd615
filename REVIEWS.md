# Reviews

Each describes the page as it was then. Bugs 1, 4 and 5 and the two questions about faded echoes have since been dealt with. The owner has left the rest as they are, and README.md gives them as limits.

## 2027-01-08, of 13ef79f

I drove the built page in headless Chromium, and read its pixels and its storage. Places are in the page's units, from its middle, with y down.

These held up:

- 200 dots through 40 random sets of cameras, and each set's pins, against geometry that I wrote apart. Step, the limit of four cameras, and the row's order.
- Fades from 1% to 50% down a 95% tunnel, to the fiftieth echo, and 1% and 5% with an emulated GPU.
- 79 random runs of 45 presses, keys, sliders and buttons. Undo and Redo retraced each one, and every picture with a camera settled as it does in a new tab, in every pixel.
- Two tabs, Back to a page that missed a save, full storage, an unreadable save, Undo and Escape in the middle of a drag, and a 4 MB drawing with 110 more strokes.

### Bugs, worst first

**1. After the browser's graphics restart, the page stays blank and draws nothing, without a word.**

- Input: open the page in a Chromium that draws canvases on the GPU, and restart the GPU process, as a driver's reset does. With no GPU, start it with `--use-angle=swiftshader --enable-unsafe-swiftshader --ignore-gpu-blocklist --enable-gpu-rasterization --enable-gpu`, and send DevTools' `Browser.crashGpuProcess`. The canvas reports `contextlost` and then `contextrestored`. Draw from (300, 350) to (450, 350), click Replay, and click Triangle.
- Right: the browser has given the canvas back, so the drawing returns and a new mark shows under the pointer, as SPEC.md requires. At the least, the page says to reload.
- Seen: the drawing and all nine thumbnails vanish. The new stroke doesn't show, Replay brings nothing back, and Triangle is empty too. There's no notice, and the status says "Settled at generation 11". A reload shows the drawing again, with the stroke that was drawn blind, but costs the Undo history.

**2. With two large cameras, storage is full after about three minutes of drawing, and not twenty.**

- Input: camera 1 is 95%, centered and tilted 20°. Camera 2, on top, is 90% at (400, 0) and tilted 130°. Starting with no marks, scribble along (400 sin 2.3t, 400 cos 1.7t), with t in seconds, at 60 moves a second, and let go every ten seconds.
- Right: README.md's settled limit is "about twenty minutes of drawing", at 200 to 300 KB a minute, and names no exception for cameras. The same scribble on Spiral takes 266 KB a minute.
- Seen: the first minute takes 1,716 KB. After 190 seconds the page says "Your changes couldn't be saved on this device." At about a third of that speed, a minute still takes 695 KB.

**3. Lifting a second finger cancels an Erase or a Recolor.**

- Input: on a touch screen, with one centered 50% camera and a gold dot 80 wide at (400, 0), choose Erase or Recolor. Hold a finger still on the echo at (200, 0). Touch (-300, 300) with another, as a palm might, and lift that one. Then lift the first.
- Right: the dot is erased or recolored. README.md lists what cancels a press, and this isn't among them. A second finger doesn't disturb Draw.
- Seen: when the second finger lifts, the hint turns from "Let go to erase this stroke…" to "There's no stroke here, so letting go changes nothing", with the first finger still on the echo. Nothing changes.

### For the owner to decide

README.md names each of these gaps. I tried them, and each could hurt someone.

- **Erase can take an invisible stroke in place of the one that's pointed at.** Camera 1 is 50% at (-211, -322). Camera 2, on top, is 95%, centered, tilted 137.5°, with a Fade of 50. The dots are gold at (450, 0) and pink at (0, 400). (-211, -122) is solid pink, but Erase there removes the gold dot, by its twelfth echo. Should it skip echoes that can't be seen?
- **Drawing in a faded tunnel leaves nothing under the pointer.** On Spiral with its marks cleared, a Bold dot at (150, 150) settles to (190, 158, 13) with no fade, (29, 27, 19) at a Fade of 20, and bare paper at 50. The hint gives no warning. Should tracing stop before an echo that faint?
- **A mark that's drawn over other ink in an echo can vanish behind it.** On Tree, a gold dot at (5, 190), the top of the trunk, settles to the trunk's violet there, though its original is added. That follows from originals lying in front of echoes. Is it wanted?
- **Work on the cameras alone isn't kept.** Click Fern, change its Tilt and Fade, and click Tree. There's no question and no recent drawing, so a reload loses those settings. Should a starting scene whose cameras were changed join the row?
- **Erase misses solid echoes under as few as two cameras.** With two centered 95% cameras tilted 137.5°, and a gold dot 30 wide at (450, 0), the thirteenth echo is solid and 15 units wide. There and deeper, the hint says "Point at a stroke, or at any of its echoes". With four cameras that starts at the seventh. Should it say that the echo is too deep?
- **A tab can stop saving for good, under a notice that doesn't say why.** Let a save fail in one tab, erase a stroke in another, and free the storage. The first tab still saves no change to the page, and only says "Your changes couldn't be saved on this device." Start from does put its drawing in the row, but nothing suggests that. Should the notice say what to do?

## 2027-01-08, of c579ce8

This second review looked where the first didn't: at the pointer in real time, the paused page, the browser's settings, and large unreadable saves. I drove the built page in headless Chromium with no GPU, in a window of 1440 by 900 unless I say otherwise. The code hasn't changed since the first review, so its bugs are still open, and mine are numbered after them.

These held up:

- 48 random runs of 120 moves in two tabs, with Pause, Step, keys and buttons in the middle of drags. Nothing panicked, and both tabs settled as a reloaded one does, in every pixel.
- Blocked storage, Back with and without the browser's page cache, the limit of 100 Undos, and saving a picture.
- Shortcuts after their button has gone, behind a dialog, with Caps Lock, and with a Russian layout. Ten window sizes, from 320 by 568 up.
- Fades of 1% and 50% on thin lines, a faded camera's effect on the others (3% to 7% dimmer), and a drag of Fade by touch.

An old tab didn't set the fades to 0, as README.md says it does. With 9d2bb39 open first and this page second, the old tab refused to save its stroke, and said so.

### Bugs, worst first

**4. When frames are slow, most of the pointer's path is lost, and a circle is saved as a polygon.**

- Input: at a pixel ratio of 2, click Fern, let it settle, and turn off *Draw inside echoes*. Draw a circle of radius 200 round (0, 0) in one second, with a mouse that reports 125 times a second. Send the moves by the clock, without waiting for the page to answer each.
- Right: a circle. SPEC.md has the mark land under the pointer, and the browser gave the page all 125 places, as `getCoalescedEvents` shows. The line may show late, but its shape shouldn't depend on how long the echoes take.
- Seen: three circles kept 10 to 17 points each, joined by straight lines up to 54 units from where the pointer went. With camera 1's Fade at 10, they kept 6 to 14, up to 80 units off, and another came out as a hexagon. That's what is saved. At a pixel ratio of 1 they were up to 18 units off, and with no cameras, 3.
- A paused page gets slower too, the longer one draws. On Spiral, with bug 2's scribble, it took 596 of 600 moves in the first ten seconds, and 192 of 600 after two minutes. A GPU may lessen all of this, and I had none to try.

**5. After a large save becomes unreadable, no change to the page is ever saved again.**

- Input: store a drawing of 3 MB under "scene", with its last five characters cut off. That's about twelve minutes' drawing, and nothing else is in storage. Open the page, and draw a dot. Click Clear, Fern and Blank, draw another dot, and reload.
- Right: the first dot replaces the unreadable text, as README.md and the notice say. If there's no room for its copy, the page at least offers some way to save again.
- Seen: the page shows both "Your next change will replace it" and "Your changes couldn't be saved on this device." Every change fails to save, even Blank with one dot. A reload, after the browser's question, brings back the spiral and the same promise. None of those buttons frees the text, and the page doesn't say what would. With 2.3 MB, the first dot is saved as it should be.

**6. On a paused page whose camera was replaced, Erase, Recolor and Undo give the other strokes echoes that they never had.**

- Input: there's one centered 50% camera, and dots 80 wide, gold at (450, 0) and pink at (0, 450). Let it settle, and Pause. Click Remove, which takes all the echoes away, then Add, then Step once. Each dot has one echo. Erase the pink dot.
- Right: gold keeps its one echo, at (352, 75), and (263, 117) stays bare. README.md says that on a paused page the other strokes keep their ages, and no camera has moved since that echo was made. It does so if Replay is clicked before the Step.
- Seen: gold jumps to twelve echoes, with (263, 117) solid green, while the status still says "Paused at generation 1". Recoloring pink does the same, and so does drawing a dot and undoing it.

**7. In a high-contrast theme, the color buttons are blank.**

- Input: turn on forced colors, as Windows' contrast themes do. I used DevTools' `Emulation.setEmulatedMedia`, with `forced-colors: active`, both light and dark.
- Right: each swatch shows its color, since that's its only visible label, and the drawing keeps its colors.
- Seen: only the chosen swatch in each row has a color. The other six inks and eight shifts are identical empty circles, including No shift and Rainbow. One has to point at each for its tip, or try it.

### For the owner to decide

README.md names neither of these.

- **A pin can stop far from where it's dragged.** On Bloom, drag the pin to (450, 450), and it ends at (165, 342). Dragged to (400, 0), it ends at (307, -35). A camera's middle has to stay on the page, but nothing says so. Should the hint explain that, or the camera go further?
- **Scrolling on a phone can change a camera.** At 390 by 800, a swipe straight up that began on the track of Size scrolled the panel, and also changed Size from 50% to 83% and saved that. A plain slider does the same in Chromium's touch emulation, but here five or six of them fill much of the area that scrolls. Undo takes it back. Should a swipe that scrolls leave them alone?
