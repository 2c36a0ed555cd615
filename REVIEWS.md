# Reviews

## 2027-01-08, of 13ef79f

I drove the built page in headless Chromium, and read its pixels and its storage. Places are in the page's units, from its middle, with y down.

These held up:

- 200 dots through 40 random sets of cameras, and each set's pins, against geometry that I wrote apart. Step, the limit of four cameras, and the row's order.
- Fades from 1% to 50% down a 95% tunnel, to the fiftieth echo, and 1% and 5% with an emulated GPU.
- 79 random runs of 45 presses, keys, sliders and buttons. Undo and Redo retraced each one, and every picture with a camera settled as it does in a new tab, in every pixel.
- Two tabs, Back to a page that missed a save, full storage, an unreadable save, Undo and Escape in the middle of a drag, and a 4 MB drawing with 110 more strokes.

### Bugs, worst first

**1. After the browser's graphics restart, the page stays blank and draws nothing, without a word.**

- Input: open the page in a Chromium that draws canvases on the GPU, and restart the GPU process, as a driver's reset does. With no GPU, start it with `--use-angle=swiftshader --enable-unsafe-swiftshader --ignore-gpu-blocklist --enable-gpu-rasterization --enable-gpu`, and send DevTools' `Browser.crashGpuProcess`. The canvas reports `contextlost` and then `contextrestored`. Draw from (300, 350) to (450, 350), click Replay, and click Triangle.
- Right: the browser has given the canvas back, so the drawing returns and a new mark shows under the pointer, as SPEC.md requires. At the least, the page says to reload.
- Seen: the drawing and all nine thumbnails vanish. The new stroke doesn't show, Replay brings nothing back, and Triangle is empty too. There's no notice, and the status says "Settled at generation 11". A reload shows the drawing again, with the stroke that was drawn blind, but costs the Undo history.

**2. With two large cameras, storage is full after about three minutes of drawing, and not twenty.**

- Input: camera 1 is 95%, centered and tilted 20°. Camera 2, on top, is 90% at (400, 0) and tilted 130°. Starting with no marks, scribble along (400 sin 2.3t, 400 cos 1.7t), with t in seconds, at 60 moves a second, and let go every ten seconds.
- Right: README.md's settled limit is "about twenty minutes of drawing", at 200 to 300 KB a minute, and names no exception for cameras. The same scribble on Spiral takes 266 KB a minute.
- Seen: the first minute takes 1,716 KB. After 190 seconds the page says "Your changes couldn't be saved on this device." At about a third of that speed, a minute still takes 695 KB.

**3. Lifting a second finger cancels an Erase or a Recolor.**

- Input: on a touch screen, with one centered 50% camera and a gold dot 80 wide at (400, 0), choose Erase or Recolor. Hold a finger still on the echo at (200, 0). Touch (-300, 300) with another, as a palm might, and lift that one. Then lift the first.
- Right: the dot is erased or recolored. README.md lists what cancels a press, and this isn't among them. A second finger doesn't disturb Draw.
- Seen: when the second finger lifts, the hint turns from "Let go to erase this stroke…" to "There's no stroke here, so letting go changes nothing", with the first finger still on the echo. Nothing changes.

### For the owner to decide

README.md names each of these gaps. I tried them, and each could hurt someone.

- **Erase can take an invisible stroke in place of the one that's pointed at.** Camera 1 is 50% at (-211, -322). Camera 2, on top, is 95%, centered, tilted 137.5°, with a Fade of 50. The dots are gold at (450, 0) and pink at (0, 400). (-211, -122) is solid pink, but Erase there removes the gold dot, by its twelfth echo. Should it skip echoes that can't be seen?
- **Drawing in a faded tunnel leaves nothing under the pointer.** On Spiral with its marks cleared, a Bold dot at (150, 150) settles to (190, 158, 13) with no fade, (29, 27, 19) at a Fade of 20, and bare paper at 50. The hint gives no warning. Should tracing stop before an echo that faint?
- **A mark that's drawn over other ink in an echo can vanish behind it.** On Tree, a gold dot at (5, 190), the top of the trunk, settles to the trunk's violet there, though its original is added. That follows from originals lying in front of echoes. Is it wanted?
- **Work on the cameras alone isn't kept.** Click Fern, change its Tilt and Fade, and click Tree. There's no question and no recent drawing, so a reload loses those settings. Should a starting scene whose cameras were changed join the row?
- **Erase misses solid echoes under as few as two cameras.** With two centered 95% cameras tilted 137.5°, and a gold dot 30 wide at (450, 0), the thirteenth echo is solid and 15 units wide. There and deeper, the hint says "Point at a stroke, or at any of its echoes". With four cameras that starts at the seventh. Should it say that the echo is too deep?
- **A tab can stop saving for good, under a notice that doesn't say why.** Let a save fail in one tab, erase a stroke in another, and free the storage. The first tab still saves no change to the page, and only says "Your changes couldn't be saved on this device." Start from does put its drawing in the row, but nothing suggests that. Should the notice say what to do?
