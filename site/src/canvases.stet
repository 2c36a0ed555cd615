// When its graphics restart, the browser takes the canvases away. It gives them back one at a time,
// each blank and with its pen reset.

// Whatever shows a picture has to paint it afresh when this changes.
pub var restorations = 0

pub fn note_restoration() { @restorations += 1 }
