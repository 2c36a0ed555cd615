// A scene is all that a person has made: the original marks, and the cameras that echo them.
import json { Json }

import ./colors { Ink }
import ./plane { Point }
import ./rig { Rig }

// A line through one point or more.
pub data Mark is Json { ink: Ink, width: F64, points: List<Point> }

// A border round the page echoes as a mark does, and so shows where each echo is.
pub data Scene is Json { rig: Rig, marks: List<Mark> = [], has_border: Bool = false }
