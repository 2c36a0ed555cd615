// Puts together what Erase and Recolor can see. That's what the canvas shows, which may lag behind
// the scene.
import ./ages { Births }
import ./pick { Sight }
import ./playback
import ./saving
import ./scene { Mark, Scene }
import ./stroke { Dash }
import ./studio
import ./thicket { Line, Thicket, lines_of }

// A line only has echoes for the generations since its birth, so one that's born this late has
// none.
const not_yet_born = Int.max_value()

pub live has_stale_echoes = playback.showing.is_stale(studio.rig, playback.goal)

// Each part is a live value of its own, so that the lines aren't sorted again at every frame.
live births = playback.player.ages.births
live echoed = playback.showing.echoed
live stand_ins = playback.player.stand_ins
live lines_of_originals = original_lines(saving.scene, @births, @echoed)
live lines_of_stand_ins = stand_in_lines(saving.scene, @stand_ins)

pub live current = Sight {
  lenses: studio.rig.lenses(),
  originals: @lines_of_originals,
  stand_ins: @lines_of_stand_ins,
  now: playback.player.ages.oldest,
  deepest: if @has_stale_echoes { 0 } else { playback.showing.generations },
}

pub fn stand_ins_of(stroke: Int?) -> List<Mark> {
  @stand_ins.map(dash => dash.echo).filter(mark => mark.stroke == stroke)
}

// If `echoed` is given, any mark that isn't in it is still waiting for a draft to grow its echoes.
pub fn original_lines(scene: Scene, births: Births, echoed: List<Mark>?) -> Thicket {
  born_at = births.in_scene(scene)
  shapes = echoed.map(marks => Set.of(marks.map(shape_of)))
  var lines = List<Line>()
  for index, mark in scene.marks {
    is_awaited = shapes is some(known) and not known.has(shape_of(mark))
    for at, line in lines_of(mark, index) {
      born = if is_awaited { not_yet_born } else { born_at.get((index, at)) else 0 }
      lines.push(Line { ..line, born })
    }
  }

  Thicket.of(lines)
}

fn stand_in_lines(scene: Scene, stand_ins: [Dash]) -> List<Line> {
  starts = scene.stroke_starts()
  var lines = List<Line>()
  for dash in stand_ins {
    if dash.mark_in(scene, starts) is some(index) { lines += lines_of(dash.echo, index) }
  }

  lines
}

// All of a mark but its ink, in a form that can be looked up.
fn shape_of(mark: Mark) -> (Int?, List<u64>) {
  places = mark.points.flat_map(place => [place.x.ordered_bits(), place.y.ordered_bits()])
  (mark.stroke, [mark.width.ordered_bits()] + places)
}
