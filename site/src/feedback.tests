import test_tabs { BrowserTab, css, wait }

import ./helpers { color_at, drag_along, error_at, gold, gold_dot, open_with, paper, pink, settle }

with test_tabs

fn rewind(tab: BrowserTab) {
  tab.click("Pause")
  tab.click("Replay")
  wait(40ms)
}

fn step(tab: BrowserTab) {
  tab.click("Step")
  wait(40ms)
}

test "each step shows just the next generation, by every route through the cameras" {
  tab = open_with([Camera { x: -250.0 }, Camera { x: 250.0 }], marks: [gold_dot(0.0, 400.0)])
  generations: List<(F64, List<F64>)> = [
    (400.0, [0.0]),
    (200.0, [-250.0, 250.0]),
    (100.0, [-375.0, -125.0, 125.0, 375.0]),
    (50.0, [-437.5, -312.5, -187.5, -62.5, 62.5, 187.5, 312.5, 437.5]),
  ]

  rewind(tab)
  for steps in 0..=3 {
    for generation, (y, xs) in generations {
      expected = if generation <= steps { gold } else { paper }
      expect xs.all(x => color_at(tab, x, y) == expected)
    }

    step(tab)
  }
}

test "each of four cameras shows the page, with the other three's echoes in it" {
  corners = [(-250.0, -250.0), (250.0, -250.0), (-250.0, 250.0), (250.0, 250.0)]
  tab = open_with(corners.map(((x, y)) => Camera { x, y }), marks: [gold_dot(0.0, 0.0)])
  rewind(tab)
  step(tab)
  step(tab)
  for (x, y) in corners {
    expect color_at(tab, x, y) == gold
    expect corners.all(((dx, dy)) => color_at(tab, x + dx / 2.0, y + dy / 2.0) == gold)
  }
}

test "the picture keeps up with the count, far down a tunnel" {
  set_time_limit(3m)
  tab = open_with([Camera { scale: 0.9, tilt: 90.0 }], marks: [gold_dot(450.0, 0.0)])
  var echoes: List<(F64, F64)> = [(450.0, 0.0)]
  for i in 0..26 { echoes.push((-0.9 * echoes[i].1, 0.9 * echoes[i].0)) }

  rewind(tab)
  tab.type("Pace", "60")
  tab.click("Play")
  for count in [5, 12, 25] {
    for _ in 0..40 {
      if tab.texts(css("#generation")) == ["Generation {count}"] { break }
      wait(12ms)
    }

    expect tab.texts(css("#generation")) == ["Generation {count}"]
    expect echoes[count..=count + 1].map(((x, y)) => color_at(tab, x, y) != paper) == [true, false]
  }
}

test "even the last generation reaches the picture" {
  set_time_limit(3m)

  // A huge mark, shown twice over, fills the tunnel's end, whose hue then turns in each generation.
  blot = Mark { ..gold_dot(400.0, 0.0), width: 700.0 }
  tab = open_with(List.filled(2, Camera { shift: :rainbow, amount: 90 }), marks: [blot])
  rewind(tab)
  for _ in 0..10 { step(tab) }
  before = color_at(tab, 0.5, 0.5)
  step(tab)
  expect tab.texts(css("#generation")) == ["Settled at generation 11"]
  expect color_at(tab, 0.5, 0.5) != before
}

test "drawing while the page plays doesn't hurry the echoes" {
  tab = open_with([Camera { scale: 0.5 }], marks: [gold_dot(400.0, 0.0)])
  tab.type("Pace", "1")
  tab.click("Replay")
  for y in [400.0, -400.0] { drag_along(tab, [(-40.0, y), (40.0, y)]) }
  expect color_at(tab, 200.0, 0.0) == paper and color_at(tab, 0.0, 200.0) == paper
  wait(1s)
  expect tab.texts(css("#generation")) == ["Generation 1"]
  expect color_at(tab, 200.0, 0.0) == gold and color_at(tab, 0.0, 200.0) == pink
  expect color_at(tab, 100.0, 0.0) == paper and color_at(tab, 0.0, 100.0) == paper
}

test "a mark in a second echo shows at once, but is only echoed in its turn" {
  tab = open_with([Camera { x: -50.0, scale: 0.75 }])
  rewind(tab)
  drag_along(tab, [(150.0, 0.0), (170.0, 0.0)])
  var seen = List<Text>()
  for _ in 0..4 {
    seen.push(
      [440.0, 280.0, 160.0, 70.0]
        .map(x => if color_at(tab, x, 0.0) == pink { "#" } else { "." })
        .join("")
    )
    step(tab)
  }

  expect seen == ["#.#.", "###.", "###.", "####"]
}

test "a tint is mixed in once for each generation, and only by its own camera" {
  cameras = [Camera { x: -250.0, shift: :tint(:blue), amount: 50 }, Camera { x: 250.0 }]
  tab = open_with(cameras, marks: [gold_dot(0.0, 400.0)])
  wait(400ms)
  expect color_at(tab, 0.0, 400.0) == gold and color_at(tab, 250.0, 200.0) == gold
  expect error_at(tab, -250.0, 200.0, (158, 202, 159)) <= 2
    and error_at(tab, 125.0, 100.0, (158, 202, 159)) <= 2
  expect error_at(tab, -375.0, 100.0, (110, 198, 207)) <= 2
}

test "a rainbow turns the hue" {
  tab = open_with([Camera { shift: :rainbow, amount: 90 }], marks: [gold_dot(0.0, 400.0)])
  wait(200ms)

  // This is gold through the matrices that CSS gives for hue-rotate(90deg) and saturate(2.5), and
  // then three eighths of the way to the gray.
  expect error_at(tab, 0.0, 200.0, (74, 233, 134)) <= 2
}

type NoFilters {}

NoFilters is Filters {
  fn are_supported(self) -> Bool { false }
}

test "without canvas filters, a rainbow tints toward violet" with Filters = NoFilters {} {
  tab = open_with([Camera { shift: :rainbow, amount: 50 }], marks: [gold_dot(400.0, 0.0)])
  wait(200ms)

  // This is three parts gold to one of violet.
  expect error_at(tab, 200.0, 0.0, (0xe6, 0xb8, 0x6f)) <= 2
}

test "where two echoes cross, the top camera's is in front" {
  cameras = [
    Camera { shift: :tint(:blue), amount: 100 },
    Camera { shift: :tint(:pink), amount: 100 },
  ]
  tab = open_with(cameras, marks: [gold_dot(0.0, 400.0)])
  wait(200ms)
  expect color_at(tab, 0.0, 200.0) == pink
}

test "an original mark is in front of an echo" {
  camera = Camera { shift: :tint(:pink), amount: 100 }
  tab = open_with([camera], marks: [gold_dot(400.0, 0.0), gold_dot(240.0, 0.0)])
  wait(200ms)
  expect color_at(tab, 190.0, 0.0) == pink and color_at(tab, 210.0, 0.0) == gold
}

test "a paused page's echoes don't follow a camera until the next step" {
  tab = open_with([Camera {}], marks: [gold_dot(400.0, 0.0)])
  rewind(tab)
  step(tab)
  tab.click("Mirror")
  wait(200ms)
  expect color_at(tab, 200.0, 0.0) == gold and color_at(tab, -200.0, 0.0) == paper
  step(tab)
  expect color_at(tab, 200.0, 0.0) == paper and color_at(tab, -200.0, 0.0) == gold
}

test "a mark that's drawn after the echoes have settled is echoed too" {
  tab = open_with([Camera { scale: 0.5 }])
  tab.type("Pace", "60")
  wait(300ms)
  expect tab.texts(css("#generation")) == ["Settled at generation 11"]
  drag_along(tab, [(400.0, -50.0), (400.0, 50.0)])
  wait(100ms)
  expect color_at(tab, 200.0, 0.0) == pink
}

test "a line along the inside of an echo's edge keeps its whole width" {
  tab = open_with([Camera { scale: 0.5 }])
  tab.click("Bold")
  drag_along(tab, [(249.0, -50.0), (249.0, 50.0)])
  wait(200ms)
  expect color_at(tab, 243.0, 0.0) == pink and color_at(tab, 255.0, 0.0) == pink
}

test "a camera sees 20 units past the page, and no further" {
  dots = [(510.0, 0.0), (540.0, 200.0)].map(((x, y)) => Mark { ..gold_dot(x, y), width: 16.0 })
  tab = open_with([Camera {}], marks: dots)
  settle(tab)
  expect color_at(tab, 255.0, 0.0) == gold and color_at(tab, 270.0, 100.0) == paper
}

test "a mark that runs off any edge is echoed for just those 20 units" {
  sides = [(1.0, 0.0), (0.0, 1.0), (-1.0, 0.0), (0.0, -1.0)]
  tab = open_with([Camera {}], marks: sides.map(((x, y)) => gold_dot(520.0 * x, 520.0 * y)))
  wait(200ms)
  for (x, y) in sides {
    expect [258.5, 261.5].map(far => color_at(tab, far * x, far * y)) == [gold, paper]
  }
}
