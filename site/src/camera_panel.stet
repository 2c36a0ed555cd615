import icons { Icon }
import widgets/tabs

import ./camera { Camera }
import ./colors { Amount, Ink, Shift }
import ./gesture
import ./hand
import ./lens
import ./plane { is_on_page, point }
import ./rig { CameraNumber }
import ./slider { Slider }
import ./studio
import ./swatch { Swatch }

pub view CameraPanel() {
  live numbers = studio.rig.mounts.map(mount => mount.number).sorted()

  <section class="panel">
    <h2>"Cameras"</h2>
    <div class="picker">
      if studio.selected is some(mount) {
        <tabs.Tabs
          id="cameras"
          aria-label="Cameras"
          items={@numbers}
          selected={mount.number}
          on.select={studio.select(value)}
        >
          view label(number) { <span class="sr-only">"Camera "</span>"{number}" }
        </tabs.Tabs>
      }
      <button
        class="small"
        aria-label="Add a camera"
        disabled={studio.rig.is_full()}
        on.click={add_camera()}
      >
        <Icon name={icons.plus}/>"Add"
      </button>
      <button
        class="small icon"
        aria-label="Shuffle the cameras"
        data-tip="Shuffle the cameras"
        on.click={studio.shuffle_cameras()}
      >
        <Icon name={icons.dices}/>
      </button>
    </div>
    if studio.selected is some(mount) {
      <tabs.Panel id="cameras" class="settings">
        <Placement number={mount.number} camera={mount.camera}/>
        <ColorShift number={mount.number} camera={mount.camera}/>
        <Fading number={mount.number} camera={mount.camera}/>
        <Buttons number={mount.number} camera={mount.camera}/>
        if not is_on_page(mount.camera.lens().pin()) {
          <p class="muted">"This tunnel ends off the page, so its pin is out of sight."</p>
        }
      </tabs.Panel>
    } else {
      <p class="muted">"Nothing is filming the page. Add a camera to start the echoes."</p>
    }
  </section>
}

view Placement(number: CameraNumber, camera: Camera) {
  fn adjust(next: Camera) { gesture.adjust_camera(number, next) }

  <Slider
    label="Size"
    amount={whole(camera.scale * 100.0)}
    least={10}
    most={95}
    unit="%"
    on.slide={adjust(camera.scaled_to(F64(value) / 100.0))}
    on.release={gesture.finish()}
  />
  <Slider
    label="Tilt"
    amount={whole(camera.tilt)}
    least={-180}
    most={180}
    unit="°"
    on.slide={adjust(camera.tilted_to(F64(value)))}
    on.release={gesture.finish()}
  />
  <Slider
    label="Across"
    amount={whole(camera.x)}
    least={-500}
    most={500}
    on.slide={adjust(camera.moved_to(point(F64(value), camera.y)))}
    on.release={gesture.finish()}
  />
  <Slider
    label="Down"
    amount={whole(camera.y)}
    least={-500}
    most={500}
    on.slide={adjust(camera.moved_to(point(camera.x, F64(value))))}
    on.release={gesture.finish()}
  />
}

view ColorShift(number: CameraNumber, camera: Camera) {
  fn choose(shift: Shift) { change(number, Camera { ..camera, shift }) }

  <p id="shift">"Color shift: " <span class="muted">{describe(camera.shift)}</span></p>
  <div class="swatches" role="group" aria-label="Color shift">
    <button
      class="plain swatch unchanged"
      aria-label="No shift"
      data-tip="No shift"
      aria-pressed={camera.shift == :unchanged}
      on.click={choose(:unchanged)}
    ></button>
    <button
      class="plain swatch rainbow"
      aria-label="Rainbow"
      data-tip="Rainbow"
      aria-pressed={camera.shift == :rainbow}
      on.click={choose(:rainbow)}
    ></button>
    for ink in Ink.all {
      <Swatch
        ink={ink}
        label="Toward {ink.name}"
        is_chosen={camera.shift == :tint(ink)}
        on.choose={choose(:tint(ink))}
      />
    }
  </div>
  if camera.shift != :unchanged {
    <Slider
      label="Amount"
      amount={camera.amount}
      least={1}
      most={100}
      unit={if camera.shift == :rainbow { "°" } else { "%" }}
      on.slide={
        if Amount.of(value) is some(amount) {
          gesture.adjust_camera(number, Camera { ..camera, amount })
        }
      }
      on.release={gesture.finish()}
    />
  }
}

view Fading(number: CameraNumber, camera: Camera) {
  <Slider
    label="Fade"
    amount={camera.fade}
    least={0}
    most={50}
    unit="%"
    on.slide={
      if lens.Fade.of(value) is some(fade) {
        gesture.adjust_camera(number, Camera { ..camera, fade })
      }
    }
    on.release={gesture.finish()}
  />
}

view Buttons(number: CameraNumber, camera: Camera) {
  live is_on_top = studio.rig.mounts.last()?.number == number

  <div class="buttons">
    <button
      class="small"
      aria-pressed={camera.is_mirrored}
      on.click={change(number, Camera { ..camera, is_mirrored: not camera.is_mirrored })}
    >
      "Mirror"
    </button>
    <button
      class="small"
      data-tip="Where cameras overlap, you draw inside the top one"
      disabled={@is_on_top}
      on.click={studio.bring_to_top(number)}
    >
      if @is_on_top { "On top" } else { "Put on top" }
    </button>
    <button class="small" on.click={studio.remove_camera(number)}>"Remove"</button>
  </div>
}

fn add_camera() {
  studio.add_camera()
  hand.take_tool(:aim)
}

fn change(number: CameraNumber, camera: Camera) {
  gesture.adjust_camera(number, camera)
  gesture.finish()
}

fn describe(shift: Shift) -> Text {
  match shift {
    :unchanged => "none"
    :rainbow => "round the rainbow"
    :tint(ink) => "toward {ink.name}"
  }
}

fn whole(amount: F64) -> Int { amount.round().to_int_clamped() }
