// The parts of the page that lie over the canvas.
import browser
import icons { Icon }
import shading { vec2 }
import extra/gestures
import ./art/sketch
import ./caption
import ./figures/species { Species }
import ./scenes/setting
import ./session { Order }
import ./story/story { Act }

const main_button = 0

// A flick carries the wall as far as it would have been dragged in this long.
const coasting_ms = 350.0

// A finger that has gone this many pixels is no longer tapping.
const swipe_pixels = 10.0

// A browser that's given a swipe may lose the touches that follow it, even if nothing scrolled. So
// it gets only a pinch, or a swipe that moves a zoomed page. The wall and miniature give it none.
pub fn withhold_swipe(event: BasicEvent, began: PointerEvent) {
  [finger] = browser.event_of(event.handle)?.as<TouchEvent>()?.touches else return
  distance = (finger.client_x - began.client_x).hypot(finger.client_y - began.client_y)
  is_zoomed = (window.visual_viewport?.scale else 1.0) > 1
  if distance > swipe_pixels and not is_zoomed { event.prevent_default() }
}

// A menu or another window can take a button's release, so each move is asked whether it has one.
fn has_no_button(pointer: PointerEvent) -> Bool {
  browser.event_of(pointer.handle)?.as<MouseEvent>()?.buttons == 0
}

// The pointers belong to the view, since a wall that has been taken away never hears them lift.
pub view Wall() {
  var pointers = gestures.Pointers()
  var flick = gestures.Flick()

  fn press(pointer: PointerEvent) {
    if pointer.button != main_button { return }
    @pointers.press(pointer)
    @flick = gestures.Flick()
  }

  fn move(pointer: PointerEvent) {
    if has_no_button(pointer) { @pointers.cancel(pointer) }
    motion = @pointers.move(pointer) else return
    @flick.add(motion, pointer.time_stamp)
    session.drag(motion.dx)
  }

  fn lift(pointer: PointerEvent) {
    // A press that the wall never took mustn't get the last one's flick.
    if @pointers.count() == 0 { return }
    if @pointers.lift(pointer) {
      session.tap(vec2(F32(pointer.client_x), F32(pointer.client_y)))
    } else if @flick.speed(pointer.time_stamp) is some((across, _)) {
      session.drag(across * coasting_ms)
    }
  }

  <div
    id="wall"
    class.choosing={not session.choices.is_empty()}
    on.pointerdown={press(event)}
    on.pointermove={move(event)}
    on.pointerup={lift(event)}
    on.pointercancel={@pointers.cancel(event)}
    on.touchmove.prevent={}
    on.wheel.prevent={
      motion = gestures.wheel(event)
      session.drag(motion.dx + motion.dy)
    }
  ></div>
}

// This lies over the miniature that the canvas draws. Its invisible slider is for keys and screen
// readers alone, since a slider keeps room for its thumb, and so wouldn't line up with the picture.
pub view Miniature() {
  var held = Set<Int>()
  live place = session.world.goal().to_int_clamped()

  fn follow(pointer: PointerEvent) {
    if has_no_button(pointer) { @held.swap_remove(pointer.id) }
    if @held.has(pointer.id) {
      session.slide_to(F32(pointer.x / pointer.width) * sketch.wall_length)
    }
  }

  <div
    id="miniature"
    data-tip="Slide back to see the stone at any age"
    on.pointerdown={
      if event.button == main_button { @held.add(event.id) }
      follow(event)
    }
    on.pointermove={follow(event)}
    on.pointerup={@held.swap_remove(event.id)}
    on.pointercancel={@held.swap_remove(event.id)}
    on.touchmove.prevent={}
  >
    <input
      type="range"
      aria-label="Place along the mural"
      min="0"
      max={sketch.wall_length.to_int_clamped()}
      value={@place}
      on.input={session.slide_to(F32(value))}
    />
  </div>
}

pub view RoundWindow() {
  <button
    id="window"
    class="plain"
    aria-label="Shake the stones"
    data-tip="Shake the stones"
    data-tip-keys="S"
    on.click={session.obey(:shake)}
  ></button>
}

pub view Caption() {
  live words = caption.Caption(session.world)

  <div id="caption">
    <h2 aria-live="polite">{@words.title}</h2>
    if session.choices.is_empty() {
      <p>{@words.detail}</p>
    } else {
      <Countdown/>
      <div id="choices">
        for animal in session.choices key animal.name { <Choice animal={animal}/> }
      </div>
    }
  </div>
}

view Countdown() {
  seconds = session.world.seconds_to_choose() else return

  <div id="countdown">
    <progress
      aria-label="Time left to choose"
      max={F64(Act.parade.seconds)}
      value={F64(seconds)}
    ></progress>
    <span aria-hidden="true">"{seconds.ceil().to_int_clamped()} s"</span>
  </div>
}

view Choice(animal: Species) {
  <button
    class="small primary"
    aria-label={animal.title}
    aria-describedby="scene-of-{animal.name}"
    disabled={not session.world.is_settled()}
    on.click={session.obey(:choose(animal))}
  >
    <strong>{animal.title}</strong>
    <small id="scene-of-{animal.name}">
      {setting.own_scene(animal)?.title else panic("all who pass have a scene")}
    </small>
  </button>
}

pub view Tools() {
  <div id="tools">
    if session.world.is_looking_back() {
      <Countdown/>
      <button class="primary" on.click={session.obey(:now)}>"Back to now"</button>
    } else if session.world.story.act == :ended {
      <button
        id="again"
        class="primary"
        disabled={not session.world.is_settled()}
        on.click={session.obey(:begin_again)}
      >
        "Find another pebble"
      </button>
    }
    <Toggle
      label="Pause"
      keys="P"
      icon={icons.pause}
      order={:pause}
      is_on={session.world.is_paused}
    />
    <Toggle
      label="Hurry"
      keys="H"
      icon={icons.fast_forward}
      order={:hurry}
      is_on={session.world.is_hurried}
    />
    <Toggle
      label="See the whole mural"
      keys="W"
      icon={icons.rows_3}
      order={:show_whole_mural}
      is_on={session.world.shows_whole_mural}
    />
    <button
      class="ghost icon"
      aria-label="Leave a handprint"
      data-tip="Leave a handprint"
      data-tip-keys="M"
      disabled={not session.world.can_leave_hand()}
      on.click={session.obey(:leave_hand)}
    >
      <Icon name={icons.hand}/>
    </button>
  </div>
}

view Toggle(label: Str, keys: Str, icon: icons.Drawing, order: Order, is_on: Bool) {
  <button
    class="ghost icon"
    aria-label={label}
    aria-pressed={is_on}
    data-tip={label}
    data-tip-keys={keys}
    on.click={session.obey(order)}
  >
    <Icon name={icon}/>
  </button>
}
