// Where the parts of the picture are, in the page's pixels. The style sheet decides that, and the
// page measures it for each frame.
import shading { Camera2d, Vec2, vec2 }
import ./art/sketch

pub data Area { top_left: Vec2, size: Vec2 }

pub fn Area.center(self) -> Vec2 { @top_left + @size / 2 }

pub fn Area.has(self, pixel: Vec2) -> Bool {
  ((pixel - @center()) / @size).max_abs_component() <= 0.5
}

pub data Layout { screen: Vec2, wall: Area, window: Area, miniature: Area }

// A camera that puts the origin at a place on the screen, with this many pixels to a unit.
pub fn Layout.camera(self, origin: Vec2, scale: F32) -> Camera2d {
  Camera2d { top_left: origin / -scale, size: @screen / scale }
}

pub fn Layout.window_radius(self) -> F32 { @window.size.x / 2 }

// How many pixels there are to one of the wall's units.
pub fn Layout.wall_scale(self) -> F32 { @wall.size.y / sketch.height }

// The place on the wall that's under a pixel, when `gaze` is in the middle of the picture.
pub fn Layout.on_wall(self, pixel: Vec2, gaze: F32) -> Vec2 {
  vec2(gaze, sketch.height / 2) + (pixel - @wall.center()) / @wall_scale()
}

pub fn Layout.wall_camera(self, gaze: F32) -> Camera2d {
  Camera2d { top_left: @on_wall(Vec2.zero(), gaze), size: @screen / @wall_scale() }
}

pub fn Layout.whole(self) -> Area { Area { top_left: Vec2.zero(), size: @screen } }
