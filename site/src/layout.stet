// Where the parts of the picture are, in the page's pixels. The style sheet decides that, and the
// page measures it for each frame.
import shading { Camera2d, Vec2 }

pub data Area { top_left: Vec2, size: Vec2 }

pub fn Area.center(self) -> Vec2 { @top_left + @size / 2 }

pub data Layout { screen: Vec2, wall: Area, window: Area, strip: Area }

// A camera that puts the origin at a place on the screen, with this many pixels to a unit.
pub fn Layout.camera(self, origin: Vec2, scale: F32) -> Camera2d {
  Camera2d { top_left: origin / -scale, size: @screen / scale }
}

pub fn Layout.window_radius(self) -> F32 { @window.size.x / 2 }
