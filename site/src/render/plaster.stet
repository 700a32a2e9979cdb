// The bare wall.
import graphics as g
import shading { Rgb, srgb }
import ./grain

const lime = srgb(0xf3e9d6)

pub fn color(pixel: g.Fragment, noises: g.Texture) -> Rgb {
  lime * (1 + grain.at(pixel, noises, pixel.position_2d() * 0.06).cloudy * 0.1)
}
