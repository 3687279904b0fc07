// The color of a lamp at a temperature, as a screen can show it.
import shading { Rgb, Vec2, black, rgb, vec2, vec3 }
import ./temperature { InRange }

// A black body's CIE 1931 x and y, from Krystek's formula (1985) for its CIE 1960 u and v. That was
// fitted up to 15,000 K, and is still within 0.001 at 20,000 K.
fn chromaticity(kelvin: InRange) -> Vec2 {
  t = F32(kelvin)
  u = (0.860117757 + 1.54118254e-4 * t + 1.28641212e-7 * t * t)
    / (1 + 8.42420235e-4 * t + 7.08145163e-7 * t * t)
  v = (0.317398726 + 4.22806245e-5 * t + 4.20481691e-8 * t * t)
    / (1 - 2.89741816e-5 * t + 1.61456053e-7 * t * t)
  vec2(3 * u, 2 * v) / (2 * u - 8 * v + 4)
}

// The color at a screen's full brightness, where white is daylight of about 6,500 K.
pub fn of(kelvin: InRange) -> Rgb {
  xy = chromaticity(kelvin)
  xyz = vec3(xy.x, xy.y, 1 - xy.x - xy.y)
  exact = rgb(
    xyz.dot(vec3(3.2406, -1.5372, -0.4986)),
    xyz.dot(vec3(-0.9689, 1.8758, 0.0415)),
    xyz.dot(vec3(0.0557, -0.2040, 1.0570)),
  )

  // Below about 1,900 K, a screen would need less than no blue.
  shown = exact.max(black)
  shown / max(shown.r, max(shown.g, shown.b))
}
