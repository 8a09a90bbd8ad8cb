// What the caller passes to a fit.

import ./direction { Direction }
import ./picture { Layout }

// An 8-bit sRGB photograph that was lit by one distant lamp. All of a stack's photographs need the
// same camera position, exposure and lamp brightness.
pub data Photo { pixels: [u8], layout: Layout, light: Direction }

// An 8-bit sRGB picture that was taken with all of the lamps off, from the photographs' camera
// position and with their exposure. It needs their width and height, but not their format or
// stride.
pub data RoomPicture { pixels: [u8], layout: Layout }

// Says which samples to discard, in a photograph's levels from 0 to 255.
pub data Thresholds {
  // A sample is a shadow if none of its channels is above this, once the room's light is taken out.
  // A pixel is unknown unless three of its samples are at least 5 levels above it.
  shadow: u8 = 20,
  // A sample is a glint if one of its channels reaches this, with the room's light still in it. It
  // has to be above `shadow`.
  glint: u8 = 250,
  // A sample is a soft shadow or a faint glint if it's more than about this far from what the
  // pixel's fitted slope predicts. It has to be at least 1, and well above the camera's noise.
  tolerance: u8 = 6,
}
