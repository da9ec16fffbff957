// Colors, and how one shows through another.
import colors

// An sRGB color, as 0xRRGGBB.
pub type Rgb = u32 where it <= 0xff_ffff

// An opacity is a byte, from 0, which is invisible, up to this.
pub const opaque: u8 = 255

pub fn rgb(red: u8, green: u8, blue: u8) -> Rgb {
  u32(red) * 0x1_0000 + u32(green) * 0x100 + u32(blue)
}

pub fn channels(color: Rgb) -> [u8; 3] {
  [u8.wrap(color >> 16), u8.wrap(color >> 8), u8.wrap(color)]
}

// An amount of light has 24 bits, so that rounding doesn't show even under many faint layers.
// Times an opacity, it still fits in a u32, which is quicker to divide than an Int.
const max_level = 0xff_ffff
type Level = u32 where it <= max_level

// A color as amounts of light, which can be mixed in proportion, as sRGB's numbers can't.
pub type Light { red: Level, green: Level, blue: Level }

const level_of_channel: List<Level> = List.filled_by(256, channel => {
  level = colors.srgb_to_linear(F64(channel) / 255.0) * F64(max_level)
  u32(level.round().to_int_clamped(0, max_level))
})

// The table that leads back to sRGB has one entry for this many levels, to fit in the cache.
const levels_per_step = 1024

const channel_of_step: List<u8> = List.filled_by(max_level / levels_per_step + 1, step => {
  light = F64(step * levels_per_step + levels_per_step / 2) / F64(max_level)
  u8((colors.linear_to_srgb(light) * 255.0).round().to_int_clamped(0, 255))
})

pub fn Light.of(color: Rgb) -> Light {
  [red, green, blue] = channels(color)
  Light { red: level_of_channel[red], green: level_of_channel[green], blue: level_of_channel[blue] }
}

pub fn Light.to_rgb(self) -> Rgb {
  rgb(
    channel_of_step[@red / levels_per_step],
    channel_of_step[@green / levels_per_step],
    channel_of_step[@blue / levels_per_step],
  )
}

// Returns what's seen when a layer of this color lies in front of `behind`.
pub fn Light.over(self, behind: Light, opacity: u8) -> Light {
  claim if opacity == opaque { result == self }
  claim if opacity == 0 { result == behind }

  Light {
    red: mix(@red, behind.red, opacity),
    green: mix(@green, behind.green, opacity),
    blue: mix(@blue, behind.blue, opacity),
  }
}

fn mix(front: Level, behind: Level, opacity: u8) -> Level {
  // Blending neither makes light nor loses it.
  claim min(front, behind) <= result <= max(front, behind)

  (front * opacity + behind * (opaque - opacity) + opaque / 2) / opaque
}
