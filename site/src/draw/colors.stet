// Each slot has a color, and a round goes once through the rainbow.
import shading { Rgb, abs, modulo, rgb, saturate }

// In degrees, as CSS has it.
pub fn slot_hue(slot: Size, slot_count: Size) -> Int { (20 + slot * 360 / slot_count) % 360 }

pub fn slot_color(slot: Size, slot_count: Size) -> Rgb {
  sixths = F32(slot_hue(slot, slot_count)) / 60
  rgb(0, 4, 2)
    .map(shift => (0.44 + 0.56 * saturate(abs(modulo(sixths + shift, 6) - 3) - 1)).pow(2.2))
}
