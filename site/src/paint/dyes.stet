// The color that marks each herd. style.css has the same three.
import shading { Rgb, srgb }
import ../rules/herd { Dye }

pub table color_of(dye: Dye) -> Rgb {
  :madder  => srgb(0xc23b30)
  :indigo  => srgb(0x2f4fa8)
  :saffron => srgb(0xf7b518)
}
