// Helpers for page tests, which look at what the GPU drew.
import test_tabs { BrowserTab, css }
import ../paint/stage { rise }
import ../rules/herd { Dye }
import ./viewer { point_of }

pub data Color { r: Int, g: Int, b: Int }

pub fn Color.is_snow(self) -> Bool { @r > 165 and @g > 175 and @b > 195 }
pub fn Color.is_white(self) -> Bool { min(@r, min(@g, @b)) > 240 }

// A drift is whiter than other snow where it's lit, and bluer where it's in shadow.
pub fn Color.is_drift(self) -> Bool { @is_snow() and (@b > 240 or @b > 220 and @b > @r + 15) }
pub fn Color.is_tender_grass(self) -> Bool { @g > 170 and @g > @r + 12 and @r > @b + 45 }
pub fn Color.is_old_grass(self) -> Bool { (@r - @g).abs() < 25 and @g > @b + 40 }
pub fn Color.is_blue(self) -> Bool { @b > @r + 50 and @b > @g }

// From 0 to 255, by eye.
pub fn Color.lightness(self) -> Int { (@r * 3 + @g * 6 + @b) / 10 }

pub fn Color.is_dyed(self, dye: Dye) -> Bool {
  match dye {
    :madder => @r > 140 and @g < 90 and @b < 80 and @g < @b + 30
    :indigo => @r < 80 and @g < 105 and @b > 120
    :saffron => @r > 190 and @r > @g + 40 and @g > 130 and @b < 70
  }
}

// A point in the sky, measured across from the middle of the view and up from its horizon.
pub fn color_in_sky(tab: BrowserTab, across: F32, altitude: F32) -> Color {
  color_on(tab, 15 + across, 0, altitude + 15 * 0.085 - rise(15 + across))
}

pub fn color_on(tab: BrowserTab, column: F32, row: F32, height: F32 = 0) -> Color {
  (x, y) = point_of(tab, column, row, height)
  found = tab.color_at(css(".painting"), x, y)
  Color { r: found.r, g: found.g, b: found.b }
}

pub fn color_on_ribbon(tab: BrowserTab, column: F32, row: F32) -> Color {
  ribbon = css(".overview canvas")
  box = tab.bounding_box(ribbon)
  found = tab.color_at(ribbon, F64(column) / 96.0 * box.width, F64(row) / 12.0 * box.height)
  Color { r: found.r, g: found.g, b: found.b }
}

// The three bands have 11 rows each, counted from 0 to 32.
pub fn wool_at(tab: BrowserTab, pick: Int, row: Int) -> Color {
  color_on_strip(tab, pick, 4.5 + F64(row + row / 11))
}

pub fn thread_at(tab: BrowserTab, pick: Int, dye: Dye) -> Color {
  color_on_strip(tab, pick, 15.0 + F64(Int(dye) * 12))
}

// The strip is 40 squares high, with its margin and the threads.
pub fn color_on_strip(tab: BrowserTab, pick: Int, down: F64) -> Color {
  strip = css(".strip canvas")
  size = tab.bounding_box(strip).height / 40.0
  found = tab.color_at(strip, (F64(pick) + 0.5) * size, down * size)
  Color { r: found.r, g: found.g, b: found.b }
}
