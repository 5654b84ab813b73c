// Tells the story of the year, a line at a time.
import ./rules/band
import ./rules/body { energy_per_kilogram }
import ./rules/calendar
import ./rules/herd { Dye, Herd }
import ./rules/instinct
import ./rules/terrain
import ./rules/valley { Valley }
import ./rules/valleys { Valleys }
import ./rules/weather

const starving_fat = 3 * energy_per_kilogram

// A herd has fallen behind once this many picks in a row are late.
const lagging_picks = 24

// One dab can shift a score by less than this, so it's not worth telling.
const telling_points = 5

// It says each thing once a year at most.
pub type Narrator { year: Int = 0, told: Set<Text> = Set() }

pub fn Narrator.new() -> Narrator { Narrator {} }

pub fn Narrator.news(edit self, valleys: Valleys) -> List<Text> {
  valley = valleys.painted
  if valley.year != @year { self = Narrator { year: valley.year } }
  var lines = [about_season(valley)] + valley.herds.filter_map(herd => about_herd(herd, valley))
  if verdict(valleys) is some(line) { lines.push(line) }
  untold = lines.filter(line => not @told.has(line))
  for line in untold { @told.add(line) }
  untold
}

fn about_season(valley: Valley) -> Text {
  if valley.tick >= calendar.autumn_begins {
    return "The aspens turn, and the herds start for home."
  }

  if valley.year == 1 {
    return "Drag on the slope to paint the thaw. Turn the crank to see what lies ahead."
  }

  "Year {valley.year} brings {weather.spring_of(valley.year).title}."
}

// It comes from August on, in a year that was painted before then.
fn verdict(valleys: Valleys) -> Text? {
  alone = try valleys.alone
  if not (alone.since < calendar.spring_ends <= valleys.painted.tick) { return none }
  about_painting(scores_in(valleys.painted), scores_in(alone.valley))
}

fn scores_in(valley: Valley) -> List<Int> { valley.herds.map(herd => herd.band.score()) }

fn about_painting(painted: [Int], alone: [Int]) -> Text {
  dye = most_moved(painted, alone) else return "Your painting made little difference this spring."
  "Your painting took {dye.title} from {alone[Int(dye)]}% to {painted[Int(dye)]}%."
}

// Of two herds that moved as far, it's the first.
fn most_moved(painted: [Int], alone: [Int]) -> Dye? {
  claim (result is none) == every place in 0..3 { -5 < painted[place] - alone[place] < 5 }
  claim if result is some(named) {
    points = (painted[Int(named)] - alone[Int(named)]).abs()
    every place in 0..3 {
      moved = (painted[place] - alone[place]).abs()
      moved < points or moved == points and place >= Int(named)
    }
  }

  var most: Dye? = none, points = telling_points - 1
  for dye in Dye.all {
    moved = (painted[Int(dye)] - alone[Int(dye)]).abs()
    if moved > points { (most, points) = (dye, moved) }
  }

  most
}

fn about_herd(herd: Herd, valley: Valley) -> Text? {
  name = herd.dye.title
  elder = herd.elder() else return "{name} has starved. Strangers will take its place in March."
  is_calving_time = 0 < valley.tick - calendar.Month.june.first_tick < 30
  if is_calving_time and herd.elk.any(elk => elk.kind() == :calf) {
    return "{name} has fed well enough to calve."
  }

  if elder.forager.is_snowed_in(valley.meadow) {
    return "{name}'s elder is snowed in. Sunshine would open a way."
  }

  in_mind = instinct.stopover_in_mind(elder.memory, valley.tick)
  if elder.errand.mood == :leap and in_mind is some(stopover) {
    return "{name}'s elder remembers {terrain.place_name(stopover.at.column)}, and leaps ahead."
  }

  // A drift is woven as late too, but this advice only suits old grass.
  is_still_late = band.is_stale(valley.meadow.at(elder.forager.at).age)
  if is_still_late and herd.band.has_been_late_for(lagging_picks) {
    return "{name} has fallen behind. Sunshine would toughen its grass, and hurry it on."
  }

  if herd.elk.any(elk => elk.forager.body.fat < starving_fat) {
    return "Some of {name} are close to starving."
  }

  none
}
