// The attic's temperature, from one dawn to the next.
import random
import ./plane { Temperature }

pub const dawn_hour = 6
const peak_hour = 15
pub const day_minutes = 24 * 60

// Minutes since dawn.
pub type Minute = Int where 0 <= it <= day_minutes

// How far the attic is from the dawn's temperature to the peak, in thousandths.
type Heat = Int where 0 <= it <= 1000

// Each hour of a cloudless day. The roof heats quickly until 15:00, and cools all night.
const clear_day: [Heat; 25] = [
  0, 50, 170, 330, 500, 660, 800, 910, 975, 1000, 970, 890, 770,
  630, 500, 390, 300, 225, 165, 115, 75, 45, 25, 10, 0,
]

// The thickest cloud keeps out this many hundredths of an hour's heat.
const max_shade = 10

pub type Weather {
  pub readonly dawn: Temperature,
  pub readonly peak: Temperature,
  hours: [Heat; 25],
} where dawn <= peak
  claim @hours[0] == 0 and @hours[peak_hour - dawn_hour] == 1000 and @hours[24] == 0

// The seed places the clouds. None covers the hottest hour, so the peak is always reached.
pub fn Weather.new(seed: Int, dawn: Temperature, peak: Temperature) -> Weather {
  require dawn <= peak
  claim result.dawn == dawn and result.peak == peak

  var sky = random.stream(seed, 1), hours = clear_day
  for edit heat in hours {
    if heat < 1000 { heat -= heat * sky.between(0, max_shade) / 100 }
  }

  Weather { dawn, peak, hours }
}

pub fn Weather.at(self, minute: Minute) -> Temperature {
  claim @dawn <= result <= @peak
  claim if minute == 0 or minute == day_minutes { result == @dawn }
  claim if minute == (peak_hour - dawn_hour) * 60 { result == @peak }

  past = minute % 60
  heat = (@hours[minute / 60] * (60 - past) + @hours[minute.ceil_div(60)] * past) / 60
  @dawn + (@peak - @dawn) * heat / 1000
}
