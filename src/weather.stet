// Weather begins at nightfall, and lasts until the next.

pub type Weather = fair | rain | drought

// The nights of a season that aren't fair. The first is night 1.
pub data Calendar { rain: List<Int> = [], drought: List<Int> = [] }

pub const always_fair = Calendar {}

pub fn Calendar.weather_on(self, night: Int) -> Weather {
  if @rain.has(night) { :rain } else if @drought.has(night) { :drought } else { :fair }
}
