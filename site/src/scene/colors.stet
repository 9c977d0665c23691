import ../rules/water { Temperature }

data Stop { temperature: Int, red: Int, green: Int, blue: Int }

// Water runs from deep blue, through the milky greens that monkeys like, to a scalding coral.
const stops = [
  Stop { temperature: 0, red: 52, green: 116, blue: 214 },
  Stop { temperature: 240, red: 56, green: 170, blue: 214 },
  Stop { temperature: 340, red: 72, green: 208, blue: 206 },
  Stop { temperature: 420, red: 140, green: 226, blue: 190 },
  Stop { temperature: 500, red: 250, green: 208, blue: 140 },
  Stop { temperature: 1000, red: 244, green: 112, blue: 96 },
]

pub fn water_color(temperature: Temperature, light: F64 = 1.0) -> Text {
  next = max(stops.partition_point(stop => stop.temperature < temperature), 1)
  (low, high) = (stops[next - 1], stops[next])
  part = F64(temperature - low.temperature) / F64(high.temperature - low.temperature)
  channels = [(low.red, high.red), (low.green, high.green), (low.blue, high.blue)]
  blended = channels.map(((from, to)) => ((F64(from) + F64(to - from) * part) * light).to_fixed(0))
  "rgb({blended.join(" ")})"
}

expect water_color(0) == "rgb(52 116 214)" and water_color(1000) == "rgb(244 112 96)"
expect water_color(380) == "rgb(106 217 198)"

pub const travertine = "#f1e3cd"
pub const wet_rock = "#4d4a68"
