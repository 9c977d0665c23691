// What the page says about the slope.
import ./rules/water { Temperature }

pub fn degrees(temperature: Temperature) -> Text {
  if temperature % 10 == 0 {
    "{temperature / 10}°"
  } else {
    "{temperature / 10}.{temperature % 10}°"
  }
}

expect degrees(420) == "42°" and degrees(5) == "0.5°"
