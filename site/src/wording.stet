// How figures are written on the page.
import ../../share/figures { Kg }
import ../../share/score { Points }

pub fn kg(weight: Kg) -> Text { "{weight} kg" }

pub fn hours(minutes: Int) -> Text {
  match (minutes / 60, minutes % 60) {
    (0, rest) => "{rest} min"
    (whole, 0) => "{whole} h"
    (whole, rest) => "{whole} h {rest} min"
  }
}

expect hours(0) == "0 min" and hours(120) == "2 h" and hours(135) == "2 h 15 min"

pub fn points_or_dash(points: Points?) -> Text {
  if points is some(known) { "{known}" } else { "–" }
}
