// The cutaway's geometry, in SVG units, with x measured from the crucible's axis.
import ../../share/figures { Kg }
import ../../share/tally { Fate, Tally }

// The metal fills a trapezoid, which is the section of a crucible that tapers toward its floor.
pub const floor_y = 370.0
pub const surface_y = 90.0
const floor_radius = 66.0
const surface_radius = 108.0

const balloon_gap = 28.0

// A horizontal line across the metal.
pub data Level { y: F64, radius: F64 }

// `number` is in the layer's balloon and in the key, and counts from the top.
pub data Layer { key fate: Fate, number: Int, bottom: Level, top: Level, balloon_y: F64 }

// Returns the level that `weight` fills the crucible to. It goes by area and not by height, or else
// the same weight would look larger near the top.
pub fn level_of(weight: Kg, melted: Kg) -> Level {
  (low, high) = (floor_radius * floor_radius, surface_radius * surface_radius)
  radius = (low + (high - low) * F64(weight) / F64(melted)).sqrt()
  rise = (radius - floor_radius) / (surface_radius - floor_radius)
  Level { y: floor_y - rise * (floor_y - surface_y), radius }
}

// Lists a layer for each fate that has any metal, from the bottom up.
pub fn layers_of(metal: Tally) -> List<Layer> {
  var layers = List<Layer>(), filled = Kg(0)
  shown = Fate.all.filter(it => metal.weight(it) > 0)
  for below, fate in shown {
    number = shown.size - below
    bottom = level_of(filled, metal.melted())
    filled += metal.weight(fate)
    top = level_of(filled, metal.melted())
    layers.push(Layer { fate, number, bottom, top, balloon_y: (bottom.y + top.y) / 2.0 })
  }

  spread_balloons(edit layers)
  layers
}

// Thin layers' balloons would overlap. This pushes them up, and then back down if they're too high.
fn spread_balloons(edit layers: List<Layer>) {
  var lowest = floor_y
  for edit layer in layers {
    layer.balloon_y = min(layer.balloon_y, lowest)
    lowest = layer.balloon_y - balloon_gap
  }

  var highest = surface_y
  for i in reverse 0..layers.size {
    layers[i].balloon_y = max(layers[i].balloon_y, highest)
    highest = layers[i].balloon_y + balloon_gap
  }
}

pub fn Layer.middle(self) -> Level {
  Level { y: (@bottom.y + @top.y) / 2.0, radius: (@bottom.radius + @top.radius) / 2.0 }
}
