fn area_of(layer: Layer) -> F64 {
  (layer.bottom.radius + layer.top.radius) * (layer.bottom.y - layer.top.y)
}

test "each layer's area is its share of the melt, and no balloons overlap" (
  sound: u16,
  failed: u8,
  sprues: u8,
  loss: u8,
  ingots: u16,
) {
  metal = Tally {
    sound: Kg.units(sound),
    failed: Kg.units(failed),
    sprues: Kg.units(sprues),
    loss: Kg.units(loss),
    ingots: Kg.units(ingots),
  }

  layers = layers_of(metal)
  for i, layer in layers {
    share = F64(metal.weight(layer.fate)) / F64(metal.melted())
    expect (area_of(layer) - share * (66.0 + 108.0) * 280.0).abs() < 0.001
    expect 90.0 <= layer.balloon_y <= 370.0
    expect layer.number == 1 + layers.count(other => other.top.y < layer.top.y)
    if i > 0 {
      expect layer.bottom == layers[i - 1].top
      expect layers[i - 1].balloon_y - layer.balloon_y > 27.999
    }
  }
}

expect layers_of(Tally { ingots: 1, sound: 2 }).map(layer => layer.fate) == [:sound, :ingots]
expect layers_of(Tally {}).is_empty()
