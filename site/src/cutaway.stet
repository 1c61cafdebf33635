// A crucible cut in half, drawn like a plate in a foundry manual, with its key.
import ../../share/figures { Kg }
import ../../share/score { percent }
import ../../share/tally { Fate, Tally }
import ./crucible { Layer, floor_y, layers_of, level_of, surface_y }
import ./wording { kg }

// A part of a shared melt was never melted by itself, so only its poured weight is marked.
pub view Cutaway(metal: Tally, caption: Str, is_part: Bool = false) {
  live layers = layers_of(metal)
  var pointed_at: Fate? = none

  <figure class="plate">
    <svg class="drawing" viewBox="-205 0 410 440" role="img" aria-label="Cutaway of the crucible">
      <Hatchings/>
      <FarSide/>
      if @layers.last() is some(uppermost) {
        <path class="surface fate-{uppermost.fate.name}" d="M-108 90 A108 17 0 0 1 108 90 Z"/>
      }
      for layer in @layers {
        <Metal layer={layer} is_faded={@pointed_at is some(fate) and fate != layer.fate}/>
      }
      <CutWall/>
      if not is_part {
        <Dimension x={-188} weight={metal.melted()} top={surface_y} word="melted"/>
      }
      if metal.poured() > 0 {
        <Dimension
          x={-160}
          weight={metal.poured()}
          top={level_of(metal.poured(), metal.melted()).y}
          word="poured"
        />
      }
      for layer in @layers { <Balloon layer={layer}/> }
    </svg>
    <ol class="key">
      for layer in @layers.reversed() {
        <KeyLine
          number={layer.number}
          fate={layer.fate}
          metal={metal}
          on.pointerenter={@pointed_at = layer.fate}
          on.pointerleave={@pointed_at = none}
        />
      }
    </ol>
    <figcaption><strong>"Fig. 1. "</strong> "{caption} Each layer's area is to scale."</figcaption>
  </figure>
}

// Each fate has a texture as well as a color, so that the plate can be read in black and white.
view Hatchings() {
  <defs>
    <pattern id="hatch-wall" width="6" height="6" patternUnits="userSpaceOnUse">
      <path d="M-1 7 L7 -1"/>
    </pattern>
    <pattern id="hatch-repaired" width="22" height="14" patternUnits="userSpaceOnUse">
      <path d="M4 4 q3 3 0 6 M8 4 q3 3 0 6 M12 4 q3 3 0 6"/>
    </pattern>
    <pattern id="hatch-uninspected" width="12" height="9" patternUnits="userSpaceOnUse">
      <path d="M0 4 h6"/>
    </pattern>
    <pattern id="hatch-failed" width="10" height="10" patternUnits="userSpaceOnUse">
      <path d="M0 0 L10 10 M10 0 L0 10"/>
    </pattern>
    <pattern id="hatch-sprues" width="18" height="16" patternUnits="userSpaceOnUse">
      <path d="M9 14 V8 L5 3 M9 8 L13 3"/>
    </pattern>
    <pattern id="hatch-loss" width="8" height="8" patternUnits="userSpaceOnUse">
      <path d="M1 2 h1.2 M5 6 h1.2"/>
    </pattern>
    <pattern id="hatch-ingots" width="32" height="20" patternUnits="userSpaceOnUse">
      <path d="M0 1 H32 M0 11 H32 M8 1 V11 M24 11 V21"/>
    </pattern>
  </defs>
}

// The half of the crucible that's behind the cut, and the block that it stands on.
view FarSide() {
  <path class="rim" d="M-133 48 A133 27 0 0 1 133 48 Z"/>
  <path class="hollow" d="M-114.3 48 A114.3 18 0 0 1 114.3 48 L108 90 H-108 Z"/>
  <path class="rim" d="M-76 394 H76 V424 H-76 Z M-25 394 V424 M25 394 V424"/>
  <path class="thin" d="M-130 424 H130"/>
}

view CutWall() {
  <path
    class="wall"
    d="M-133 48 H-114.3 L-66 370 H66 L114.3 48 H146 Q132 58 129 78 L86 374 Q83 394 62 394 H-62 Q-83 394 -86 374 Z"
  />
  <path class="thin axis" d="M0 6 V436"/>
}

view Metal(layer: Layer, is_faded: Bool) {
  Layer { top, bottom, .. } = layer
  corners = "{-top.radius},{top.y} {top.radius},{top.y} {bottom.radius},{bottom.y} {-bottom.radius},{bottom.y}"

  <g class="layer fate-{layer.fate.name}" class.faded={is_faded}>
    <polygon class="metal" points={corners}/>
    <polygon class="texture" points={corners}/>
  </g>
}

view Balloon(layer: Layer) {
  (x, y) = (layer.middle().radius - 22.0, layer.middle().y)

  <g class="balloon">
    <polyline class="thin" points="{x},{y} 140,{y} 160,{layer.balloon_y} 172,{layer.balloon_y}"/>
    <circle class="dot" cx={x} cy={y} r="2.2"/>
    <circle class="ring" cx="184" cy={layer.balloon_y} r="12"/>
    <text x="184" y={layer.balloon_y}>"{layer.number}"</text>
  </g>
}

view Dimension(x: Int, weight: Kg, top: F64, word: Str) {
  <g class="dimension" transform="translate({x} 0)">
    <path class="thin" d="M0 {top} V{floor_y} M-6 {top} H22 M-6 {floor_y} H22"/>
    <path class="dot" d="M0 {top} l-2.5 9 h5 Z M0 {floor_y} l-2.5 -9 h5 Z"/>
    <text transform="translate(-10 {(top + floor_y) / 2.0}) rotate(-90)">
      "{kg(weight)} {word}"
    </text>
  </g>
}

view KeyLine(number: Int, fate: Fate, metal: Tally, ...li) {
  live weight = metal.weight(fate)

  <li ...>
    <span class="part">"{number}"</span>
    <svg class="fate-{fate.name}" width="26" height="26" aria-hidden="true">
      <rect class="metal" width="26" height="26"/>
      <rect class="texture" width="26" height="26"/>
    </svg>
    <div>
      <span class="name">{fate.label}</span>
      <small class="muted">
        if fate is :ingots {
          "not poured"
        } else {
          "{percent(@weight, metal.poured())}% of the pour"
        }
      </small>
    </div>
    <strong>{kg(@weight)}</strong>
  </li>
}
