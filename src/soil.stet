// Soil layers, and the rule that they cover a pile without gaps or overlaps.
import json { Json }
import ./spring { Curve }

pub type Meters = Decimal(3)

// A height above the datum. It's exact, so that layers either meet or don't.
pub type Level = Meters where -1000 <= it <= 1000

pub fn meters(level: Level) -> F64 { F64(level.units) / 1000.0 }

pub data Layer is Json {
  name: Text,
  top_m: Level,
  bottom_m: Level,
  lateral: Curve,  // acts on a pile's width
  shaft: Curve,    // acts on its circumference
  tip: Curve,      // acts on its end
}
  where bottom_m < top_m, "bottom_m must be below top_m",
    lateral.limit_kpa > 0.0, "lateral.limit_kpa must be above 0"

// Whether the soil just below this level belongs to the layer.
pub fn Layer.lies_under(self, level: Level) -> Bool { @bottom_m < level <= @top_m }

pub spec fn covers_once(layers: [Layer], top: Level, bottom: Level) -> Bool {
  every level: Level {
    if bottom < level <= top {
      layers.count(layer => layer.bottom_m < level and level <= layer.top_m) == 1
    }
  }
}

// Returns the highest level between top and bottom at which a gap or an overlap begins.
pub fn find_gap_or_overlap(layers: [Layer], top: Level, bottom: Level) -> Level? {
  claim (result is none) == covers_once(layers, top, bottom)

  var level = top
  while level > bottom {
    invariant level <= top and covers_once(layers, top, level)

    if layers.count(layer => layer.lies_under(level)) != 1 { return level }
    level = next_boundary(layers, level, bottom)
  }

  none
}

spec fn Layer.has_boundary_between(self, low: Level, high: Level) -> Bool {
  low < @top_m < high or low < @bottom_m < high
}

// Returns the first top or bottom of a layer below `level`, or `floor` if that comes first.
fn next_boundary(layers: [Layer], level: Level, floor: Level) -> Level {
  require floor < level

  claim floor <= result < level
  claim every layer in layers { not layer.has_boundary_between(result, level) }

  var next = floor
  for layer in layers {
    if next < layer.top_m < level { next = layer.top_m }
    if next < layer.bottom_m < level { next = layer.bottom_m }
  }

  next
}

// Returns the curve for a pile's tip. On a boundary, the tip bears on the weaker layer.
pub fn tip_curve(layers: [Layer], tip: Level) -> Curve? {
  touching = layers.filter(layer => layer.bottom_m <= tip <= layer.top_m)
  touching.map(layer => layer.tip).min_by(curve => (curve.limit_kpa, curve.stiffness_kn_m3))
}
