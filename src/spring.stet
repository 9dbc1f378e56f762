// A soil spring that softens as it moves.
import json { Json }

type Modulus = F64 where 1.0 <= it <= 1e7, "must be from 1 to 10,000,000"
type Stress = F64 where 0.0 <= it <= 1e5, "must be from 0 to 100,000"

// A hyperbola. The stress starts out as stiffness times movement, and never reaches the limit.
pub data Curve is Json { stiffness_kn_m3: Modulus, limit_kpa: Stress }

// The stress that resists a movement, and how fast it grows with more movement.
pub data Response { stress: F64, slope: F64 }

pub fn Curve.at(self, movement: F64) -> Response {
  if @limit_kpa == 0.0 { return Response { stress: 0.0, slope: 0.0 } }

  elastic_stress = @stiffness_kn_m3 * movement
  softening = @limit_kpa / (@limit_kpa + elastic_stress.abs())
  Response { stress: elastic_stress * softening, slope: @stiffness_kn_m3 * softening * softening }
}
