// Parts as they were measured, and whether two of them fit. Every length is in whole micrometers.
import json { Json }
import sql { Row }

pub const max_length = 5_000_000  // Five meters, which is far more than any mill's bearing.
pub const max_points = 20

pub type Length = Int where 1 <= it <= max_length
pub type PointCount = Int where 1 <= it <= max_points

// The range allowed for a sleeve's bore minus its shaft's diameter, including both ends.
pub data Clearance { min_um: Length, max_um: Length } where min_um <= max_um
pub Clearance is Json

pub Clearance is Row {
  min_um as "min_clearance_um"
  max_um as "max_clearance_um"
}
