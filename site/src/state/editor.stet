// The design that's being worked on.
import ../rules/stock
import ../rules/vehicle { Vehicle }

pub var vehicle = Vehicle.plow
pub live design = stock.for_vehicle(@vehicle)

pub fn choose_vehicle(chosen: Vehicle) { @vehicle = chosen }
