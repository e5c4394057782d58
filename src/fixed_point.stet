// Puts a routine into fixed point.
import ./accuracy { Reference }
import ./constants { Constants }
import ./hundredths { Hundredths }
import ./precision { Precision }
import ./routine { Routine }
import ./scaling { Scaling, scale }

pub data Conversion { scaling: Scaling, error: Hundredths }

pub fn convert_at(
  precision: Precision,
  routine: Routine,
  reference: Reference,
  constants: Constants,
) -> Conversion {
  (scaling, sums) = scale(routine, precision, constants)
  Conversion { scaling, error: reference.worst_error(routine.outputs, sums, precision) }
}
