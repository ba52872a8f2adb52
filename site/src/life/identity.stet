// Who a goat is. She has it with her as a Body on a hill, and as a Member between hills.
import ./breed { Breed }

// `birth_name` is none until she's renamed. A kid's `growth` runs from 0.0 to 1.0.
pub data Identity {
  name: Text,
  birth_name: Text? = none,
  breed: Breed,
  mother: Text? = none,
  growth: F32 = 1,
}

pub fn Identity.is_grown(self) -> Bool { @growth >= 1 }
