// What would stop compiling if a method were given a pointer receiver.
import ./facts { Position, Reliance }

// `method` is where the method's name is declared. The result is in order of position.
pub fn broken_by(method: Position, reliances: [Reliance]) -> List<Reliance> {
  claim every reliance: Reliance {
    result.has(reliance) == (reliances.has(reliance) and reliance.methods.has(method))
  }

  reliances.filter(reliance => reliance.methods.has(method)).sorted_by(reliance => reliance.at)
}

pub fn describe(reliance: Reliance) -> Text {
  Reliance { text, from, to, .. } = reliance
  match reliance.kind {
    :assignment => "{text}, of type {from}, is assigned to {to}"
    :comparison => "{text}, of type {from}, is compared with a value of type {to}"
    :assertion => "a value of type {to} is asserted to hold {from}"
    :type_argument => "{text} is given the type {from}, which has to satisfy {to}"
    :no_address => "{text} is used with no {from} to take the address of"
  }
}
