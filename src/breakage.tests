import ./samples

const interfaces: [u8] = embed "../testdata/interfaces.go"

test "a pointer receiver breaks the marked lines, and no others" {
  reliances = samples.facts_of(interfaces).reliances
  repairs = samples.findings_of(interfaces).flat_map(finding => finding.repairs)
  broken = repairs.flat_map(repair => broken_by(repair.copying.function, reliances))
  expect broken.map(reliance => reliance.at.line).sorted()
    == samples.marked_lines(interfaces, "// breaks")
}

test "each kind of reliance is put into words" {
  code = """
    package fleet
    type Vehicle interface\{ Drive() }
    func (Tire) Drive() \{}
    func drive[V Vehicle](V) \{}
    func f(t Tire, v Vehicle) \{ v = t; _ = v == t; _ = v.(Tire); drive(t); _ = Tire.Drive }
    """

  expect samples.facts_of(code).reliances.map(reliance => describe(reliance)) == [
    "t, of type Tire, is assigned to Vehicle",
    "t, of type Tire, is compared with a value of type Vehicle",
    "a value of type Vehicle is asserted to hold Tire",
    "drive is given the type Tire, which has to satisfy Vehicle",
    "Tire.Drive is used with no Tire to take the address of",
  ]
}
