test is_shared {
  []                              => false
  [:field("Tires"), :array_element(none), :field("Wear")] => false
  [:field("Trailers"), :slice_element, :field("Load")] => true
  [:field("Cargo"), :map_element] => true
  [:field("Engine"), :pointer, :field("Heat")] => true
}

test overlap {
  [], [:field("Fuel")]                        => true
  [:field("Fuel")], [:field("Fuel")]          => true
  [:field("Fuel")], [:field("Name")]          => false
  [:field("Engine")], [:field("Engine"), :pointer, :field("Heat")] => true
  [:field("Front"), :field("Wear")], [:field("Back"), :field("Wear")] => false
  [:array_element(0)], [:array_element(1)]    => false
  [:array_element(0)], [:array_element(none)] => true
  [:array_element(none), :field("Wear")], [:array_element(none), :field("Size")] => false
}

test own_part {
  [:field("Cab"), :field("Seats")]             => [:field("Cab"), :field("Seats")]
  [:field("Engine"), :pointer, :field("Heat")] => [:field("Engine")]
}

test spell {
  "t", [:field("Tires"), :array_element(2), :field("Wear")]       => "t.Tires[2].Wear"
  "t", [:field("Towed"), :pointer, :field("Log"), :slice_element] => "(*t.Towed).Log[_]"
}
