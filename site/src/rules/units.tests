test "the unit is taken from the text only if that's clear" {
  expect stated_unit("Time,Temp (°F)") == :fahrenheit and stated_unit("time,Celsius") == :celsius
  expect stated_unit("Time,Temp") is none and stated_unit("Time,°F,°C") is none
}

test "a total in °C·h doesn't say what unit the temperatures are in" {
  expect stated_unit("Time,Temp,Maturity (°C·h)\n2027-01-04 07:00,50,0") is none
  expect stated_unit("Maturity °C-hrs") is none
  expect stated_unit("Units: °C\nTime,Temp,Maturity (°C·h)") == :celsius
  expect stated_unit("Time{each(",", ";", "\t")}°F{each(",", ";", "\t")}Hours") == :fahrenheit
}

test "a unit times a span of time isn't a temperature, whatever mark joins the two" (mark: Char) {
  unit = each("°C", "°F", "(C)", "Celsius", "fahrenheit")
  span = each("h", "Hrs", "days")
  joint: Text = each("{mark}", " {mark} ", " x ")
  if "{mark}"[0] is 'a'..='z' | 'A'..='Z' | '0'..='9' { return }
  expect not names_a_temperature("Maturity {unit}{joint}{span}")
  expect names_a_temperature("Core {unit}{joint}high") and names_a_temperature("{unit} 24 {span}")
}
