test "a light that a weight of zero wouldn't cancel is never stored" {
  (bad, good) = (Floats.all(each(F32.nan(), F32.infinity(), -1.0)), Floats.all(F32.max_value()))
  lights = Lights(Colors { red: bad, green: good, blue: bad }, bad)
  expect lights.color == Colors { red: Floats.all(0.0), green: good, blue: Floats.all(0.0) }
  expect lights.variance == Floats.all(0.0)
}
