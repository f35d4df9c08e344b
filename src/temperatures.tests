fn temperature_in(text: Str) -> Temperature? { find_temperature(words.split(text)) }

test "the usual ways to write 180 Celsius" {
  text =
    each("at 180", "180C", "180 °C", "180 degrees", "a 180 oven", "to 180", "180C (350F) gas 4")
  expect temperature_in(text) == :celsius(180)
}

test "other scales" {
  expect temperature_in("at 350") == :fahrenheit(350)
  expect temperature_in("at 250°F") == :fahrenheit(250)
  expect temperature_in("at gas mark 4") == :gas_mark(4)
}

test "other numbers aren't the oven's" {
  text = each("60 to 90 minutes", "2 to 3 trays", "200 g flour", "2 c milk", "until it reads 75C")
  expect temperature_in(text) is none
}

test "a step that changes the oven has no one temperature" {
  expect temperature_in("bake at 220, reducing to 180 halfway") == :unstated
  expect temperature_in("bake at 220, and at 180 for the last 5 minutes") == :unstated
  expect temperature_in("bake at 200C (180C fan)") == :celsius(200)
  expect temperature_in("heat to 200, then bake at 200") == :celsius(200)
}

test "a thermometer's words reach its own reading, and no further" {
  expect temperature_in("roast until it reads 75C (165F)") is none
  text = each("core the apples & bake 180C", "roast with a thermometer in it for an hour (180C)")
  expect temperature_in(text) == :celsius(180)
}

test "after \"until\", \"at\" by itself doesn't come back to the oven" {
  text = each(
    "until cooked through at 165 degrees",
    "until cooked through, at 75C",
    "until done, turning once (75C inside)",
    "until it has been 2 minutes at 70C",
    "check after 30 minutes that it's at 75C",
    "check it and remove from the oven at 75C",
    "roast in the oven until 75C",
  )

  expect temperature_in(text) is none
  expect temperature_in("until the top is golden – 20 minutes at 180") == :celsius(180)
  expect temperature_in("until golden, at 180C") == :celsius(180)
  expect temperature_in("until golden at gas mark 4") == :gas_mark(4)
}
