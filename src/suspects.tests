import ./samples { verdicts }

test "an unset variable is found at any place among many" {
  odd = each(0, 1, 63, 64, 127, 128, 129)
  mishap = each("if a: #", "#; del v{odd}")
  var source = ""
  for number in 0..130 {
    source.add((if number == odd { mishap } else { "#" }).replace("#", "v{number} = 1") + "\n")
  }

  for number in 0..130 { source.add("v{number}\n") }
  expect verdicts(source) == "v{odd}" + if mishap.starts_with("if") { "?" } else { "!" }
}
