import system { FakeLog, FakeStdout }

test "the demo prints its lexicon, phrases and carried marks" {
  var stdout = FakeStdout.new()
  code = with Console = edit stdout, Log = FakeLog.new() { main() }
  expect code == 0
  expect stdout.out.utf8_lossy() == """
    Lexicon
      0.83 a = una
      0.83 the = la
      0.80 red = roja
      0.78 house = casa
      0.74 flower = flor
      0.74 white = blanca
      0.73 door = puerta
      0.73 ana = ana
      0.66 paints = pinta
      0.66 sees = ve
      0.64 luis = luis
      0.45 has = tiene
    Phrases
      2x a red door = una puerta roja
      2x a white flower = una flor blanca
      2x red door = puerta roja
      2x red house = casa roja
      2x the red house = la casa roja
      2x white flower = flor blanca
    Links in a new pair: 0-1 1-2 2-3 3-5 4-4
      white door -> puerta blanca
      the white -> somewhere in "la puerta blanca"
      today -> unplaced

    """
}
