import system { FakeLog, FakeStdout }

test "the demo finds the metals, explains one, settles a contest and reviews what's left" {
  var stdout = FakeStdout.new()
  code = with Console = edit stdout, Log = FakeLog.new() { main() }
  expect code == 0
  expect stdout.out.utf8_lossy().trim_end() == """
    From copper, zinc and tin
      metals: lead, nickel, iron, gold, silver, aluminum, chromium, titanium, cobalt, mercury, palladium, platinum
        stopped because too few of its contexts agree on any item left
    Why platinum?
      round 4: "bullion" lists platinum beside gold
      round 2: "coinage" lists gold beside copper
    With the colors as rivals
      metals: lead, nickel, iron, aluminum, chromium, titanium, cobalt, mercury
        stopped because its rivals hold or dispute the items left
      colors: yellow, black, white
        stopped because its rivals hold or dispute the items left
      set aside: gold, wanted by colors and metals
      set aside: silver, wanted by colors and metals
    After rejecting gold and silver as colors
      metals: lead, nickel, iron, gold, silver, aluminum, chromium, titanium, cobalt, mercury, palladium, platinum
        stopped because too few of its contexts agree on any item left
      colors: yellow, black, white
        stopped because too few of its contexts agree on any item left
    Near misses of the metals
      brass (0.42): Too few of the category's picked contexts list it.
      steel (0.42): Too few of the category's picked contexts list it.
      gold (0.26): It was set aside, as the category or a rival contested it.
      silver (0.26): It was set aside, as the category or a rival contested it.
      palladium (0.25): Too few of the category's picked contexts list it.
      platinum (0.25): Too few of the category's picked contexts list it.
    Why not yellow? It's held by "colors".
    After accepting gold, silver and steel as metals, and rejecting brass
      metals: lead, nickel, iron, aluminum, chromium, titanium, cobalt, mercury, palladium, platinum
        accepted: gold, silver, steel
        stopped because too few of its contexts agree on any item left
      colors: yellow, black, white
        stopped because too few of its contexts agree on any item left
    """
}
