import ./typing { enter }

test "a breakfast begins with its tasks, in order" {
  expect introduction(Game.new(1)).contains("""
    ?
      1. Fill the kettle
      2. Boil the kettle
      3. Stir up the porridge
      4. Ana eats
      5. Ben eats
    """)
}

test "the list has each breakfast's number, title and par" {
  var game = Game.new(1)
  expect enter(edit game, "list") == """
    Type play and a number:
      1. First Light (par 19)
      2. Tea for Two (par 19)
      3. A Windy Night (par 20)
      4. The Far Corners (par 26)
      5. Summit Day (par 34)
    """
}
