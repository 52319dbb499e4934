import ./picture

const apart = picture.parse("""
  water:4 .   mug .          stove
  kettle  ana .   ben+oats   .
  .       .   bag .          .
  """)

const together = picture.parse("""
  water:4 ana+mug .      . stove
  .       ben     kettle . oats
  .       .       bag    . .
  """)

test "a climber shuffles a square, with what they hold" {
  expect make(apart, :ben, :shuffle(:outward)) == picture.parse("""
    water:4 .   mug .        stove
    kettle  ana .   .        .
    .       .   bag ben+oats .
    """)
}

test "the rim, a thing or a partner stops a shuffle or a put" {
  move = each(Move.shuffle(:inward), Move.put_down(:inward))
  expect make(together, :ana, move) fails :rim
  expect make(together, :ana, :shuffle(:left)) fails :in_the_way(:thing(:water))
  expect make(together, :ana, :put_down(:outward)) fails :in_the_way(:climber(:ben))
}

test "a thing is picked up from a side, and not from a corner or further" {
  expect make(apart, :ana, :pick_up(:kettle)).held_by(:ana) == :kettle
  expect make(apart, :ana, :pick_up(:water)) fails :out_of_reach(:thing(:water))
  expect make(apart, :ana, :pick_up(:oats)) fails :out_of_reach(:thing(:oats))
}

test "a thing is put down beside its holder" {
  expect make(apart, :ben, :put_down(:right)).item(:oats).place
    == :floor(Square { right: 2, out: 0 })
  expect make(apart, :ana, :put_down(:right)) fails :empty_handed
}

test "a thing can be passed to a partner who is within reach, or taken by them" {
  passed = make(together, :ana, :pass)
  expect passed.held_by(:ben) == :mug and passed.held_by(:ana) is none
  expect make(together, :ben, :pick_up(:mug)) == passed
  expect make(apart, :ben, :pass) fails :out_of_reach(:climber(:ana))
  expect make(together, :ben, :pass) fails :empty_handed
}

test "nobody holds two things" {
  expect make(together, :ana, :pick_up(:water)) fails :hands_full(:ana, :mug)
  both_full = make(together, :ben, :pick_up(:kettle))
  expect make(both_full, :ana, :pass) fails :hands_full(:ben, :kettle)
}
