// Where everyone and everything is, what they weigh, and the tilt that comes of it.
import ./platform { Square, Tilt }

pub table Climber | title: Str | weight: u8 {
  ana             | "Ana"      | 6
  ben             | "Ben"      | 8
}

pub fn Climber.partner(self) -> Climber {
  claim result != self

  if self is :ana { :ben } else { :ana }
}

// The weight is without any water that's been poured in. That water spills when the floor is
// steeper than `spills_past`. Nothing is ever poured into the stove or the bag.
pub table Thing | weight: u8 | slides_past: Int | spills_past: Int? {
  stove         | 2          | 6                | none
  water         | 1          | 9                | 14
  kettle        | 1          | 8                | 8
  oats          | 2          | 7                | 11
  mug           | 1          | 6                | 6
  bag           | 4          | 12               | none
}

pub type Place = floor(Square) | held(Climber)

// The weight of the water in a thing, or of the breakfast in a climber.
pub type Portion = u8

pub data Person { square: Square, eaten: Portion = 0 }
pub data Item { place: Place, contents: Portion = 0 }

// The people are in the order of Climber, and the items in the order of Thing.
pub data Layout { people: [Person; 2], items: [Item; 6] }

pub fn Layout.person(self, climber: Climber) -> Person { @people[Int(climber)] }
pub fn Layout.item(self, thing: Thing) -> Item { @items[Int(thing)] }

pub fn Layout.climber_weight(self, climber: Climber) -> Int {
  Int(climber.weight) + @person(climber).eaten
}

pub fn Layout.thing_weight(self, thing: Thing) -> Int { Int(thing.weight) + @item(thing).contents }

// A thing that's held weighs on its holder's square.
pub fn Layout.square_of(self, thing: Thing) -> Square {
  claim @item(thing).place == :floor(result) or any climber: Climber {
    @item(thing).place == :held(climber) and @person(climber).square == result
  }

  match @item(thing).place {
    :floor(square) => square
    :held(climber) => @person(climber).square
  }
}

pub fn Layout.thing_at(self, place: Place) -> Thing? {
  claim match result {
    some(thing) => @item(thing).place == place
    none => every item in @items { item.place != place }
  }

  Thing.all.first_where(thing => @item(thing).place == place)
}

pub fn Layout.held_by(self, climber: Climber) -> Thing? { @thing_at(:held(climber)) }

pub type Occupant = climber(Climber) | thing(Thing)

// Returns who or what takes up the square's floor.
pub fn Layout.occupant(self, square: Square) -> Occupant? {
  claim (result is none) == is_free(self, square)

  for climber in Climber.all {
    if @person(climber).square == square { return :climber(climber) }
  }

  :thing(try @thing_at(:floor(square)))
}

pub spec fn is_free(layout: Layout, square: Square) -> Bool {
  (every person in layout.people { person.square != square })
    and (every item in layout.items { item.place != :floor(square) })
}

// No square has two occupants, and nobody holds two things.
pub fn Layout.is_tidy(self) -> Bool {
  @people[0].square != @people[1].square
    and (@items.all(item => @people.all(person => item.place != :floor(person.square))))
    and (every i in 0..6 {
      every j in 0..i { @items[i].place != @items[j].place }
    })
}

pub fn Layout.tilt(self) -> Tilt {
  claim result.right == tilt_right(self) and result.out == tilt_out(self)

  var tilt = Tilt {}
  for climber in Climber.all {
    tilt = tilt.with_weight(@climber_weight(climber), @person(climber).square)
  }

  for thing in Thing.all {
    tilt = tilt.with_weight(@thing_weight(thing), @square_of(thing))
  }

  tilt
}

// Returns the tilt that the thing spills past, or none if it has nothing to spill.
pub fn Layout.spill_limit(self, thing: Thing) -> Int? {
  if @item(thing).contents > 0 { thing.spills_past } else { none }
}

pub fn Layout.spills(self) -> List<Thing> {
  claim every thing: Thing { result.has(thing) == would_spill(self, thing) }

  steepness = @tilt().steepness()
  Thing.all.filter(thing => @spill_limit(thing) is some(limit) and steepness > limit)
}

pub spec fn would_spill(layout: Layout, thing: Thing) -> Bool {
  layout.item(thing).contents > 0
    and thing.spills_past is some(limit)
    and not is_level(layout, limit)
}

pub spec fn is_level(layout: Layout, limit: Int) -> Bool {
  -limit <= tilt_right(layout) <= limit and -limit <= tilt_out(layout) <= limit
}

// The tilt as a pair of scales would find it: each climber is weighed along with what they hold,
// and then each thing on the floor.
pub spec fn tilt_right(layout: Layout) -> Int {
  opaque
  Climber.all.sum(
    climber => laden_weight(layout, climber) * layout.people[Int(climber)].square.right
  )
    + Thing.all.sum(thing => match layout.items[Int(thing)].place {
      :floor(square) => full_weight(layout, thing) * square.right
      :held(_) => 0
    })
}

pub spec fn tilt_out(layout: Layout) -> Int {
  opaque
  Climber.all.sum(climber => laden_weight(layout, climber) * layout.people[Int(climber)].square.out)
    + Thing.all.sum(thing => match layout.items[Int(thing)].place {
      :floor(square) => full_weight(layout, thing) * square.out
      :held(_) => 0
    })
}

spec fn laden_weight(layout: Layout, climber: Climber) -> Int {
  climber.weight
    + layout.people[Int(climber)].eaten
    + Thing.all.sum(thing => if layout.items[Int(thing)].place == :held(climber) {
      full_weight(layout, thing)
    } else {
      0
    })
}

spec fn full_weight(layout: Layout, thing: Thing) -> Int {
  thing.weight + layout.items[Int(thing)].contents
}
