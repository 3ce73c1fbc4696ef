test "a block sells in its last minute, and is written off in the next" {
  var shelf = Shelf()
  shelf.add(Lot { blocks: 10, good_until: 100 })
  expect shelf.sell(3, 100) == 3
  expect shelf.sell(3, 101) == 0
  expect (shelf.harvested, shelf.sold, shelf.stored(), shelf.melted) == (10, 3, 0, 7)
}

type Small = Int where 0 <= it <= 6
type Step = harvest(Small) | sell(Small) | wait(Small)

test "agrees with a model that tracks the age of each block" (steps: List<Step>) {
  var shelf = Shelf(), now = 0
  var ages = List<Int>(), melted = 0
  for step in steps {
    match step {
      :harvest(blocks) => {
        shelf.add(Lot { blocks, good_until: now + 5 })
        ages.grow_by(blocks, 0)
      }
      :sell(wanted) => {
        expected = min(wanted, ages.size)
        expect shelf.sell(wanted, now) == expected
        ages.remove_range(0, expected)
        expect (shelf.stored(), shelf.melted) == (ages.size, melted)
      }
      :wait(minutes) => {
        now += minutes
        for edit age in ages { age += minutes }
        melted += ages.count(age => age > 5)
        ages.retain(age => age <= 5)
      }
    }
  }
}
