fn Register.give_from(edit self, first: Name, count: Size) -> List<Name> {
  @set_next(first)
  List.filled_by(count, _ => @give())
}

test "names count up from 1, in a single run" {
  var register = Register.new()
  expect List.filled_by(3, _ => register.give()) == [1, 2, 3]
  expect register.give_from(4, 2) == [4, 5]
  expect register.runs.size == 1
}

test "counting passes over the names that have been given out" {
  var register = Register.new()
  expect register.give_from(5, 2) == [5, 6]
  expect register.give_from(3, 2) == [3, 4]
  expect register.give_from(8, 1) == [8]
  expect register.give_from(2, 4) == [2, 7, 9, 10]
}

test "a refusal says why" {
  var register = Register.new()
  _ = register.give()
  expect register.set_next(0) fails :too_low(0)
  expect register.set_next(1_000_000_000_000_001) fails :too_high(1_000_000_000_000_001)
  expect register.set_next(1) fails :already_used(1)
}

expect "{BadName.too_low(0)}" == "the next name can't be 0, which is below 1"

expect "{BadName.too_high(1_000_000_000_000_001)}"
  == "the next name can't be 1000000000000001, which is above 1,000,000,000,000,000"

expect "{BadName.already_used(7)}" == "the next name can't be 7, which has already been given out"

// The numbers are close together, so that runs often meet.
type NearbyName = Int where 1 <= it <= 30
type Step = give | set_next(NearbyName)

test "a register agrees with a list of the names that it has given out" (steps: List<Step>) {
  var register = Register.new(), given = List<Name>(), next = 1
  for step in steps {
    match step {
      :give => {
        while given.has(next) { next += 1 }
        expect register.give() == next
        given.push(next)
      }
      :set_next(name) if given.has(name) => expect register.set_next(name) fails :already_used(_)
      :set_next(name) => {
        register.set_next(name)
        next = name
      }
    }
  }

  expect given.sorted().sorted_by(name => register.seniority(name)) == given
}
