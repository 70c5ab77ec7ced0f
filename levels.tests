const brass = KeyKind { name: "brass" }

test "names become positions in the level's lists" {
  var level = Level.new(["Hall", "Study", "Vault"], "Study", "Vault", [brass])
  level.add_door("Study", "Hall")
  level.add_door("Hall", "Vault", is_one_way: true, lock: "brass")
  level.add_key("brass", "Study")

  expect level.start == 1 and level.goal == 2
  expect level.doors[0] == Door { from: 1, to: 0, is_one_way: false, lock: none }
  expect level.doors[1] == Door { from: 0, to: 2, is_one_way: true, lock: 0 }
  expect level.keys == [PlacedKey { kind: 0, place: 1 }]
}

test "a name that's unknown or repeated is refused" {
  expect Level.new([], "Hall", "Hall", []) fails :unknown_place("Hall")
  expect Level.new(["Hall"], "Hall", "Vault", []) fails :unknown_place("Vault")
  expect Level.new(["Hall", "Hall"], "Hall", "Hall", []) fails :repeated_place("Hall")
  expect Level.new(["Hall"], "Hall", "Hall", [brass, brass]) fails :repeated_kind("brass")

  var level = Level.new(["Hall", "Vault"], "Hall", "Vault", [brass])
  expect level.add_door("Hall", "Valut") fails :unknown_place("Valut")
  expect level.add_door("Hall", "Vault", lock: "iron") fails :unknown_kind("iron")
  expect level.add_key("iron", "Hall") fails :unknown_kind("iron")
  expect level.add_key("brass", "Attic") fails :unknown_place("Attic")
  expect level.doors.is_empty() and level.keys.is_empty()
}

test "a one-way door can't be entered from its far side" {
  door = Door { from: 0, to: 1, is_one_way: false, lock: none }
  expect door.leads_from(0) == 1 and door.leads_from(1) == 0 and door.leads_from(2) is none

  chute = Door { ..door, is_one_way: true }
  expect chute.leads_from(0) == 1 and chute.leads_from(1) is none
}

test "a refusal says which name is wrong" {
  expect "{NameError.unknown_place("Attic")}" == "there's no place called Attic"
  expect "{NameError.unknown_kind("iron")}" == "there's no kind of key called iron"
  expect "{NameError.repeated_place("Hall")}" == "two places are called Hall"
  expect "{NameError.repeated_kind("brass")}" == "two kinds of key are called brass"
}

test "the doors between two places are found from either end" {
  var level = Level.new(["Hall", "Study", "Vault"], "Hall", "Vault", [])
  level.add_door("Hall", "Study")
  level.add_door("Study", "Vault")
  level.add_door("Study", "Hall", is_one_way: true)

  expect level.doors_between("Hall", "Study") == [0, 2]
  expect level.doors_between("Vault", "Study") == [1]
  expect level.doors_between("Hall", each("Vault", "Hall", "Valut")) fails NoDoor { .. }
  expect "{NoDoor { one: "Hall", other: "Vault" }}" == "there's no door between Hall and Vault"
}
