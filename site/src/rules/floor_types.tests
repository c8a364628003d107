import ./drawn_sites { drawn_site }
import ./job { new_job }
import ./projection { project }

fn with_winter() -> Tower {
  var tower = copy new_job("Tower", 3, 1, 20_000).tower
  add_type(edit tower, 0, "Winter")
  tower
}

test "a name is trimmed, and then has 1 to 40 characters" {
  var tower = with_winter()
  for name in ["", " \u{a0}\t", "a".repeat(41)] {
    expect add_type(edit tower, 0, name) fails TypeRefusal.bad_name
    expect rename_type(edit tower, 0, name) fails TypeRefusal.bad_name
  }

  add_type(edit tower, 0, "\u{a0} {"é".repeat(40)} ")
  expect tower.types[2].name == "é".repeat(40)
}

test "names differ by more than capitals, though a type's own capitals can change" {
  var tower = with_winter()
  expect rename_type(edit tower, 0, "WINTER") fails TypeRefusal.name_taken
  rename_type(edit tower, 1, "WINTER")
  rename_type(edit tower, 0, "Été")
  expect add_type(edit tower, 0, "éTÉ") fails TypeRefusal.name_taken
  expect tower.types.map(it => it.name) == ["Été", "WINTER"]
}

test "a tower has up to 20 types" {
  var tower = with_winter()
  for number in 3..=20 { add_type(edit tower, 0, "Type {number}") }
  expect add_type(edit tower, 0, "Type 21") fails TypeRefusal.too_many
}

test "adding, renaming or deleting a type changes no floor's type and no date" (
  seed: u32,
  place: u8,
) {
  site = drawn_site(seed)
  var tower = copy site.tower
  index = Int(place) % tower.types.size
  add_type(edit tower, index, "Added")
  rename_type(edit tower, tower.types.size - 1, "Renamed")
  if tower.floors.any(it => it.type_index == index) {
    expect delete_type(edit tower, index) fails TypeInUse { .. }
  } else {
    delete_type(edit tower, index)
    expect tower.types.size == site.tower.types.size
  }

  expect tower.floors.map(it => tower.type_of(it).name)
    == site.tower.floors.map(it => site.tower.type_of(it).name)
  expect project(tower, site.plan, site.weather, site.now)
    == project(site.tower, site.plan, site.weather, site.now)
}
