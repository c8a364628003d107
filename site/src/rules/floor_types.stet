// Adding, renaming and deleting a tower's floor types. None of these changes how a floor is judged.
import unicode
import ./tower { Floor, FloorType, Tower, TypeName, max_types }

pub table TypeRefusal | message: Str {
  too_many            | "A tower can have 20 types at most. Delete one that no floor has."
  bad_name            | "Give the type a name of 1 to 40 characters."
  name_taken          | "Another type has that name. Names have to differ by more than capitals."
}

// A type can't be deleted while these floors have it.
pub data TypeInUse { floors: List<Size> }

// Whether this name would do for the type at this place in the list.
spec fn is_name_free(types: [FloorType], index: Int, name: Str) -> Bool {
  1 <= unicode.trim(name).char_count() <= 40 and every i, other in types {
    i == index or unicode.name_key(other.name) != unicode.name_key(name)
  }
}

fn checked_name(types: [FloorType], index: Size, typed: Str) -> TypeName {
  claim succeeds == is_name_free(types, index, unicode.trim(typed))
  claim if succeeds { result == unicode.trim(typed) }

  name = TypeName.of(unicode.trim(typed)) else fail TypeRefusal.bad_name
  for i, other in types {
    if i != index and unicode.name_key(other.name) == unicode.name_key(name) {
      fail TypeRefusal.name_taken
    }
  }

  name
}

// The new type goes last, and is a copy of the one at `original`.
pub fn add_type(edit tower: Tower, original: Size, name: Str) {
  require original < tower.types.size
  spec before = old tower.types
  claim succeeds == (before.size < 20 and is_name_free(before, before.size, unicode.trim(name)))
  claim if fails { identical(tower, old tower) }
  claim are_records_kept(old tower, tower) and tower.floors == old tower.floors
  claim if succeeds {
    tower.types.size == before.size + 1
      and tower.types[..before.size] == before
      and tower.types[before.size].name == unicode.trim(name)
      and tower.types[before.size].rules == before[original].rules
  }

  if tower.types.size == max_types { fail TypeRefusal.too_many }
  added = FloorType {
    name: checked_name(tower.types, tower.types.size, name),
    rules: tower.types[original].rules,
  }

  tower.types.push(added)
}

pub fn rename_type(edit tower: Tower, index: Size, name: Str) {
  require index < tower.types.size
  claim succeeds == is_name_free(old tower.types, index, unicode.trim(name))
  claim if fails { identical(tower, old tower) }
  claim are_records_kept(old tower, tower) and tower.floors == old tower.floors
  claim if succeeds {
    tower.types.size == old tower.types.size and every i, was in old tower.types {
      tower.types[i].rules == was.rules
        and if i == index {
          tower.types[i].name == unicode.trim(name)
        } else {
          tower.types[i] == was
        }
    }
  }

  tower.types[index].name = checked_name(tower.types, index, name)
}

pub fn delete_type(edit tower: Tower, index: Size) {
  require index < tower.types.size
  claim fails == any floor in old tower.floors { floor.type_index == index }
  claim if fails { identical(tower, old tower) }
  claim are_records_kept(old tower, tower)
  claim if succeeds {
    tower.types == (old tower.types)[..index] + (old tower.types)[index + 1..]
  }

  // The later types move up the list, and no floor slips to a neighbor of its own.
  claim every i, floor in old tower.floors {
    tower.types[tower.floors[i].type_index] == (old tower.types)[floor.type_index]
  }

  in_use = tower.floors_of(index)
  if not in_use.is_empty() { fail TypeInUse { floors: in_use } }

  for edit floor in tower.floors {
    if floor.type_index > index { floor.type_index -= 1 }
  }

  _ = tower.types.remove(index)
}

// Whether all is as it was, apart from the types and which floors have them.
pub spec fn are_records_kept(before: Tower, after: Tower) -> Bool {
  after.site_log == before.site_log
    and after.max_hours_apart == before.max_hours_apart
    and after.floors.size == before.floors.size
    and every i, floor in before.floors {
      after.floors[i] == Floor { ..floor, type_index: after.floors[i].type_index }
    }
}
