// Turns a setting's cells into the values along its axis.
import text_search
import ../rules/settings { Level, Value }
import ./numbers { Number, read_number }

// `values` are in order, and `levels` says which one each cell has.
pub data Ladder { values: List<Value>, levels: List<Level> }

// What cells are matched and ordered by.
type Key = not_set | number(Number) | name(folded: Text, exact: Text)

fn key_of(cell: Str) -> Key {
  if read_number(cell) is some(number) { return :number(number) }
  if cell.is_empty() { :not_set } else { :name(text_search.fold(cell), cell) }
}

fn Key.written_as(self, cell: Text) -> Value {
  match self {
    :not_set => :not_set
    :number(_) => :number(cell)
    :name(_, _) => :name(cell)
  }
}

fn Key.is_before(self, other: Key) -> Bool {
  match (self, other) {
    (:number(own), :number(others)) => own.is_below(others)
    (:name(folded, exact), :name(other_folded, other_exact)) =>
      (folded[..], exact[..]) < (other_folded[..], other_exact[..])
    (:not_set, :number(_) | :name(_, _)) | (:number(_), :name(_, _)) => true
    else => false
  }
}

pub fn ladder_of(cells: [Text]) -> Ladder {
  claim result.levels.size == cells.size
  claim every level in result.levels { level < result.values.size }
  claim every i in 0..cells.size {
    every j in 0..cells.size {
      (result.levels[i] == result.levels[j]) == are_equal(cells[i], cells[j])
    }
  }

  found = cells.map(cell => key_of(cell))
  var spellings = Map<Key, Text>()
  for at, key in found { _ = spellings.get_or_insert(key, cells[at]) }

  var in_order = spellings.keys()
  in_order.sort_with((one, other) => one.is_before(other))
  Ladder {
    values: in_order.map(key => key.written_as(spellings.get(key) else panic("it's one of them"))),
    levels: positions_in(in_order, found),
  }
}

fn positions_in(in_order: [Key], keys: [Key]) -> List<Level> {
  claim result.size == keys.size
  claim every i, level in result { level < in_order.size and in_order[level] == keys[i] }
  claim every i in 0..keys.size {
    every j in 0..keys.size { keys[i] != keys[j] or result[i] == result[j] }
  }

  var positions = Map<Key, Level>()
  for at, key in in_order { positions[key] = at }
  keys.map(key => positions.get(key) else panic("every key is in the order"))
}

// Two numbers are equal as numbers, and any other two cells as text, whatever else is in their
// column.
pub spec fn are_equal(one: Text, other: Text) -> Bool {
  if read_number(one) is some(number) { read_number(other) == number } else { one == other }
}
