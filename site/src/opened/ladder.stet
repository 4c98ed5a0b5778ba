// Turns a setting's cells into the values along its axis.
import text_search
import ../rules/settings { Level }
import ./numbers { Number, read_number }

// `values` are in order, each as it was first written, and `levels` says which one each cell has.
pub data Ladder { values: List<Text>, levels: List<Level>, is_numeric: Bool }

// An empty cell has no number and no name, so it comes first in either kind of column.
data Value { number: Number? = none, folded: Text = "", name: Text = "" }

fn value_of(cell: Str, is_numeric: Bool) -> Value {
  if is_numeric { return Value { number: read_number(cell) } }
  Value { folded: text_search.fold(cell), name: cell }
}

fn Value.is_before(self, other: Value) -> Bool {
  if other.number is some(later) { return (@number else return true).is_below(later) }
  (@folded[..], @name[..]) < (other.folded[..], other.name[..])
}

pub fn ladder_of(cells: [Text]) -> Ladder {
  claim result.levels.size == cells.size
  claim every level in result.levels { level < result.values.size }
  claim every i in 0..cells.size {
    every j in 0..cells.size {
      (result.levels[i] == result.levels[j]) == are_equal(cells[i], cells[j])
    }
  }

  is_numeric = cells.all(cell => cell.is_empty() or read_number(cell) is not none)
  found = cells.map(cell => value_of(cell, is_numeric))
  var spellings = Map<Value, Text>()
  for at, value in found { _ = spellings.get_or_insert(value, cells[at]) }

  var in_order = spellings.keys()
  in_order.sort_with((one, other) => one.is_before(other))
  Ladder {
    values: in_order.map(value => spellings.get(value) else panic("it's one of the keys")),
    levels: positions_in(in_order, found),
    is_numeric,
  }
}

fn positions_in(in_order: [Value], values: [Value]) -> List<Level> {
  claim result.size == values.size
  claim every i, level in result { level < in_order.size and in_order[level] == values[i] }
  claim every i in 0..values.size {
    every j in 0..values.size { values[i] != values[j] or result[i] == result[j] }
  }

  var positions = Map<Value, Level>()
  for at, value in in_order { positions[value] = at }
  values.map(value => positions.get(value) else panic("every value is in the order"))
}

// Two numbers are equal as numbers, and any other two cells as text, whatever else is in their
// column.
pub spec fn are_equal(one: Text, other: Text) -> Bool {
  if read_number(one) is some(number) { read_number(other) == number } else { one == other }
}
