// Turns a setting's cells into the values along its axis.
import text_search
import ../rules/settings { Level }
import ./numbers { Number, read_number }

// `values` are in order, each as it was first written, and `levels` says which one each cell has.
// `numbers_end` is the level after the last number, or 0 if there's none.
pub data Ladder { values: List<Text>, levels: List<Level>, numbers_end: Level }

type Value = unset | number(Number) | name(folded: Text, exact: Text)

fn value_of(cell: Str) -> Value {
  if read_number(cell) is some(number) { return :number(number) }
  if cell.is_empty() { :unset } else { :name(text_search.fold(cell), cell) }
}

fn Value.is_before(self, other: Value) -> Bool {
  match (self, other) {
    (:number(own), :number(others)) => own.is_below(others)
    (:name(folded, exact), :name(other_folded, other_exact)) =>
      (folded[..], exact[..]) < (other_folded[..], other_exact[..])
    (:unset, :number(_) | :name(_, _)) | (:number(_), :name(_, _)) => true
    else => false
  }
}

pub fn ladder_of(cells: [Text]) -> Ladder {
  claim result.levels.size == cells.size
  claim every level in result.levels { level < result.values.size }
  claim every i in 0..cells.size {
    every j in 0..cells.size {
      (result.levels[i] == result.levels[j]) == are_equal(cells[i], cells[j])
    }
  }

  found = cells.map(cell => value_of(cell))
  var spellings = Map<Value, Text>()
  for at, value in found { _ = spellings.get_or_insert(value, cells[at]) }

  var in_order = spellings.keys()
  in_order.sort_with((one, other) => one.is_before(other))
  Ladder {
    values: in_order.map(value => spellings.get(value) else panic("it's one of the keys")),
    levels: positions_in(in_order, found),
    numbers_end: in_order.find_last_where(value => value is :number(_)).map(at => at + 1) else 0,
  }
}

fn positions_in(in_order: [Value], values: [Value]) -> List<Level> {
  claim result.size == values.size
  claim every i, level in result { level < in_order.size and in_order[level] == values[i] }
  claim every i in 0..values.size {
    every j in 0..values.size { values[i] != values[j] or result[i] == result[j] }
  }

  var positions = Map<Value, Level>()
  for at, value in in_order { positions[value] = at }
  values.map(value => positions.get(value) else panic("every value is in the order"))
}

// Two numbers are equal as numbers, and any other two cells as text, whatever else is in their
// column.
pub spec fn are_equal(one: Text, other: Text) -> Bool {
  if read_number(one) is some(number) { read_number(other) == number } else { one == other }
}
