// The methods that every invented lab compares.
import ../rules/runs { Method }

pub table InventedMethod | word: Literal | label: Str {
  nimbus                 | "nimbus"      | "Nimbus"
  heron                  | "heron"       | "Heron"
  baseline               | "baseline"    | "Baseline"
}

pub fn InventedMethod.method(self) -> Method {
  Method { place: Int(self), name: @word, label: @label }
}

pub const methods: List<Method> = InventedMethod.all.map(it => it.method())
