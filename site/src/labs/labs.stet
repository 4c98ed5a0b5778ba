// Four labs whose tables all have Nimbus on top, for different reasons.
import ../rules/brush { Brush, Span }
import ./cast { Choices, InventedMethod, InventedSetting }
import ./training { Nature }

pub table Lab | label: Str      | task: Str {
  birdsong    | "Birdsong"      | "listen for birds"
  blight      | "Leaf blight"   | "spot blight on leaves"
  welds       | "Cracked welds" | "find cracks in welds"
  pulsars     | "Pulsars"       | "tell pulsars from noise"
}

pub table tries_given(method: InventedMethod) -> Int {
  :nimbus   => 300
  :heron    => 30
  :baseline => 60
}

// The networks of up to 96 hidden units, which are all that the pulsar lab gave to Nimbus's rivals.
pub const narrow_networks = Span { from: 0, to: 6 }

// The settings that a lab drew a method's tries from.
pub fn Lab.search_space(self, method: InventedMethod) -> Brush {
  var space = Brush()
  match (self, method) {
    (_, :nimbus) => {}
    (:pulsars, _) => space.set(InventedSetting.width.setting(), narrow_networks)
    (:birdsong, :heron) =>
      space.set(InventedSetting.learning_rate.setting(), Span { from: 6, to: 24 })
    (:blight, :heron) => space.set(InventedSetting.dropout.setting(), Span { from: 0, to: 9 })
    (:welds, :heron) => space.set(InventedSetting.batch.setting(), Span { from: 2, to: 8 })
    (_, :baseline) => space.set(InventedSetting.weight_decay.setting(), Span { from: 6, to: 24 })
  }

  space
}

pub fn Lab.nature(self, method: InventedMethod) -> Nature {
  (peak, fussiness, seconds) = traits(self, method)
  Nature {
    peak,
    ideal: ideal_settings(method),
    fussiness,
    breaking_rate: breaking_rate(method),
    seconds,
  }
}

// A method's peak, its fussiness and its seconds for a run.
table traits(lab: Lab, method: InventedMethod) -> (F64, F64, F64) {
  :birdsong | :nimbus   => (92.6, 2.4, 110.0)
  :birdsong | :heron    => (92.2, 0.9, 100.0)
  :birdsong | :baseline => (90.0, 0.3, 70.0)
  :blight   | :nimbus   => (95.6, 1.5, 80.0)
  :blight   | :heron    => (93.2, 0.6, 90.0)
  :blight   | :baseline => (91.6, 0.25, 60.0)
  :welds    | :nimbus   => (90.0, 1.3, 620.0)
  :welds    | :heron    => (88.2, 0.7, 90.0)
  :welds    | :baseline => (86.4, 0.3, 70.0)
  :pulsars  | :nimbus   => (95.0, 1.8, 70.0)
  :pulsars  | :heron    => (95.6, 1.2, 90.0)
  :pulsars  | :baseline => (91.8, 0.4, 60.0)
}

table ideal_settings(method: InventedMethod) -> Choices {
  :nimbus   => Choices { learning_rate: 11, weight_decay: 15, dropout: 4, width: 10, batch: 3 }
  :heron    => Choices { learning_rate: 14, weight_decay: 10, dropout: 3, width: 10, batch: 4 }
  :baseline => Choices { learning_rate: 16, weight_decay: 13, dropout: 5, width: 8, batch: 2 }
}

table breaking_rate(method: InventedMethod) -> F64 {
  :nimbus   => 20.5
  :heron    => 21.5
  :baseline => 26.0
}
