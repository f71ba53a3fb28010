// The units that make a field a component, and name its series.
part of partsheet

// The ideal value of a resistor that's bought from the series S, as in `Ohms<E96>`.
pub type Ohms<S> = distinct F64

// The ideal value of a capacitor that's bought from the series S, as in `Farads<E12>`.
pub type Farads<S> = distinct F64

pub data E3 {}
pub data E6 {}
pub data E12 {}
pub data E24 {}
pub data E48 {}
pub data E96 {}
pub data E192 {}

trait NamesSeries {
  const series: Series

  else "Name one of the series E3, E6, E12, E24, E48, E96 and E192."
}

E3 is NamesSeries { series = :e3 }
E6 is NamesSeries { series = :e6 }
E12 is NamesSeries { series = :e12 }
E24 is NamesSeries { series = :e24 }
E48 is NamesSeries { series = :e48 }
E96 is NamesSeries { series = :e96 }
E192 is NamesSeries { series = :e192 }

pub Ohms<S: NamesSeries> is Stage {
  fn snapped<R: Reader>(self, path: Str, edit reader: R) -> Ohms<S>? {
    Ohms<S>(try reader.snap(path, :resistor, S.series, F64(self)))
  }

  fn layout() -> Layout { :leaf }

  spec fn components(self, stage: Str, path: Str, accuracy: Accuracy?) -> [Component] {
    component(stage, path, :resistor, S.series, F64(self), accuracy)
  }

  spec fn as_built(self, accuracy: Accuracy?) -> Self? {
    Ohms<S>(try built_value(:resistor, S.series, F64(self), accuracy))
  }
}

pub Farads<S: NamesSeries> is Stage {
  fn snapped<R: Reader>(self, path: Str, edit reader: R) -> Farads<S>? {
    Farads<S>(try reader.snap(path, :capacitor, S.series, F64(self)))
  }

  fn layout() -> Layout { :leaf }

  spec fn components(self, stage: Str, path: Str, accuracy: Accuracy?) -> [Component] {
    component(stage, path, :capacitor, S.series, F64(self), accuracy)
  }

  spec fn as_built(self, accuracy: Accuracy?) -> Self? {
    Farads<S>(try built_value(:capacitor, S.series, F64(self), accuracy))
  }
}
