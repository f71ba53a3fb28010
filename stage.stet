// What the package asks of a stage's type, and of whatever reads a stage.
//
// units.stet and shapes.stet take a reader through any stage. There are three readers:
// - A Survey snaps every component. If that works, the stage is accepted and isn't read again.
// - A Diagnosis reads a stage that its survey turned down, and says where and why.
// - A Trial snaps just some components, so that a diagnosis can tell which are at fault.
part of partsheet

// A stage's record, or anything inside one. There's no catch-all for other types, since one that
// hid a component would leave it off the sheet.
pub trait Stage: Copy reads, builds {
  // Returns this value with its components snapped by the reader, or none if it's turned down.
  internal snapped<R: Reader>(self, path: Str, edit reader: R) -> Self?
    from self
    claim reader.follows(old reader, result is not none)
    claim if result is not none {
      reader.adds(old reader, @components(reader.name(), path, reader.wanted()))
    }
    claim if R.snaps_all { identical(result, @as_built(reader.wanted())) }

  // What this type holds, which is how conditions.stet follows a condition through it.
  internal layout() -> Layout uses nothing

  // Each component in this value, in order, with its place and what it's built from.
  internal spec components(self, stage: Str, path: Str, accuracy: Accuracy?) -> [Component]

  // This value with each component as it's built, or none if one can't be, or its type rules that
  // out.
  internal spec as_built(self, accuracy: Accuracy?) -> Self?

  else "A `Stage` line for a record can lend its private fields, or `skip` one with no components."
}

fn layout_of<T: Stage>() -> Layout { T.layout() }

// The same, for a Layout to keep. If a loop over a type's parts stored the function itself, a type
// with hundreds of parts would take many times as long to build.
fn deferred_layout<T: Stage>() -> fn() -> Layout { layout_of<T> }

trait Reader: Owned {
  // Returns the value that the component at `path` is built with, or none if it's turned down.
  snap(edit self, path: Str, kind: Kind, series: Series, ideal: F64) -> F64?
    claim @follows(old self, result is not none)
    claim if result is not none {
      @adds(old self, component(@name(), path, kind, series, ideal, @wanted()))
    }
    claim if Self.snaps_all {
      identical(result, built_value(kind, series, ideal, @wanted()))
    }

  // Returns the record or wrapper at `path`, which has these rules, or none if it's turned down.
  // `rebuild` builds it from its snapped parts, and `attempt` does the same for a trial. Those are
  // two arguments because a closure can't be generic.
  build<T>(
    edit self,
    path: Str,
    rules: [Rule],
    rebuild: fn(edit Self) -> T fails Unbuilt,
    attempt: fn(edit Trial) -> T fails Unbuilt,
  ) -> T?
    from rebuild

  // The path of the entry that has this key, in the Map at `path`.
  entry_path(path: Str, key: any Shown) -> Text
    claim if Self.orders_parts { result == "{path}[{key}]" }

  // Whether nothing is snapped in the value at `path`, which can then stay as it is.
  passes_over(self, _path: Str) -> Bool {
    claim if Self.snaps_all or Self.orders_parts { not result }

    false
  }

  // The rest are only for claims.
  const snaps_all: Bool = true
  const orders_parts: Bool = false
  spec progress(self) -> Progress
}

// A value couldn't be built from its snapped parts. `rule` is the first of its own that they broke,
// or none if one of them was refused.
data Unbuilt { rule: Int? }
