// Turns the stages of a filter design into a sheet of parts that can be ordered.

pub module

must be proved

part blame, built, diagnosis, meaning, shapes, stage, survey, trial, units

import type_parts { Array, Each, Optional }
import unicode
import ./accuracy { Accuracy }
import ./choice { Choice, Selection, is_near, select }
import ./conditions { FieldLayout, Layout, Record, Rule, first_skipped_field, paths_read, rules_of }
import ./culprits { Shift, Suspect, Verdict, places_at_fault }
import ./move { fields_moved_up, is_move_of }
import ./part
import ./paths { collection_path, escaped, is_within, overlaps, part_path, shared_path, unescaped }
import ./refusal
import ./series
import ./snap
import ./tally { Field, Halves, Parts, is_tally_of, soldered, tally }

pub type AccuracyReason = refusal.AccuracyReason
pub type AccuracyRefusal = refusal.AccuracyRefusal
pub type AccuracyRefused = refusal.AccuracyRefused
pub type Kind = part.Kind
pub type Line = tally.Line
pub type Mantissa = series.Mantissa
pub type Pair = part.Pair
pub type Part = part.Part
pub type Place = tally.Place
pub type Reason = refusal.Reason
pub type Refusal = refusal.Refusal
pub type Refused = refusal.Refused
pub type Series = series.Series
pub type Standard = snap.Standard

pub type Sheet { internal readonly fields: List<Field> }

pub fn Sheet.new() -> Sheet {
  claim result.fields.is_empty()

  Sheet { fields: [] }
}

// Snaps every component of a stage and adds them all, or else fails and adds none.
pub fn Sheet.add(edit self, name: Str, stage: any Stage) fails Refused {
  claim if succeeds {
    listed(@fields) == listed(old @fields) + stage.components(name, "", none)
  }

  claim if fails Refused(refused) { not refused.refusals.is_empty() and @fields == old @fields }
  claim succeeds == (stage.as_built(none) is not none)

  var survey = Survey { stage: name }
  _ = survey.read(stage) catch refused { fail refused.into_ordinary() }
  @fields.append(survey.fields)
}

// Like `add`, but each component has to be within `percent` of its ideal value. One whose nearest
// member isn't gets the nearest pair.
pub fn Sheet.add_within(edit self, name: Str, stage: any Stage, percent: F64)
    fails AccuracyRefused {
  spec wanted = Accuracy.from_percent(percent)

  claim if succeeds {
    listed(@fields) == listed(old @fields) + stage.components(name, "", wanted)
  }

  claim if fails AccuracyRefused(refused) {
    not refused.refusals.is_empty() and @fields == old @fields
  }

  claim succeeds == (wanted is not none and stage.as_built(wanted) is not none)

  var survey = Survey.within(name, percent)
  _ = survey.read(stage)
  @fields.append(survey.fields)
}

// Returns a copy in which the parts of this kind from a coarser series are listed under `series`.
// They keep their values, so one whose value `series` lacks stays as it is.
pub fn Sheet.moved_up(self, kind: Kind, series: Series) -> Sheet {
  claim is_move_of(soldered(result.fields), soldered(@fields), kind, series)

  Sheet { fields: fields_moved_up(@fields, kind, series) }
}

// Returns a line for each part, with resistors before capacitors, each by rising value.
pub fn Sheet.lines(self) -> List<Line> {
  claim is_tally_of(result, soldered(@fields))

  tally(@fields)
}

// The sheet as a table, with a heading and a row for each line. Below it is how each pair is wired.
pub Sheet is Shown {
  fn text(self) -> Text {
    var rows: List<List<Text>> = [["Qty", "Part", "Value", "Series", "Stages"]]
    for line in @lines() {
      rows.push([
        "{line.quantity()}",
        line.part.kind.name,
        line.part.value_text(),
        "{line.part.series}",
        stages_text(line.places),
      ])
    }

    var text = unicode.format_table(rows, [:right, :left, :right])
    pairs = @fields.filter_map(pair_row)

    // As a table of one column, these get the same protection from control characters.
    if not pairs.is_empty() { text.add("\n{unicode.format_table(pairs, [])}") }
    text
  }
}

// Such as "first.c1: 4.7 nF + 390 pF in parallel".
fn pair_row(field: Field) -> List<Text>? {
  :pair(pair) = field.parts else return none
  ["{field.place}: {part.sum_text(pair.larger, pair.smaller)} {pair.larger.kind.wiring}"]
}

// Such as "input (r1, r2), output (r1)".
fn stages_text(places: [Place]) -> Text {
  places
    .group_by(place => place.stage)
    .map((stage, used) => {
      fields = used.map(place => place.field).filter(field => field != "")
      if fields.is_empty() { stage } else { "{stage} ({fields.join(", ")})" }
    })
    .join(", ")
}
