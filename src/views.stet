// Fields as they're sent to clients.
import json { Json }
import ./contest { Reading }
import ./evidence { Evidence }
import ./fields { Field }

data EvidenceView { start: Int, end: Int, text: Text }
data OptionView { value: Text, unit: Text?, evidence: EvidenceView }
type Status = empty | filled | tied | confirmed

pub data FieldView is Json {
  status: Status,
  value: Text?? = none,  // It's null if the seller has confirmed that there's none.
  unit: Text? = none,
  evidence: EvidenceView? = none,
  options: List<OptionView>? = none,
}

pub fn of_fields(fields: Map<Text, Field>) -> Map<Text, FieldView> {
  Map.of_pairs(fields.map((key, field) => (copy key, of_field(field))))
}

pub fn of_field(field: Field) -> FieldView {
  match field {
    :empty => FieldView { status: :empty }
    :filled(Reading { value, evidence }) => FieldView {
      status: :filled,
      value: some(some(value.text)),
      unit: value.unit,
      evidence: of_evidence(evidence),
    }
    :tied(options) => FieldView { status: :tied, options: options.map(of_option) }
    :confirmed(:no_value, _) => FieldView { status: :confirmed, value: some(none) }
    :confirmed(:value(value), evidence) => FieldView {
      status: :confirmed,
      value: some(some(value.text)),
      unit: value.unit,
      evidence: evidence.map(of_evidence),
    }
  }
}

fn of_option(reading: Reading) -> OptionView {
  Reading { value, evidence } = reading
  OptionView { value: value.text, unit: value.unit, evidence: of_evidence(evidence) }
}

fn of_evidence(evidence: Evidence) -> EvidenceView {
  EvidenceView { start: evidence.span.start, end: evidence.span.end, text: evidence.text }
}
