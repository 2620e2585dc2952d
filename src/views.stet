// Fields as they're sent to clients.
import json { Json }
import ./answers { Answer }
import ./contest { Reading }
import ./evidence { Evidence }
import ./fields { Field }

data EvidenceView { start: Int, end: Int, text: Text, loose: Bool = false }
EvidenceView is Json { omits_defaults = true }

data OptionView { value: Text, unit: Text?, evidence: EvidenceView }
type Status = empty | filled | tied | confirmed

pub data FieldView is Json {
  status: Status,
  value: Text?? = none,  // It's null if the seller has confirmed that there's none.
  unit: Text? = none,
  evidence: EvidenceView? = none,
  options: List<OptionView>? = none,
}

pub fn of_fields(fields: Map<Text, Field>) -> Map<Text, FieldView> {
  claim show(result, fields)

  var shown = Map<Text, FieldView>()
  for key, field in fields { shown[key] = of_field(field) }
  shown
}

pub fn of_field(field: Field) -> FieldView {
  claim result.shows(field)

  match field {
    :empty => FieldView { status: :empty }
    :filled(Reading { value, evidence, .. }) => FieldView {
      status: :filled,
      value: some(some(value.text)),
      unit: value.unit,
      evidence: of_evidence(evidence),
    }
    :tied(options) => FieldView { status: :tied, options: options.map(of_option) }
    :confirmed(:no_value, _) => FieldView { status: :confirmed, value: some(none) }
    :confirmed(:value(value), evidence) => FieldView {
      status: :confirmed,
      value: some(some(value.text)),
      unit: value.unit,
      evidence: evidence.map(of_evidence),
    }
  }
}

fn of_option(reading: Reading) -> OptionView {
  Reading { value, evidence, .. } = reading
  OptionView { value: value.text, unit: value.unit, evidence: of_evidence(evidence) }
}

fn of_evidence(evidence: Evidence) -> EvidenceView {
  EvidenceView {
    start: evidence.span.start,
    end: evidence.span.end,
    text: evidence.text,
    loose: evidence.spelling is not :exact,
  }
}

// There's a view of each field, and no other.
pub spec fn show(shown: Map<Text, FieldView>, fields: Map<Text, Field>) -> Bool {
  (every key, field in fields { shown.get(key) is some(it) and it.shows(field) })
    and every key, _ in shown { fields.has(key) }
}

spec fn FieldView.shows(self, field: Field) -> Bool {
  match field {
    :empty => @status is :empty and @value is none and @evidence is none and @options is none
    :filled(it) => @status is :filled and @has_answer(:value(it.value)) and @cites(it.evidence)
    :tied(readings) => @status is :tied
      and @value is none
      and @evidence is none
      and @options is some(options)
      and options.size == readings.size
      and every at, it in readings {
        options[at].value == it.value.text
          and options[at].unit == it.value.unit
          and options[at].evidence.shows(it.evidence)
      }
    :confirmed(answer, cited) => @is_confirmed(answer) and (answer is :no_value or @cites(cited))
  }
}

pub spec fn FieldView.is_confirmed(self, answer: Answer) -> Bool {
  @status is :confirmed and @has_answer(answer)
}

// It's filled with this answer, or has it as its only option.
pub spec fn FieldView.suggests(self, answer: Answer) -> Bool {
  :value(it) = answer else return false
  (@status is :filled and @has_answer(answer))
    or (@status is :tied
      and @options is some([option])
      and option.value == it.text
      and option.unit == it.unit)
}

spec fn FieldView.has_answer(self, answer: Answer) -> Bool {
  match answer {
    :value(it) => @value is some(some(text)) and text == it.text and @unit == it.unit
    :no_value => @value is some(none) and @unit is none and @evidence is none
  }
}

spec fn FieldView.cites(self, cited: Evidence?) -> Bool {
  if cited is some(it) { @evidence is some(shown) and shown.shows(it) } else { @evidence is none }
}

spec fn EvidenceView.shows(self, cited: Evidence) -> Bool {
  @start == cited.span.start
    and @end == cited.span.end
    and @text == cited.text
    and @loose == (cited.spelling is :loose | :guess)
}
