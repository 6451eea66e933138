// The highest of some labeled values, kept so that any one label's can be left out of it later.
// That lets one pass over the relations find, for every grave at once, the highest value among the
// earlier graves that aren't labeled as it is.

pub const no_label = -1

// `value` came with `label`, and `runner_up` is the highest that came with any other. Values can't
// be negative, and 0 also stands for none.
pub data LabeledMax { value: Int = 0, label: Int = no_label, runner_up: Int = 0 }

// The highest of the values that have some other label.
pub fn LabeledMax.apart_from(self, label: Int) -> Int {
  if label == @label { @runner_up } else { @value }
}

pub fn LabeledMax.merge(edit self, other: LabeledMax) {
  label = if other.value > @value { other.label } else { @label }
  runner_up = max(@apart_from(label), other.apart_from(label))
  self = LabeledMax { value: max(@value, other.value), label, runner_up }
}
