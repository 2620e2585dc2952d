// What an attribute is filled with: a name, or an amount and its unit.
pub data Value { text: Text, unit: Text? = none }

pub fn Value.is_amount(self) -> Bool { @unit is not none }
