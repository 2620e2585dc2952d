// What an attribute is filled with.
pub data Value { text: Text }
