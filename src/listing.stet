import ./fields { Title }

// Its fields aren't stored. They're read from the title each time, by the category's current
// definition.
pub data Listing { category: Text, title: Title }
