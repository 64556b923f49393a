// What the tests in this folder share. They all see the package as a user does.
import shorthand { Definition }

pub fn parsed(definition: Str, value: Str) -> Text { "{Definition(definition).parse(value)}" }
