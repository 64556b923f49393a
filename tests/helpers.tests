// What the tests in this folder share. They all see the package as a user does.
import shorthand { Definition }

pub const border = "<width: length | 'thin'> || <style: 'solid' | 'dashed'> || <color>"

pub fn parsed(definition: Str, value: Str) -> Text { "{Definition(definition).parse(value)}" }

pub fn is_anything(_word: Str) -> Bool { true }
