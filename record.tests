import sim
import tasks

fn written(name: Str, word: Str) -> Field {
  Field { name, is_written: true, words: [word], values: [:text(word)] }
}

fn layer(name: Str) -> Record { Record { fields: [written("name", name)] } }

fn animation() -> Record {
  Record {
    fields: [written("a", "x"), written("b", "y")],
    groups: [
      Group { name: "first", rounds: [], fields_before: 0 },
      Group { name: "layers", rounds: [layer("fade"), layer("spin")], fields_before: 1 },
      Group { name: "more", rounds: [], fields_before: 1 },
      Group { name: "last", rounds: [layer("end")], fields_before: 2 },
    ],
  }
}

test "a record has its groups, and not the names inside them" {
  record = animation()
  expect record.has("layers") and record.has("a") and not record.has("name")
  expect record.has_group("layers") and not record.has_field("layers")
  expect record.has_field("a") and not record.has_group("a")
  expect record.rounds("layers") == [layer("fade"), layer("spin")]
}

test "a group is written if it has a round" {
  expect animation().is_written("layers") and not animation().is_written("more")
}

test "a group prints in its declared place" {
  expect "{animation()}"
    == "first: (unset); a: x; layers: [name: fade], [name: spin]; more: (unset); b: y; last: [name: end]"
}

test "asking for a slot's rounds or a group's value panics, as an unknown name does" {
  sim.allow_panics(4)
  record = animation()
  not_group = each("a", "name")
  not_slot = each("layers", "name")
  expect tasks.isolated(() => record.rounds(not_group).size) fails tasks.StopReport { .. }
  expect tasks.isolated(() => record.value(not_slot)) fails tasks.StopReport { .. }
  expect tasks.isolated(() => record.field(not_slot).is_written) fails tasks.StopReport { .. }
  expect tasks.isolated(() => record.is_written("name")) fails tasks.StopReport { .. }
}
