import sim
import tasks

fn written(name: Str, word: Str) -> Frozen<Field> {
  Frozen.of(Field { name, is_written: true, words: [word], values: [:text(word)] })
}

fn layer(name: Str) -> Record { Record { fields: [written("name", name)] } }

fn animation() -> Record {
  Record {
    fields: [written("a", "x"), written("b", "y")],
    groups: [
      Group { name: "first", rounds: [], fields_before: 0 },
      Group { name: "layers", rounds: [layer("fade"), layer("spin")], fields_before: 1 },
      Group { name: "more", rounds: [], fields_before: 1 },
      Group { name: "last", rounds: [layer("end")], fields_before: 2 },
    ],
  }
}

test "a record has its groups, and not the names inside them" {
  record = animation()
  expect record.has("layers") and record.has("a") and not record.has("name")
  expect record.has_group("layers") and not record.has_field("layers")
  expect record.has_field("a") and not record.has_group("a")
  expect record.rounds("layers") == [layer("fade"), layer("spin")]
}

test "a group is written if it has a round" {
  expect animation().is_written("layers") and not animation().is_written("more")
}

test "a group prints in its declared place" {
  expect "{animation()}"
    == "first: (unset); a: x; layers: [name: fade], [name: spin]; more: (unset); b: y; last: [name: end]"
}

test "asking for a slot's rounds or a group's value panics, as an unknown name does" {
  sim.allow_panics(4)
  record = animation()
  not_group = each("a", "name")
  not_slot = each("layers", "name")
  expect tasks.isolated(() => record.rounds(not_group).size) fails tasks.StopReport { .. }
  expect tasks.isolated(() => record.value(not_slot)) fails tasks.StopReport { .. }
  expect tasks.isolated(() => record.field(not_slot).is_written) fails tasks.StopReport { .. }
  expect tasks.isolated(() => record.is_written("name")) fails tasks.StopReport { .. }
}

test "any record prints each field and group once, and each group in its place" (
  field_count: u8,
  places: List<Size>,
) {
  fields = List.filled_by(field_count % 5, at => written("f{at}", "x"))
  groups = List.filled_by(places.size, at => Group {
    name: "g{at}",
    rounds: [layer("y")],
    fields_before: places[at],
  })

  text = "{Record { fields, groups }}"
  entries = text.split_text("; ").filter(entry => not entry.is_empty()).map(entry => Text(entry))
  expect entries.size == fields.size + groups.size
  expect entries.filter(entry => entry.starts_with("f")) == fields.map(field => "{field.name}: x")

  for group in groups {
    at = entries.find("{group.name}: [name: y]") else panic("{group.name} wasn't printed")
    expect entries[..at].count(entry => entry.starts_with("f"))
      == min(group.fields_before, fields.size)
  }
}

test "groups that share a place print by `fields_before`, and then as they're listed" {
  groups = [("a", 9), ("b", 1), ("c", 0), ("d", 1), ("e", 0)].map(((name, place)) => Group {
    name,
    rounds: [],
    fields_before: place,
  })

  expect "{Record { fields: [written("f", "x")], groups }}"
    == "c: (unset); e: (unset); f: x; b: (unset); d: (unset); a: (unset)"
}
