test "a line is expanded, or its mistake is named" {
  properties = Map.of_pairs([(Text("border"), Definition(border))])
  expect expand(properties, "border: red 2px") == "width: 2px; style: solid (default); color: red"
  expect expand(properties, "border: 2") == "error: word 1 (2) isn't accepted by any slot"
  expect expand(properties, "margin: 0") == "error: there's no such property"
}

test "a list is expanded a round at a time" {
  properties = Map.of_pairs([(Text("transition"), Definition(transition))])
  expect expand(properties, "transition: fade 1s, 2s 200ms spin")
    == "layers: [duration: 1s; delay: 0s (default); name: fade], [duration: 2s; delay: 200ms; name: spin]"
}

test "a margin's missing sides follow the others" {
  properties = Map.of_pairs([(Text("margin"), Definition(margin))])
  expect expand(properties, "margin: 0 auto")
    == "top: 0; right: auto; bottom: 0 (default); left: auto (default)"
}
