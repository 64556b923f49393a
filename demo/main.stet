// Reads lines of a theme, such as "border: red 2px", and prints each one in full. The lines are the
// arguments, or a sample if there are none.
import shorthand { CustomType, Definition }

const border = """
  <width: length | 'thin' | 'thick' = 1px>
    || <style: 'solid' | 'dashed' | 'dotted' = solid>
    || <color = black>
  """

const margin = """
  <top: length | 'auto'> [
    <right: length | 'auto' = <top>>
    [<bottom: length | 'auto' = <top>> <left: length | 'auto' = <right>>?]?
  ]?
  """

const animation = """
  <duration = 0s>
    || <curve: 'linear' | 'ease' = ease>
    || <delay: duration = 0s>
    || <name>
  """

const font = """
  [<italic: 'italic'> || <weight: weight | 'bold' = 400>]?
    <size: length> ['/' <leading: number = 1.2>]?
    <family: name | string>+
  """

const transition = "[layers: <duration = 0s> || <delay: duration = 0s> || <name>]#"

const sample: List<Text> = [
  "border: red 2px",
  "margin: 0 auto",
  "animation: ease 1s",
  "animation: ease linear 1s 200ms",
  `font: 700 italic 12px/1.5 "Fira Code" monospace`,
  "transition: fade 1s, 2s 200ms spin",
  "border: 2px dahsed",
  "font: bold 12px",
]

fn is_weight(word: Str) -> Bool { word.to_int() is some(weight) and 1 <= weight <= 1000 }

fn main() -> u8 {
  var properties = Map<Text, Definition>()
  properties["border"] = Definition(border)
  properties["margin"] = Definition(margin)
  properties["animation"] = Definition(animation)
  properties["transition"] = Definition(transition)
  properties["font"] = Definition(font, [CustomType { name: "weight", accepts: is_weight }])

  arguments = Env.args().map(argument => argument.utf8_lossy())
  for line in if arguments.is_empty() { sample } else { arguments } {
    Console.print("{line}\n  {expand(properties, line)}")
  }

  0
}

fn expand(properties: Map<Text, Definition>, line: Str) -> Text {
  (property, rest) = line.cut(':')
  value = rest else return "error: expected a property, a colon and a value"
  definition = properties.get(property.trim()) else return "error: there's no such property"
  record = definition.parse(value) catch error { return "error: {error}" }
  "{record}"
}
