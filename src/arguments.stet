// Tells calc's options from its expression. std/cli can't, since both may begin with dashes.

// Each part keeps its order. The options come with their values, and haven't been checked.
pub data Arguments { options: List<Text>, expression: List<Text> }

// Takes the arguments that follow `calc`.
pub fn separate(arguments: [Text]) -> Arguments {
  var options = List<Text>(), expression = List<Text>(), is_value = false
  for at, argument in arguments {
    if is_value or is_option(argument) {
      options.push(argument)
      is_value = not is_value and argument is "--only" | "--width"
    } else if argument == "--" and expression.is_empty() {
      return Arguments { options, expression: arguments[at + 1..] }
    } else {
      expression.push(argument)
    }
  }

  Arguments { options, expression }
}

// This includes mistyped ones, for std/cli to report: a long name that's unknown, or has one dash.
fn is_option(argument: Str) -> Bool {
  if argument.bytes is ['-', '-', first, ..] { return first.is_letter() }

  (name, _) = argument.cut('=')
  argument is "-h" | "-help" or name is "-only" | "-width"
}
