// Tells calc's options from its expression. std/cli can't, since both may begin with dashes.
part proofs/arguments

import ./grammar
import ./meaning { Exact }

// Each part keeps its order. The options come with their values, and haven't been checked.
pub data Arguments { options: List<Text>, expression: List<Text> }

// Takes the arguments that follow `calc`.
pub fn separate(arguments: [Text]) -> Arguments {
  // However a valid line is split, none of it is taken for an option, and only a -- in front is
  // lost.
  spec is_valid = grammar.value_of_line(arguments.join(" ")) is not none
  claim if is_valid {
    result.options.is_empty()
      and result.expression == if arguments.first() == "--" { arguments[1..] } else { arguments }
  }

  proof valid_words_have_no_letter(arguments)

  var options = List<Text>(), expression = List<Text>(), is_value = false
  for at, argument in arguments {
    invariant if is_valid {
      options.is_empty()
        and not is_value
        and expression == arguments[..at]
        and (at == 0 or arguments[0] != "--")
    }

    if is_value or is_option(argument) {
      options.push(argument)
      is_value = not is_value and argument is "--only" | "--width"
    } else if argument == "--" and expression.is_empty() {
      return Arguments { options, expression: arguments[at + 1..] }
    } else {
      expression.push(argument)
    }
  }

  Arguments { options, expression }
}

// This includes mistyped ones, for std/cli to report: a long name that's unknown, or has one dash.
fn is_option(argument: Str) -> Bool {
  claim if result { not has_no_letter(argument.bytes, 0, argument.size) }

  if argument.bytes is ['-', '-', first, ..] { return first.is_letter() }

  (name, _) = argument.cut('=')
  argument is "-h" | "-help" or name is "-only" | "-width"
}
