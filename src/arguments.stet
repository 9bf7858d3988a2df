// Tells calc's options from its expression. std/cli can't, since both may begin with dashes.
part proofs/arguments

import cli
import format
import ./answer { Style }
import ./grammar
import ./meaning { Exact }

// Each part keeps its order. The options come with their values, and haven't been checked.
pub data Arguments { options: List<Text>, expression: List<Text> }

// These are worked out from Style when the program is built, so a new option is named only there.
const names: List<Text> = format.names_of<Style, cli.Format>().flat_map(field => names_in(field))
const names_with_values: List<Text> = names.filter(name => needs_value(name))
const names_with_one_dash: List<Text> = names.map(name => "-" + name.trim_chars("-"))

// A field comes as what its `as` says, such as "--width N", or else as its own name.
fn names_in(field: Str) -> List<Text> {
  if not field.starts_with("-") { return ["--" + field.replace("_", "-")] }
  field.words().filter(word => word.starts_with("-")).map(word => "{word}")
}

fn needs_value(name: Str) -> Bool {
  _ = cli.parse<Style>("calc", [name]) catch e { return e.reason == :missing_value }
  false
}

// Takes the arguments that follow `calc`.
pub fn separate(arguments: [Text]) -> Arguments {
  // However a valid line is split, none of it is taken for an option, and only a -- in front is
  // lost.
  spec is_valid = grammar.value_of_line(arguments.join(" ")) is not none
  claim if is_valid {
    result.options.is_empty()
      and result.expression == if arguments.first() == "--" { arguments[1..] } else { arguments }
  }

  proof valid_words_have_no_letter(arguments)

  var options = List<Text>(), expression = List<Text>(), is_value = false
  for at, argument in arguments {
    invariant if is_valid {
      options.is_empty()
        and not is_value
        and expression == arguments[..at]
        and (at == 0 or arguments[0] != "--")
    }

    if is_value or is_option(argument) {
      options.push(argument)
      is_value = not is_value and names_with_values.has(argument)
    } else if argument == "--" and expression.is_empty() {
      return Arguments { options, expression: arguments[at + 1..] }
    } else {
      expression.push(argument)
    }
  }

  Arguments { options, expression }
}

// This includes mistyped ones, for std/cli to report: a long name that's unknown, or has one dash.
fn is_option(argument: Str) -> Bool {
  claim if result { not has_no_letter(argument.bytes, 0, argument.size) }

  match argument.bytes {
    ['-', '-', first, ..] => first.is_letter()
    ['-', first, ..] if first.is_letter() =>
      argument is "-h" | "-help" or names_with_one_dash.has(argument.cut('=').0)
    else => false
  }
}
