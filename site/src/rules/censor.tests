import ./heard { transcript }
import ./words { parse_line }

fn aired(line: Str, covered: [Int]) -> Text {
  words = parse_line(line)
  transcript(air(List.filled_by(words.size, i => Said {
    word: words[i],
    is_covered: covered.has(i),
  })))
}

expect aired("I saw name:Til-ly, with my noun:wheel-bar-row!", [])
  == "I saw Tilly, with my wheelbarrow!"

expect aired("I saw name:Til-ly, with my noun:wheel-bar-row!", [2])
  == "I saw ██, with my wheelbarrow!"

expect aired("I saw name:Til-ly, with my noun:wheel-bar-row!", [2, 5]) == "I saw ██, with my ███!"
