// Ways to read through a night's script, for other tests to share.
import ../rules/words { parse_line }
import ../town/topics { Theme }
import ./episode { Episode }

pub fn planned_lines(episode: Episode) -> List<Text> {
  episode.parts.flat_map(part => [part.question] + part.answer)
}

pub fn script_lines(episode: Episode) -> List<Text> {
  var lines = planned_lines(episode)
  for theme in Theme.all {
    lines.extend([episode.detour(theme).question, episode.detour(theme).retort])
  }

  lines
}

// Every word that the script marks as this secret, in a detour too.
pub fn marked_words(episode: Episode, secret: Int) -> Set<Text> {
  words = script_lines(episode).flat_map(line => parse_line(line))
  Set.of(words.filter(word => word.stake == :secret(secret)).map(word => word.text))
}
