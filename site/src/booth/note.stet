// The note that each guest slips to the player. During the show it's stamped as secrets get out.
import ../show/report { Fate }
import ../story/episode { Episode }

pub view Note(episode: Episode, fates: [Fate] = []) {
  <aside
    class="note"
    class.pinned={not fates.is_empty()}
    aria-label="Note from {episode.guest.label()}"
  >
    <p class="plea">"Please don’t let them hear:"</p>
    <ul>
      for i, secret in episode.secrets key i {
        <li>
          {secret.hint}
          if fates.get(i) is some(fate) and fate != :kept {
            " " <b class="stamp eyebrow">{fate.name}</b>
          }
        </li>
      }
    </ul>
    <p class="postscript">"{episode.warning} — {episode.guest.label()}"</p>
  </aside>
}
