import ../town/rumor { Rumor }

// A rumor's words, with its guesses picked out in the color of the surrounding theme.
pub view Retelling(rumor: Rumor) {
  for i, piece in rumor.pieces key i {
    {piece.marks.before}
    if piece.source is :guessed(_) { <strong>{piece.text()}</strong> } else { {piece.text()} }
    "{piece.marks.after} "
  }
}
