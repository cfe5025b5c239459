// The charts that tests of several subjects use.

// A runner with a single file of this many motifs, so that its field only repeats along it.
pub fn runner(motifs: Int) -> Text {
  "kkkkkkk\n{"arrwrra\nbrwywrb\narrwrra\nbrrrrrb\n".repeat(motifs)}kkkkkkk"
}
