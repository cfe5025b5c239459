// The charts that tests of several subjects use.

// A runner with a single file of this many motifs, so that its field only repeats along it.
pub fn runner(motifs: Int) -> Text {
  "kkkkkkk\n{"arrwrra\nbrwywrb\narrwrra\nbrrrrrb\n".repeat(motifs)}kkkkkkk"
}

// A mat with a medallion, and a different piece in each corner of its field.
pub const cornered_mat = """
  xabcabcabcy
  dssrrrrrttd
  esrrrrrrrte
  drrrrWrrrrd
  errrWyWrrre
  drrrrWrrrrd
  errrrrrrrre
  durrrrrrrvd
  zcbacbacbaw
  """
