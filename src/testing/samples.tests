// The charts that tests of several subjects use.

// A runner with a single file of this many motifs, so that its field only repeats along it.
pub fn runner(motifs: Int) -> Text {
  "kkkkkkk\n{"arrwrra\nbrwywrb\narrwrra\nbrrrrrb\n".repeat(motifs)}kkkkkkk"
}

// A mat with a medallion, and a different piece in each corner of its field.
pub const cornered_mat = """
  xabcabcabcy
  dssrrrrrttd
  esrrrrrrrte
  drrrrWrrrrd
  errrWyWrrre
  drrrrWrrrrd
  errrrrrrrre
  durrrrrrrvd
  zcbacbacbaw
  """

// A mat with a medallion, a plain ground and one border.
pub const mat = """
  kababababak
  crrrrrrrrrc
  drrrrrrrrrd
  crrrrWrrrrc
  drrrWyWrrrd
  crrrrWrrrrc
  drrrrrrrrrd
  crrrrrrrrrc
  kababababak
  """

// A red mat with a black edge, and this many guls across and along. They repeat every 6 knots.
pub fn guls(across: Int, along: Int) -> Text {
  gul = ["rrrrrr", "rrrwrr", "rrwywr", "rwynyw", "rrwywr", "rrrwrr"]
  rows = List.filled_by(6 * along + 1, y => "k{gul[y % 6].repeat(across)}rk\n")
  edge = "k".repeat(6 * across + 3)
  "{edge}\n{rows.join("")}{edge}\n"
}

// A mirrored rug with corner pieces and a medallion, whose ground can be cut.
pub const medallion_quarter = """
  field: 21x21
  repeat: 4x4
  mirror right: shared
  mirror down: shared
  kkkkkkkkkkkkkk
  kybwwbwwbwwbww
  kbkkkkkkkkkkkk
  kwkgkrrrrrrrrr
  kwkkwbrrwbrrwb
  kbkrrwrrrwrrrw
  kwkrrrrrrrrrrr
  kwkrrrrrrrrrrr
  kbkrwbrrwbrrwb
  kwkrrwrrrwrrrw
  kwkrrrrrrrrrrr
  kbkrrrrrrrrrrr
  kwkrwbrrwbrrwN
  kwkrrwrrrwrrNY
  """

// Its ground and its border run straight through, with no mirror line.
pub const running_rug = """
  field: 12x18
  repeat: 4x6
  kkkkkkkkkkkkkkkk
  knybwybwybwybwnk
  kyrrrwrrrwrrrwyk
  kbgrrwgrrwgrrwbk
  kwrrrrrrrrrrrrwk
  kyrrrrrrrrrrrryk
  kbrrrrrrrrrrrrbk
  kwrrrrrrrrrrrrwk
  kyrrrwrrrwrrrwyk
  kbgrrwgrrwgrrwbk
  kwrrrrrrrrrrrrwk
  kyrrrrrrrrrrrryk
  kbrrrrrrrrrrrrbk
  kwrrrrrrrrrrrrwk
  kyrrrwrrrwrrrwyk
  kbgrrwgrrwgrrwbk
  kwrrrrrrrrrrrrwk
  kyrrrrrrrrrrrryk
  kbrrrrrrrrrrrrbk
  kwrrrrrrrrrrrrwk
  knybwybwybwybwnk
  kkkkkkkkkkkkkkkk
  """

// It has a centerpiece in its top border and in each side one.
pub const signed_rug = """
  field: 17x15
  centerpiece: 3x1
  kkkkkkkkkkkkkkkkkkkkk
  knybwybwyggnbwybwybnk
  kyrrrrrrrrrrrrrrrrryk
  kbrrrrrrrrrrrrrrrrrbk
  kwrrrrrrrrrrrrrrrrrwk
  kyrrrrrrrrrrrrrrrrryk
  kbrrrrrrrrrrrrrrrrrbk
  kwrrrrrrrrrrrrrrrrrwk
  kyrrrrrrrrrrrrrrrrryk
  kgrrrrrrrrrrrrrrrrrgk
  kwrrrrrrrrrrrrrrrrrwk
  kyrrrrrrrrrrrrrrrrryk
  kbrrrrrrrrrrrrrrrrrbk
  kwrrrrrrrrrrrrrrrrrwk
  kyrrrrrrrrrrrrrrrrryk
  kbrrrrrrrrrrrrrrrrrbk
  kwrrrrrrrrrrrrrrrrrwk
  knybwybwybwybwybwybnk
  kkkkkkkkkkkkkkkkkkkkk
  """

// Only whole flowers are drawn, so every other row is short.
pub const staggered_rug = """
  mirror right: shared
  mirror down: shared
  kkkkkkkkkkkk
  krrrrrrrrrrr
  krrnrrrnrrrn
  krnynrnynrny
  krrnrrrnrrrn
  krrrrrrrrrrr
  krrrrnrrrnrr
  krrrnynrnynr
  krrrrnrrrnrr
  krrrrrrrrrrr
  krrnrrrnrrrn
  krnynrnynrny
  krrnrrrnrrrn
  krrrrrrrrrrr
  krrrrnrrrnrr
  krrrnynrnynr
  krrrrnrrrnrr
  krrrrrrrrrrr
  krrnrrrnrrrn
  krnynrnynrny
  """

// A small medallion on a ground with a dot every 4 knots.
pub const dotted_rug = """
  kkkkkkkkkkkkkkkkkkkkk
  krrrrrrrrrrrrrrrrrrrk
  krwrrrwrrrwrrrwrrrwrk
  krrrrrrrrrrrrrrrrrrrk
  krrrrrrrrrrrrrrrrrrrk
  krrrrrrrrrrrrrrrrrrrk
  krwrrrwrrrwrrrwrrrwrk
  krrrrrrrrrrrrrrrrrrrk
  krrrrrrrrrrrrrrrrrrrk
  krrrrrrrrrNrrrrrrrrrk
  krwrrrwrrNYNrrwrrrwrk
  krrrrrrrrrNrrrrrrrrrk
  krrrrrrrrrrrrrrrrrrrk
  krrrrrrrrrrrrrrrrrrrk
  krwrrrwrrrwrrrwrrrwrk
  krrrrrrrrrrrrrrrrrrrk
  krrrrrrrrrrrrrrrrrrrk
  krrrrrrrrrrrrrrrrrrrk
  krwrrrwrrrwrrrwrrrwrk
  krrrrrrrrrrrrrrrrrrrk
  kkkkkkkkkkkkkkkkkkkkk
  """

// The left half of a prayer rug whose arch has no outline, with this many bare rows below that.
pub fn prayer_rug(bare_rows: Int) -> Text {
  arch = """
    mirror right: shared
    kkkkkkkk
    kggggggg
    kggggggr
    kgggggrr
    kggggrrr
    kgggrrrr
    kggrrrrr
    kgrrrrrr
    """
  "{arch}\n{"krrrrrrr\n".repeat(bare_rows)}kkkkkkkk\n"
}
