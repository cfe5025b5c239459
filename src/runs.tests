import random
import ./testing/patchy_lines { patchy_line }

fn found(line: Str) -> (Repeat, Int, Int)? {
  run = try best_run(line.char_list())
  (run.repeat, run.span.start, run.span.end)
}

test "finds the shortest repeat, and the corners at its ends" {
  expect found("aaaaaa") == (:running(1), 0, 6)
  expect found("xyabcabcabz") == (:running(3), 2, 10)
}

test "finds a repeat that turns at the middle" {
  expect found("xabcabccbacbax") == (:mirrored(3), 1, 13)
  expect found("xabcabcbacbax") == (:mirrored(3), 1, 12)
}

test "a repeat that's the same both ways needn't turn" {
  expect found("xababababax") == (:running(2), 1, 10)
}

test "the gap between two motifs isn't taken for a plain line" {
  expect found("aaaxaaaaaaaxaaaa") == (:running(8), 0, 16)
}

test "a short repeat that turns is likelier than a long one that's drawn just twice" {
  expect found("abbabbaabbabba") == (:mirrored(3), 0, 14)
}

test "a chance repeat isn't believed" {
  expect found("abcdefggfedcba") is none
  expect found("abcdabc") is none
  expect found("aaaaaxaaaaa") is none
  expect found("aaaabbbb") is none
  expect found("a") is none
}

test "a run goes on at both sides of a medallion" {
  run = all_runs("xababMmMababay".char_list())[1]
  expect run == Run { repeat: :running(2), span: Span { start: 1, end: 13 }, evidence: 5 }
}

fn follows(line: [Knot], repeat: Repeat, start: Int, end: Int) -> Bool {
  start >= 0 and end <= line.size and every a in start..end {
    every b in start..end {
      repeat.phase(a, line.size) != repeat.phase(b, line.size) or line[a] == line[b]
    }
  }
}

test "on every short line, each run follows its repeat as far as it can" {
  for size in 1..=11 {
    for bits in 0..1 << size {
      line: List<Knot> = List.filled_by(size, at => if ((bits >> at) & 1) == 1 { 'a' } else { 'b' })
      for run in all_runs(line) {
        Span { start, end } = run.span
        expect follows(line, run.repeat, start, end)
        expect not follows(line, run.repeat, start - 1, end + 1)
        if run.repeat is :running(_) {
          expect not follows(line, run.repeat, start - 1, end)
          expect not follows(line, run.repeat, start, end + 1)
        }
      }
    }
  }
}

// A search that takes the square of this length runs out of the steps that stet gives a test.
test "the time for a long line is in step with its knots, whatever it holds" (seed: u64) {
  var rng = random.new(seed)
  expect all_runs(patchy_line(edit rng, 1_000_000)).size == 750_000
}

// The Z's are the line's centerpiece.
fn found_beside(line: Str) -> (Int, Int, Int)? {
  knots = line.char_list()
  run = try best_run_beside(knots, marked_span(knots))
  (run.repeat.phase_count(knots.size), run.span.start, run.span.end)
}

test "the halves beside a centerpiece share a period, but needn't share knots" {
  expect found_beside("xabcabcZZZdefdefd") == (3, 1, 17)
  expect found_beside("aaaaaaZbcdbcd") == (3, 0, 13)
  expect found_beside("ababababababZcdecdecdecde") == (6, 0, 25)
  expect found_beside("xaaaxaaaZaaaxaaax") == (4, 0, 17)
}

test "each half has to repeat twice, up to the centerpiece, over a quarter of it" {
  expect found_beside("abcabcZabcabx") is none
  expect found_beside("ababaxZababab") is none
  expect found_beside("stuvwxaaZaaaaaaaa") == (1, 6, 17)
  expect found_beside("rstuvwxaaZaaaaaaaaa") is none
  expect found_beside("aZa") is none
  expect found_beside("ZZZ") is none
}

test "a line only turns at its centerpiece if its halves mirror each other" {
  (line, repeat) = each(
    ("abcabcZcbacba", Repeat.mirrored(3)),
    ("abcabcZabcabc", Repeat.running(3)),
    ("abcabcZdefdef", Repeat.running(3)),
    ("ababZbaba", Repeat.running(2)),  // These mirror each other too, but run straight through.
    ("ababZZbaba", Repeat.mirrored(2)),
  )
  knots = line.char_list()
  expect best_run_beside(knots, marked_span(knots))?.repeat == repeat
}
