// A song in its writer's own names: what its play lines ask for, before any fill is put on.
import ./form { Part }
import ./libraries { Cue, Library }
import ./play
import ./sheets { Block }
import ./source { Line }

// `cues` has each different cue once, in the order that they're first played. The numbers in
// `parts` count through the first cue's bars, then the second's, and so on.
pub type Score {
  pub readonly library: Library,
  pub readonly play_lines: List<Line>,
  pub readonly sections: List<play.Section>,
  pub readonly cues: List<Cue>,
  parts: List<Part>,
}

pub fn Score.new(blocks: [Block], take play_lines: List<Line>) -> Score {
  library = Library(blocks)
  var cues = List<Cue>(), ranges = Map<Text, (Int, Int)>(), total = 0
  play.Order { parts, sections } = play.read(play_lines, (line, word) => {
    (first, count) = ranges.get_or_insert_by(word, () => {
      cue = library.read_cue(line, word)
      length = library.patterns[cue.pattern].size
      cues.push(cue)
      total += length
      (total - length, length)
    })

    List.filled_by(count, bar => first + bar)
  })

  Score { library, play_lines, sections, cues, parts }
}

// Takes a number for each bar of each cue, and returns the one for each bar that's played.
pub fn Score.in_playing_order(self, numbers: [Int]) -> List<Int> {
  form.expand(form.renumber(@parts, numbers))
}

// An index into `cues` for each bar that's played.
pub fn Score.cue_order(self) -> List<Int> {
  var numbers = List<Int>()
  for index, cue in @cues { numbers.grow_by(@library.patterns[cue.pattern].size, index) }
  @in_playing_order(numbers)
}
