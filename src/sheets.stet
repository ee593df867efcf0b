// Sorts a song's lines into blocks of rows and play lines, without reading what's in them.
import ./rows
import ./source { Line, Mention }

// Rows that are played together, with the line that names them, less its keyword. A block that
// follows `then` has more of a pattern's bars, and that pattern's line.
pub data Block { heading: Heading, rows: List<Line> = [] }
pub type Heading = unnamed | pattern(Line) | more_of(Line) | fill(Line)

// A song's lines, sorted by what they're for.
pub data Sheet { blocks: List<Block> = [], play_lines: List<Line> = [] }

fn cut_keyword(line: Line) -> (Str, Line) {
  keyword = line.text.words().first() else ""
  (keyword, Line { number: line.number, text: line.text.trim_prefix(keyword).trim() })
}

fn Sheet.new(take lines: List<Line>) -> Sheet {
  var sheet = Sheet {}, in_block = false
  for line in take lines {
    if rows.is_row(line) {
      if not in_block { sheet.blocks.push(Block { heading: :unnamed }) }
      sheet.blocks[sheet.blocks.size - 1].rows.push(line)
      in_block = true
      continue
    }

    if line.text == "then" {
      above = if in_block { sheet.blocks[sheet.blocks.size - 1].heading } else { Heading.unnamed }
      :pattern(name) | :more_of(name) = above
        else fail line.mistake("then can only come inside a pattern, with no blank line above it")
      sheet.blocks.push(Block { heading: :more_of(name) })
      continue
    }

    (keyword, rest) = cut_keyword(line)
    in_block = keyword is "pattern" | "fill"
    match keyword {
      "" => {}
      "pattern" => sheet.blocks.push(Block { heading: :pattern(rest) })
      "fill" => sheet.blocks.push(Block { heading: :fill(rest) })
      "play" => sheet.play_lines.push(rest)
      else => fail line.mistake("expected pattern, fill, play or a row such as snare |. x . x|")
    }
  }

  sheet
}

// A kit's instruments help to notice two rows on one line.
pub fn read(input: [u8], kit_instruments: [Text]) -> Sheet {
  lines = source.lines(input)
  rows.check_none_are_joined(lines, kit_instruments)
  Sheet(lines)
}

pub fn row_instruments(blocks: [Block]) -> List<Mention> {
  blocks.flat_map(block => block.rows.map(row => row.mention(rows.instrument_of(row))))
}
