// Writes the plain chart, which gives each different bar a letter, and folds their repeats.
import ./form
import ./fraction
import ./judgments
import ./kits { Kit }
import ./limbs
import ./pages { Chart, Page }
import ./songs { Song }

const page_width = 80

// A to Z, then AA, AB and so on.
fn bar_name(number: Int) -> Text {
  letter = "{Char('A' + u8(number % 26))}"
  if number < 26 { letter } else { bar_name(number / 26 - 1) + letter }
}

fn play_lines(order: [Int], names: [Text]) -> Text {
  var lines = List<Text>()
  for word in form.words(form.fold(order), names) {
    if edit lines.last() is some(line) and line.size + 1 + word.size <= page_width {
      line.add(" {word}")
    } else {
      lines.push("play {word}")
    }
  }

  lines.map(line => "{line}\n").join("")
}

pub fn draw(kit: Kit, song: Song) -> Chart {
  claim result.is_playable == every bar in song.bars { limbs.can_play_bar(kit, bar) }

  names = List.filled_by(song.bars.size, bar_name)
  page = Page(kit, song.bars)
  var patterns = "", flagged = List<Text>()
  for number, use in pages.find_uses(song.order, song.bars.size) {
    invariant flagged.is_empty()
      == every done in song.bars[..number] { limbs.can_play_bar(kit, done) }

    bar = song.bars[number]
    drawing = page.draw_bar(fraction.whole_bar, bar, judgments.as_written(kit, bar))
    if not drawing.is_playable { flagged.push(names[number]) }
    patterns.add("\n{pages.heading("pattern {names[number]}", use)}{drawing.text}")
  }

  summary =
    "# {song.order.size.with_noun("bar", "bars")}, {song.bars.size.with_commas()} different\n"
  Chart {
    text: summary + pages.list_flagged(flagged) + play_lines(song.order, names) + patterns,
    is_playable: flagged.is_empty(),
  }
}
