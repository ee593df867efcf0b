// Makes a song's chart, and checks it. A chart is itself a song, and all that it adds is in
// comments.
import ./kits { Kit }
import ./limbs
import ./named
import ./pages { Chart }
import ./plain
import ./scores { Score }
import ./songs { Reading, Song }

pub type Style = plain | named

// A song with no play line has no score, and gets its plain chart in either style.
fn draw(kit: Kit, song: Song, take score: Score?, style: Style) -> Chart {
  // For a named chart, this holds because it's checked below.
  claim result.is_playable == every bar in song.bars { limbs.can_play_bar(kit, bar) }

  (:named, some(with_names)) = (style, score) else return plain.draw(kit, song)
  chart = named.draw(kit, with_names)
  if chart.is_playable == song.bars.any(bar => limbs.assign(kit, bar).has(none)) {
    panic("the chart's flags don't agree with the bars that are played")
  }

  chart
}

// Fails if the song has a mistake, or an instrument that the kit lacks.
pub fn make(kit: Kit, input: [u8], style: Style = :plain) -> Chart {
  // This holds because the chart is read back before it's returned.
  claim if succeeds {
    songs.read(result.text) == songs.read_with_kit(input, kit).song
  }

  claim if succeeds and songs.read_with_kit(input, kit) returns reading {
    result.is_playable == every bar in reading.song.bars { limbs.can_play_bar(kit, bar) }
  }

  Reading { song, score } = songs.read_with_kit(input, kit)
  chart = draw(kit, song, score, style)
  read_back = songs.read(chart.text) catch _ { panic("the chart can't be read as a song") }
  if read_back != song { panic("the chart doesn't expand to the song's hits") }
  chart
}
