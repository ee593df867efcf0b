// Makes a song's chart, and checks it. A chart is itself a song, and all that it adds is in
// comments.
import ./kits { Kit }
import ./limbs
import ./named
import ./pages { Chart }
import ./plain
import ./songs { Score, Song }

pub type Style = plain | named

// A song with no play line has no score, and gets its plain chart in either style.
fn draw(kit: Kit, song: Song, take score: Score?, style: Style) -> Chart {
  // For a named chart, this holds because it's checked below.
  claim result.is_playable == every bar in song.bars { limbs.can_play_bar(kit, bar) }

  (:named, some(with_names)) = (style, score) else return plain.draw(kit, song)
  chart = named.draw(kit, with_names)
  if chart.is_playable == song.bars.any(bar => limbs.assign(kit, bar).has(none)) {
    panic("the chart's flags don't agree with the bars that are played")
  }

  chart
}

// Fails if the song has a mistake, or an instrument that the kit lacks.
pub fn make(kit: Kit, input: [u8], style: Style = :plain) -> Chart {
  // This holds because the chart is read back before it's returned.
  claim if succeeds {
    songs.read(result.text) == songs.read(input, kit.reach.keys())
  }

  claim if succeeds and songs.read(input, kit.reach.keys()) returns song {
    result.is_playable == every bar in song.bars { limbs.can_play_bar(kit, bar) }
  }

  song = songs.read(input, kit.reach.keys())
  kit.check_instruments(input)
  chart = draw(kit, song, if style is :named { songs.read_score(input) } else { none }, style)
  read_back = songs.read(chart.text) catch _ { panic("the chart can't be read as a song") }
  if read_back != song { panic("the chart doesn't expand to the song's hits") }
  chart
}
