// These tests run the real main on a simulated machine.
import server/scenarios { CommandResult, run_command }
import ./samples { rock_kit }

fn with_tool(scene: fn()) {
  scenarios.run(
    main,
    autostart: false,
    files: [
      ("song", "tom |xxx|\nkick |X.x.|\n\ntom |.|.x|\n"),
      ("bad", "tom |x|\nkick |x?|\n"),
      ("kit", "tom: RH\nride: RH\nkick: RF\n"),
    ],
    () => {
      scenarios.write_file("rock.kit", rock_kit)
      scene()
    },
  )
}

fn refusal(message: Str) -> CommandResult {
  CommandResult { exit_code: 2, stderr: "drumgrid: {message}\n" }
}

// The command line and its files

test "help is printed on standard output" with scenarios {
  with_tool(() => {
    expect run_command(each("hits --help", "help hits")) == CommandResult {
      stdout: """
        usage: drumgrid hits SONG
        list a song's or a chart's hits as: bar, time, instrument, mark
          -h, --help

        """,
    }
  })
}

test "a song that can't be read is refused" with scenarios {
  with_tool(() => {
    expect run_command("hits gone") == refusal("gone: no such file or folder")
    expect run_command("hits bad")
      == refusal("bad:2: '?' isn't a step: use a letter for a hit, and . or - for a rest")
  })
}

// Hits, blocks and labels

test "hits lists every hit in order" with scenarios {
  with_tool(() => {
    expect run_command("hits song") == CommandResult {
      stdout: "1 0 kick X\n1 0 tom x\n1 1/3 tom x\n1 1/2 kick x\n1 2/3 tom x\n3 1/2 tom x\n",
    }

    expect run_command("hits -", input: "a |.x|") == CommandResult { stdout: "1 1/2 a x\n" }
    expect run_command("hits -", input: "a |x|x|o|x|")
      == CommandResult { stdout: "1 0 a x\n2 0 a x\n3 0 a o\n4 0 a x\n" }
  })
}

test "hits plays the blocks after then, and ignores labels" with scenarios {
  with_tool(() => {
    song = """
      pattern a
      kick  |x|xx|
      # a bar's rest
      then
      then
      snare |.x.x|

      fill f from 3/4
      tom |xx|

      play One: a
      play Two: a+f
      """
    expect run_command("hits -", input: song) == CommandResult {
      stdout: """
        1 0 kick x
        2 0 kick x
        2 1/2 kick x
        4 1/4 snare x
        4 3/4 snare x
        5 0 kick x
        6 0 kick x
        6 1/2 kick x
        8 1/4 snare x
        8 3/4 tom x
        8 7/8 tom x

        """,
    }
  })
}

test "every command refuses a label in a group, and then in a fill" with scenarios {
  with_tool(() => {
    command = each("hits song.drums", "chart song.drums -k kit", "chart song.drums -k kit --named")
    scenarios.write_file("song.drums", "pattern a\nkick |x|\n\nplay One: (a\nplay Two: a) x2\n")
    expect run_command(command) == refusal("song.drums:5: a label can't be inside a group")

    song = "pattern a\nkick |x|\nthen\nkick |xx|\n\nfill f from 1/2\ntom |xx|\nthen\ntom |x|\n\nplay a+f\n"
    scenarios.write_file("song.drums", song)
    expect run_command(command)
      == refusal("song.drums:8: then can only come inside a pattern, with no blank line above it")
  })
}

// Line breaks, comments and spaces

test "a row after a form feed isn't lost or misread" with scenarios {
  with_tool(() => {
    expect run_command("hits -", input: "{each("# verse", "kick |x|")}\u{c}snare |x|\n")
      == refusal("-:1: lines have to end with LF or CR LF")
  })
}

test "blocks with a bare CR between them aren't played together" with scenarios {
  with_tool(() => {
    expect run_command("hits -", input: "kick |x|\r\r\nsnare |x|\r\n")
      == refusal("-:1: lines have to end with LF or CR LF")
  })
}

test "a # that touches the text before it is refused, in a song or a kit" with scenarios {
  with_tool(() => {
    message = "a comment needs a space before its #"
    expect run_command("hits -", input: "crash |x...|#...|x...|\n") == refusal("-:1: {message}")
    expect run_command("hits -", input: "kick |x|# a comment\n") == refusal("-:1: {message}")

    scenarios.write_file("song.drums", "pattern verse\nkick |x|\n\nplay verse#1 x4\n")
    expect run_command("hits song.drums") == refusal("song.drums:4: {message}")

    scenarios.write_file("my.kit", "# my kit\nsnare: LH RH # favorite first\nkick: RF#LF\n")
    expect run_command("chart - --kit my.kit", input: "kick |x|\n")
      == refusal("my.kit:3: {message}")
  })
}

test "a # after a space is a comment, which may hold anything" with scenarios {
  with_tool(() => {
    song =
      "## take#2\nkick |x.|\t#was |xx|x#|\n  #tom |x| kick |x|\nsnare |.X| # kick |x| snare |x|\n"
    expect run_command("hits -", input: song)
      == CommandResult { stdout: "1 0 kick x\n1 1/2 snare X\n" }
    expect run_command("hits -", input: "crash |x...| #...|\n")
      == CommandResult { stdout: "1 0 crash x\n" }
  })
}

test "a pasted space before a comment or at the end of a line is ignored" with scenarios {
  with_tool(() => {
    expect run_command("hits -", input: "kick |x.x.|{each("\u{a0}", "\u{3000}")}# verse\n")
      == CommandResult { stdout: "1 0 kick x\n1 1/2 kick x\n" }

    song = """
      pattern a\u{a0}# groove
      kick |x.x.|\u{a0}# verse
      then\u{3000}# bar two
      kick |xx| \u{a0} # again
      snare |.x|\u{2003}

      fill f from 1/2 keep kick\u{a0}# roll
      tom |xx|\u{a0}

      play a+f\u{202f}# once

      """
    expect run_command("hits -", input: song) == CommandResult {
      stdout: "1 0 kick x\n1 1/2 kick x\n2 0 kick x\n2 1/2 kick x\n2 1/2 tom x\n2 3/4 tom x\n",
    }
  })
}

test "a line with just a pasted space is blank, in a song or a kit" with scenarios {
  with_tool(() => {
    scenarios.write_file("my.kit", "snare: LH RH\u{3000}\n\u{a0}\nkick: RF\u{a0}# foot\n")
    song = "kick |xx|\n\u{a0}# still bar one\nsnare |.x|\n\u{a0}\nsnare |xxxx|\n"
    expect run_command("chart - --kit my.kit", input: song) == CommandResult {
      stdout: """
        # 2 bars, 2 different
        play A B

        pattern A  # bar 1
          snare |.                       x                       |  # left hand
          kick  |x                       x                       |  # right foot

        pattern B  # bar 2
          snare |x           x           x           x           |  # left hand

        """,
    }
  })
}

test "a zero-width character before a comment isn't a space" with scenarios {
  with_tool(() => {
    song = "kick |x.x.|\u{a0}# fine\nsnare |.x.x|\u{200b}# not a space\n"
    expect run_command("hits -", input: song)
      == refusal("-:2: a comment needs a space before its #")
  })
}

// Two rows on one line

fn joined_rows(place: Str, instrument: Str) -> CommandResult {
  refusal("{place}: {instrument} is an instrument, not a bar: each row needs its own line")
}

test "two rows on one line are refused" with scenarios {
  with_tool(() => {
    scenarios.write_file("my.kit", "hihat: RH LH\nsnare: LH RH\nkick: RF\n")
    scenarios.write_file("song.drums", "# a groove\nkick |x.x.| snare |.x.x|\n")
    expect run_command("chart song.drums --kit my.kit") == joined_rows("song.drums:2", "snare")

    song = """
      pattern spare
      kick|x.x.|hi-hat|xxxx|

      pattern groove
      kick |x|

      fill open from 1/2
      hi-hat |o|

      play groove
      """
    expect run_command("hits -", input: song) == joined_rows("-:2", "hi-hat")
  })
}

test "marks that only look like an instrument's name are hits" with scenarios {
  with_tool(() => {
    expect run_command("hits -", input: "hh |hh|h h|HH|hh.| hh |\n") == CommandResult {
      stdout: """
        1 0 hh h
        1 1/2 hh h
        2 0 hh h
        2 1/2 hh h
        3 0 hh H
        3 1/2 hh H
        4 0 hh h
        4 1/3 hh h
        5 0 hh h
        5 1/2 hh h

        """,
    }
  })
}

// Fills that keep instruments

test "a fill keeps an instrument going under any groove" with scenarios {
  with_tool(() => {
    song = """
      pattern a
      hihat |xxxx|
      kick |x.Xx|

      pattern b
      hihat |xx|
      kick |xxx|

      fill roll from 1/2 keep kick gong
      tom |xxx|

      play a+roll b+roll
      """
    expect run_command("hits -", input: song) == CommandResult {
      stdout: """
        1 0 hihat x
        1 0 kick x
        1 1/4 hihat x
        1 1/2 kick X
        1 1/2 tom x
        1 2/3 tom x
        1 3/4 kick x
        1 5/6 tom x
        2 0 hihat x
        2 0 kick x
        2 1/3 kick x
        2 1/2 tom x
        2 2/3 kick x
        2 2/3 tom x
        2 5/6 tom x

        """,
    }
  })
}

test "a fill can keep an earlier fill's hits, but can't bring back what that one removed"
    with scenarios {
  with_tool(() => {
    song = """
      pattern a
      snare |.x.x|
      kick |xxxx|
      pedal |.x.x|

      fill one from 1/2 keep pedal
      tom |xx|
      snare |.X|

      fill keep from 1/4 to 7/8 keep kick tom

      play a+one+keep a+keep+one
      """
    expect run_command("hits -", input: song) == CommandResult {
      stdout: """
        1 0 kick x
        1 1/4 kick x
        1 1/2 tom x
        1 3/4 tom x
        2 0 kick x
        2 1/4 kick x
        2 1/2 tom x
        2 3/4 snare X
        2 3/4 tom x

        """,
    }
  })
}

test "a wrong keep is refused with its heading's line" with scenarios {
  with_tool(() => {
    (rest, message) = each(
      ("\ntom |xx|", "there's no instrument after keep"),
      (" kick pedal kick\ntom |xx|", "kick is listed twice"),
      (" kick\ntom |xx|\nkick |..|", "kick can't be kept, since it has a row in this fill"),
    )

    song = "pattern a\nkick |xxxx|\n\nfill roll from 1/2 keep{rest}\n\nplay a+roll\n"
    scenarios.write_file("song.drums", song)
    expect run_command("hits song.drums") == refusal("song.drums:4: {message}")
  })
}

// Instruments that aren't in the kit

test "a chart needs a kit that has the song's instruments" with scenarios {
  with_tool(() => {
    expect run_command("chart song").exit_code == 2
    expect run_command("chart song -k gone") == refusal("gone: no such file or folder")
    expect run_command("chart song -k -", input: "tom: RH")
      == refusal("song:2: kick isn't in the kit")
    expect run_command("chart song -k -", input: "tom:")
      == refusal("-:1: an instrument needs at least one limb")
    expect run_command("chart - -k -")
      == refusal("the song and the kit can't both come from standard input")
  })
}

test "a chart refuses a kept instrument that isn't in the kit, and hits doesn't" with scenarios {
  with_tool(() => {
    scenarios.write_file(
      "song.drums",
      """
        pattern a
        kick |xxxx|

        fill used from 1/2 keep kick
        tom |xx|

        fill spare from 1/2 keep kik
        tom |xx|

        play a+used
        """,
    )
    expect run_command("chart song.drums --kit kit{each("", " --named")}")
      == refusal("song.drums:7: kik isn't in the kit")
    expect run_command("hits song.drums").exit_code == 0
  })
}

test "of the instruments that aren't in the kit, the highest up is named" with scenarios {
  with_tool(() => {
    song = "fill spare from 1/2 keep bell\ntom |x|\n\npattern a\ngong |x|\n\nplay a\n"
    scenarios.write_file("song.drums", song)
    expect run_command("chart song.drums --kit rock.kit{each("", " --named")}")
      == refusal("song.drums:1: bell isn't in the kit")
  })
}

test "any other mistake comes before an instrument that isn't in the kit" with scenarios {
  with_tool(() => {
    scenarios.write_file("song.drums", "pattern a\ngong |x|\n\nplay a b\n")
    expect run_command("chart song.drums --kit rock.kit{each("", " --named")}")
      == refusal("song.drums:4: there's no pattern named b")
  })
}

// Plain charts

test "a chart has the same hits as its song" with scenarios {
  with_tool(() => {
    chart = run_command("chart song --kit kit")
    expect chart.exit_code == 0 and chart.stderr == ""
    expect run_command("hits -", input: chart.stdout) == run_command("hits song")
  })
}

test "an impossible song is still charted, and exits with 1" with scenarios {
  with_tool(() => {
    chart = run_command("chart - -k kit", input: "tom |xx|\nride |.x|")
    expect chart.exit_code == 1 and chart.stderr == ""
    expect chart.stdout.ends_with("# impossible at 1/2: ride (RH), tom (RH)\n")
  })
}

test "a chart folds a group, and flags a fill's three hands" with scenarios {
  with_tool(() => {
    song = """
      pattern cross
      ride |xxx|
      snare |.x.x|

      fill end from 1/2
      crash |x|
      tom |x|
      snare |X|

      play (cross x3 cross+end) x2
      """
    expect run_command("chart - --kit rock.kit", input: song) == CommandResult {
      exit_code: 1,
      stdout: """
        # 8 bars, 2 different
        # ! marks impossible moments in B
        play (A x3 B) x2

        pattern A  # 6 times, first at bar 1
          ride  |x               x               x               |  # right hand
          snare |.           x           .           x           |  # left hand

        pattern B  # 2 times, first at bar 4
          crash |.                       x                       |
          ride  |x               x               .               |  # right hand
          tom   |.                       x                       |
          snare |.           x           X           .           |  # left hand
          #                              !
          # impossible at 1/2: crash (RH LH), snare (LH RH), tom (RH LH)

        """,
    }
  })
}

test "the plain chart folds a kept row with one that was copied" with scenarios {
  with_tool(() => {
    song = """
      pattern a
      hihat |xxxx|
      kick |x.xx|

      fill roll from 1/2 keep kick
      tom |xxxx|

      fill copied from 1/2
      tom |xxxx|
      kick |xx|

      play a a+roll a a+copied
      """
    expect run_command("chart - --kit rock.kit", input: song) == CommandResult {
      stdout: """
        # 4 bars, 2 different
        play (A B) x2

        pattern A  # 2 times, first at bar 1
          hihat |x           x           x           x           |  # right hand
          kick  |x           .           x           x           |  # right foot

        pattern B  # 2 times, first at bar 2
          hihat |x           x           .           .           |  # right hand
          tom   |.     .     .     .     x     x     x     x     |  # right hand
          kick  |x           .           x           x           |  # right foot

        """,
    }
  })
}

// Named charts

test "--named keeps a song's names and labels, and the plain chart doesn't" with scenarios {
  with_tool(() => {
    song = "pattern a\nkick |x|\nthen\nkick |xx|\n\nplay One: a\nplay Two: a\n"
    expect run_command("chart - --kit kit", input: song) == CommandResult {
      stdout: """
        # 4 bars, 2 different
        play (A B) x2

        pattern A  # 2 times, first at bar 1
          kick |x                                               |  # right foot

        pattern B  # 2 times, first at bar 2
          kick |x                       x                       |  # right foot

        """,
    }

    expect run_command("chart - --kit kit --named", input: song) == CommandResult {
      stdout: """
        # 4 bars
        play One: a  # bars 1-2
        play Two: a  # bars 3-4

        pattern a  # 2 times, first at bar 1
          kick |x                                               |  # right foot
        then
          kick |x                       x                       |  # right foot

        """,
    }
  })
}

test "a named chart lists what a fill keeps, and leaves those rows in their patterns"
    with scenarios {
  with_tool(() => {
    song = """
      pattern verse
      hihat |xxxxxxxx|
      snare |.x.x|
      kick |x...xx..|

      pattern chorus
      ride |xxxx|
      kick |xxxx|
      pedal |.x.x|

      fill roll from 2/4 to 1   keep  pedal kick  # feet go on
      tom |xxxx|

      fill stop from 1/4 to 3/4 keep kick

      play Verse: verse x3 verse+roll
      play Chorus: chorus+stop chorus+roll
      """
    expect run_command("chart - --kit rock.kit --named", input: song) == CommandResult {
      stdout: """
        # 6 bars
        play Verse: verse x3 verse+roll  # bars 1-4
        play Chorus: chorus+stop chorus+roll  # bars 5-6

        pattern verse  # 4 times, first at bar 1
          hihat |x     x     x     x     x     x     x     x     |  # right hand
          snare |.           x           .           x           |  # left hand
          kick  |x     .     .     .     x     x     .     .     |  # right foot

        pattern chorus  # 2 times, first at bar 5
          ride  |x           x           x           x           |  # right hand
          kick  |x           x           x           x           |  # right foot
          pedal |.           x           .           x           |  # left foot

        fill roll from 1/2 keep pedal kick  # 2 times, first at bar 4
          tom   |x           x           x           x           |  # right hand

        fill stop from 1/4 to 3/4 keep kick  # bar 5

        """,
    }
  })
}

test "--named gives the plain chart of a song with no play line" with scenarios {
  with_tool(() => {
    song = each("", "kick |x|x|", "tom |x|\nride |x|", "kick |?|", "bell |x|")
    expect run_command("chart - -k kit --named", input: song)
      == run_command("chart - -k kit", input: song)
  })
}

test "--named draws timed hits and a silent bar in a song with no play line" with scenarios {
  with_tool(() => {
    song = """
      snare |x@0 o@1/97|x@0 o@1/97|
      kick |xx|x.x.|

      kick |.|
      """
    expect run_command("chart - --kit rock.kit --named", input: song) == CommandResult {
      stdout: """
        # 3 bars, 2 different
        play A x2 B

        pattern A  # 2 times, first at bar 1
          snare |x@0 o@1/97                                      |  # R right hand, L left hand
          #      L   R
          kick  |x                       x                       |  # right foot

        pattern B  # bar 3

        """,
    }
  })
}
