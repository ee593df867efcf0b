#!/bin/sh
# Runs the built program, $PROGRAM, on the example and on very long songs.
set -eu
examples=$(dirname "$0")/../examples
kit=$examples/rock.kit

# Runs the program, saves what it prints in the files out and err, and checks its exit code.
expect_exit() {
  wanted=$1
  shift
  code=0
  "$PROGRAM" "$@" > out 2> err || code=$?
  [ "$code" = "$wanted" ] || { echo "$*: exited with $code, not $wanted: $(cat err)"; exit 1; }
}

expect_lost_output() {
  code=0
  "$PROGRAM" "$@" > /dev/full 2> err || code=$?
  [ "$code" = 3 ] || { echo "$*: a full disk exited with $code, not 3"; exit 1; }
  grep -q 'the output is incomplete' err
}

expect_same_hits() {
  "$PROGRAM" hits "$1" > first.hits
  "$PROGRAM" hits "$2" > second.hits
  test -s first.hits
  cmp first.hits second.hits
}

# The named chart has the song's hits, and charts as itself.
expect_named_chart() {
  expect_exit "$1" chart "$2" --kit "$kit" --named
  mv out named
  expect_same_hits "$2" named
  expect_exit "$1" chart named --kit "$kit" --named
  cmp named out
}

expect_exit 1 chart "$examples/song.drums" --kit "$kit"
diff "$examples/song.chart" out
expect_same_hits "$examples/song.drums" "$examples/song.chart"

# A chart of a chart is the same chart.
expect_exit 1 chart - --kit "$kit" < "$examples/song.chart"
diff "$examples/song.chart" out

expect_named_chart 1 "$examples/song.drums"

# README.md shows an example's song, this command and all that it prints.
expect_in_readme() {
  readme=$(cat "$examples/../README.md")
  expect_exit "$1" chart "$examples/$2" --kit "$kit" ${3-}
  command="tmp/main chart examples/$2 --kit examples/rock.kit${3+ $3}"
  for text in "$(cat "$examples/$2")" "$command" "$(cat out)"; do
    case $readme in
      *"$text"*) ;;
      *) echo "README.md doesn't show: $text"; exit 1 ;;
    esac
  done
}

expect_in_readme 0 beat.drums
expect_in_readme 1 song.drums
expect_in_readme 0 verse.drums --named
expect_in_readme 1 keep.drums --named

expect_exit 2 hits missing
grep -q 'no such file' err

if [ -w /dev/full ]; then
  expect_lost_output hits "$examples/song.drums"
  expect_lost_output chart "$examples/song.drums" --kit "$kit"
  expect_lost_output chart "$examples/song.drums" --kit "$kit" --named
  expect_lost_output --help
  expect_lost_output chart --help
  expect_lost_output hits --help

  # Whatever a command line prints, losing it is reported. This tries all those of up to 3 words.
  cp "$examples/song.drums" song
  cp "$kit" kit
  words='chart hits help --help -h --version --named -kkit song'
  for first in $words; do
    for second in '' $words; do
      for third in '' $words; do
        "$PROGRAM" $first $second $third > out 2> err || true
        if [ -s out ]; then expect_lost_output $first $second $third; fi
      done
    done
  done
fi

# A million bars.
printf 'pattern a\nkick |x|\nfill f from 1/2\ntom |xxx|\nplay (a x3 a+f) x250000\n' > long
expect_exit 0 chart long --kit "$kit"
grep -qx 'play (A x3 B) x250000' out
expect_same_hits long out
expect_named_chart 0 long
grep -qxF 'play (a x3 a+f) x250000  # bars 1-1000000' out
grep -qx 'fill f from 1/2  # 250000 times, first at bar 4' out

# Ten thousand different bars, each with the binary digits of its number against a triplet.
awk 'BEGIN {
  for (bar = 0; bar < 10000; bar++) {
    steps = ""
    for (bit = 0; bit < 16; bit++) steps = steps (int(bar / 2 ^ bit) % 2 ? "x" : ".")
    printf "snare |%s|\nride |xxx|\n\n", steps
  }
}' > varied
expect_exit 0 chart varied --kit "$kit"
grep -qx '# 10,000 bars, 10,000 different' out
expect_same_hits varied out

# Ten thousand sections, each with a pattern of two blocks and a fill of its own.
awk 'BEGIN {
  for (n = 1; n <= 10000; n++) {
    printf "pattern p%d\nride |xxx|\nthen\nkick |xx|\n", n
    printf "fill f%d from 1/%d\nsnare |xx.x|\nplay S%d: p%d+f%d\n", n, n + 1, n, n, n
  }
}' > sections
expect_named_chart 0 sections
grep -qxF 'play S10000: p10000+f10000  # bars 19999-20000' out

# One fill that keeps the hands going, on ten thousand grooves. It only clashes with the last.
awk 'BEGIN {
  print "fill f from 1/2 keep ride snare\ntom |xxx|"
  for (n = 1; n <= 10000; n++) {
    printf "pattern p%d\n%s |xx|\nplay p%d+f x100\n", n, n % 2 ? "ride" : "snare", n
  }
  print "pattern both\nride |xx|\nsnare |xx|\nplay both+f"
}' > keeping
expect_exit 1 chart keeping --kit "$kit"
grep -qx '# 1,000,001 bars, 3 different' out
expect_named_chart 1 keeping
grep -qx '# ! marks impossible moments in f' out
grep -q '^  # impossible at 1/2: .* in both+f$' out
test "$(grep -c '^  # limbs at 1/2: ' out)" = 2

# A row of a million bars, with and without a second row joined to its end.
awk 'BEGIN { printf "kick |"; for (bar = 0; bar < 1000000; bar++) printf "x.|" }' > wide
expect_exit 0 chart wide --kit "$kit"
grep -qx 'play A x1000000' out
echo ' snare |.x|' >> wide
expect_exit 2 chart wide --kit "$kit"
test ! -s out
grep -q 'wide:1: snare is an instrument' err
