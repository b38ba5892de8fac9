#!/bin/sh
# An animation that repeats, or that runs for seconds, would be a clock. So would a field's caret.
clocks='infinite|iteration-count|<animate|<input|<textarea|(animation|transition).*([0-9]s|[0-9]{4}ms)'
clocks="$clocks|contenteditable|<progress|<marquee|<video"
# The shorthand gives a count of repeats as a bare number, and a variable could hide a long time.
clocks="$clocks|animation:[^;}]* [0-9.]+ *([ ,;}]|\$)|(animation|transition)[^;}]*var\("

# Only call.stet keeps time. A timer elsewhere could move a shape, which no test of text would see.
timers='sleep\(|set_timeout|set_interval|animation_frame|\.animate\('
# An animation can restart itself as it ends, and any event has the time.
timers="$timers|animationend|transitionend|time_stamp"

# A declaration may go over several lines, so each is also put on a line of its own.
find_clocks() {
  { printf '%s\n' "$1"; printf '%s' "$1" | tr '\n;{}' ' \n\n\n'; } | grep -E "$clocks"
}

status=0
for sample in 'animation: a 1s' 'animation: a 500ms 40;' 'transition: width var(--coin)' 'transition:
  width 15s'; do
  find_clocks "$sample" >/dev/null || { echo "The search misses: $sample"; status=1; }
done

for file in site/index.html site/style.css $(find site/src site/public -type f ! -name '*.tests'); do
  text=$(cat "$file") || exit 1
  # The phone book has a field for names. no_clock.tests checks that it's out of reach during a call.
  [ "$file" = site/src/views/callers.stet ] && text=$(printf '%s' "$text" | sed 's/<input//')
  find_clocks "$text" && { echo "That's in $file."; status=1; }
  [ "$file" != site/src/call.stet ] && grep -HnE "$timers" "$file" && status=1
done

exit $status
