#!/bin/sh
# An animation that repeats, or that runs for seconds, would be a clock. So would a field's caret.
clocks='infinite|iteration-count|<animate|<input|<textarea|(animation|transition).*([0-9]s|[0-9]{4}ms)'

grep -nE "$clocks" site/style.css site/src/*.stet site/src/views/*.css site/src/views/*.stet
[ $? -eq 1 ]
