#!/bin/sh
# Runs every whole program in README.md, just as it's printed there.
set -e
. test/enter-project.sh
count=0

# Runs the next block of code that has a main, and leaves its output in the file `printed`.
run_next_program() {
  count=$((count + 1))
  awk -v wanted=$count '
    /^```/ { if (block ~ /fn main\(/ && ++found == wanted) printf "%s", block; block = ""; next }
    { block = block $0 "\n" }
  ' "$package/README.md" > src/main.stet
  stet run src/main.stet > printed
}

# A plain heap promises no order.
run_next_program
sort -o printed printed
diff - printed <<'END'
closing the button
closing the window
END

run_next_program
diff - printed <<'END'
closing the writer
closing the file
closing the log
END

run_next_program
diff - printed <<'END'
closing the job
that group is done
closing the writer
closing the file
closing the log
a flush failed
END

if [ "$(grep -c 'fn main(' "$package/README.md")" -ne $count ]; then
  echo "README.md has a program that this script doesn't run."
  exit 1
fi
