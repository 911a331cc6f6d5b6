#!/bin/sh
# However the output is named, it gets just what a plain file does, and the report is still printed.
set -eu

examples=$(dirname "$0")/../examples
python3 "$examples/make_tones.py" tones
ln -s /dev/stdout stdout-link
mkfifo named-pipe

play() { "$PROGRAM" $command "$examples/hymn.txt" tones -o "$1"; }

# Each of these leaves the output in the file `got`, and prints the report.
to_redirected_stdout() { play /dev/stdout > got; }
to_piped_stdout() { play /dev/stdout | cat > got; }
to_stdout_by_number() { play /dev/fd/1 | cat > got; }
to_link_to_stdout() { play stdout-link | cat > got; }
to_stdout_by_its_file() { play got > got; }
to_open_file() { play /dev/fd/3 3> got; }
to_open_pipe() { { play /dev/fd/3 3>&1 >&4 | cat > got; } 4>&1; }  # As with -o >(command).
to_named_pipe() {
  timeout 60 cat named-pipe > got &
  play named-pipe
  wait
}

failed=0
for command in render stagger 'stagger --midi'; do
  play wanted > wanted-report 2>&1
  for way in to_redirected_stdout to_piped_stdout to_stdout_by_number to_link_to_stdout \
    to_stdout_by_its_file to_open_file to_open_pipe to_named_pipe; do
    rm -f got
    $way > report 2>&1
    cmp -s got wanted || { echo "$command $way: wrong output"; failed=1; }
    cmp -s report wanted-report || { echo "$command $way: wrong report: $(cat report)"; failed=1; }
  done
done

# A score goes to standard output, and its report to standard error.
echo '0 11.4 C3 G3' > chord.txt
"$PROGRAM" stagger chord.txt tones --drag 0 --pace 0.3 -o /dev/stdout > got 2> report
printf '%s\n' '# start length key' '0.000 7.400 C3' '0.000 8.000 G3' '7.700 3.700 C3' \
  '8.300 3.100 G3' | diff - got
test "$(head -n 1 report)" = '2 releases suggested:'

exit $failed
