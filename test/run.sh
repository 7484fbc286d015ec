#!/bin/sh
set -eu
# Tests the output and exit codes of the built program, $PROGRAM. It runs in an empty folder.

cat > survey.json <<'END'
{"header_rows": 2, "questions": [{"id": "q", "header": ["Use", "What?"], "kind": "multiple",
  "choices": {"io": "In, out"}, "write_in": true}]}
END
printf 'Use\r\nWhat?\r\n"In, out,  mine,\r\ntoo "\r\n""\r\n' > Q1.csv
{
  echo 'quarter,respondent,question,status,choice,label,write_in,cell,splits'
  echo 'Q1,3,q,answered,io,"In, out",,,'
  printf 'Q1,3,q,answered,,," mine,\r\ntoo ",,\n'
  echo 'Q1,4,q,skipped,,,,,'
} > expected
"$PROGRAM" answers survey.json Q1.csv > out
diff expected out

code=0
"$PROGRAM" answers survey.json missing.csv 2> err || code=$?
[ "$code" = 2 ]
grep -q 'no such file or folder' err

if [ -w /dev/full ]; then
  code=0
  "$PROGRAM" answers survey.json Q1.csv > /dev/full 2> err || code=$?
  [ "$code" = 3 ]
  grep -q 'the output is incomplete' err
fi

"$PROGRAM" --help > out
grep -q usage out
