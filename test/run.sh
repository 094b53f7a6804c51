#!/bin/sh
# Runs the built program, $PROGRAM, on the examples in README.md.
set -eu

cp "$(dirname "$0")/../examples/ferry.md" .
cat > expected <<'END'
ferry.md:3:1: scene 1: past tense, not first person
ferry.md:10:5: tense: 3 sentences in the present tense, in a scene told in the past
    steps (10:5), tilts (10:28), scatter (11:1)
ferry.md:13:32: quote: this quotation is never closed
    "Is it far? she asked.
ferry.md:19:1: scene 2: present tense, first person
ferry.md:22:1: person: 3 sentences without the narrator, in a scene told in the first person
    Mara (22:1), wonders (22:6), She (22:35), She (22:57), feels (22:61)
END

code=0
"$PROGRAM" ferry.md > out || code=$?
diff expected out
[ "$code" = 1 ]

# Up to its first slip, the chapter is clean.
head -n 8 ferry.md | "$PROGRAM" - > out
echo '-:3:1: scene 1: past tense, not first person' | diff - out

# A marked flashback isn't reported, and the frame around it is held to what's agreed.
cp "$(dirname "$0")/../examples/flashback.md" .
cat > expected <<'END'
flashback.md:1:1: scene 1: present tense, first person
flashback.md:1:3: tense: 3 sentences in the present tense, where the past was agreed
    wake (1:3), fill (1:17), pour (9:3)
END

"$PROGRAM" --tense present --person first flashback.md > out
head -n 1 expected | diff - out

code=0
"$PROGRAM" --tense past flashback.md > out || code=$?
diff expected out
[ "$code" = 1 ]

# Comments aren't checked or cited.
cp "$(dirname "$0")/../examples/comments.md" .
cat > expected <<'END'
comments.md:1:1: scene 1: past tense, not first person
comments.md:5:13: quote: this quotation is never closed
    "Is it far? she asked.
END

code=0
"$PROGRAM" comments.md > out || code=$?
diff expected out
[ "$code" = 1 ]

# Several chapters are held to what the circle has agreed.
cat > expected <<'END'
comments.md:1:1: scene 1: past tense, not first person
comments.md:5:13: quote: this quotation is never closed
    "Is it far? she asked.
flashback.md:1:1: scene 1: present tense, first person
flashback.md:1:1: person: 6 sentences in the first person, where the third was agreed
    I (1:1), I (1:15), I (5:1), I (5:33), I (5:52), I (9:1)
flashback.md:1:3: tense: 3 sentences in the present tense, where the past was agreed
    wake (1:3), fill (1:17), pour (9:3)
END

code=0
"$PROGRAM" --tense past --person third comments.md flashback.md > out || code=$?
diff expected out
[ "$code" = 1 ]

# A report that can't be written is trouble, whatever it would have said.
if [ -w /dev/full ]; then
  code=0
  "$PROGRAM" ferry.md > /dev/full 2> err || code=$?
  [ "$code" = 2 ]
  grep -q '^slips: output was lost' err
fi
