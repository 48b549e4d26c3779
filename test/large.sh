#!/bin/sh
# Runs the built program, $PROGRAM, on far more gears, teeth and layers than any real set has.
set -eu

# About 300,000 combinations.
{
  echo 'scale 100 teeth 100 mm'
  seq 200 299 | sed 's/^/ring /'
  seq 100 199 | sed "s/.*/wheel & holes $(seq -s ' ' 16 45)/"
} > many.txt
"$PROGRAM" many.txt $(seq 3 42) -o many.svg > out
[ "$(grep -c '^Layer ' out)" = 40 ]
[ "$(grep -c "class='card'" many.svg)" = 40 ]
"$PROGRAM" --ring 240 many.txt $(yes '8 10 12 16 20' | head -n 8) -o many.svg > out
[ "$(grep -c '^  1\. Leave ring 240 ' out)" = 39 ]
[ "$(grep -c "class='card'" many.svg)" = 40 ]

# The most teeth and the longest length.
cat > huge.txt <<END
scale 10000 teeth 100000 mm
ring 10000
wheel 9999 holes 49994.99 0.01
wheel 5000 holes 100
END
"$PROGRAM" huge.txt 10000 2 $(yes red | head -n 100) -o huge.svg > out
grep -qF 'roll 9,999 laps' out
[ "$(grep -c '^Layer ' out)" = 101 ]
[ "$(tail -n 1 huge.svg)" = '</svg>' ]

# Two like requests take turns at all 5,000 teeth across a petal, and none is used twice.
pens=$(yes red | head -n 2500)
"$PROGRAM" huge.txt 2 pointed $pens 2 $pens > out
sed -n 's/.* points at tooth \([0-9]*\).*/\1/p' out > teeth
{ seq 0 2 4998; seq 1 2 4999; } | cmp - teeth

# A chain of 100 requests, each with hundreds of combinations: far too many to try every way.
{
  echo 'scale 1 teeth 10 mm'
  seq 10 10 2000 | sed 's/^/ring /'
  seq 1 200 | sed 's/.*/wheel & holes 4 2/'
} > deep.txt
chain=$(yes '10 100000mm inside' | head -n 99)
"$PROGRAM" deep.txt $chain 10 -o deep.svg > out
[ "$(grep -c ', inside layer ' out)" = 99 ]
[ "$(grep -c "class='card'" deep.svg)" = 100 ]

# No one ring draws 10 petals at enough widths for that chain.
status=0
"$PROGRAM" deep.txt $chain 10 --ring 200 > out 2> err || status=$?
[ "$status" = 1 ]
grep -qF "10 petals can't go inside 10 on ring 200: " err
