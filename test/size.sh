#!/bin/sh
# Runs the built program on far more copy than a paper prints in a day, and on long stories that
# would take hours if any search went back over the same text.
set -eu
examples=$(dirname "$0")/../examples

repeat() { awk -v count="$1" '{ text = text $0 "\n" } END { while (count--) printf "%s###\n", text }' "$2"; }

repeat 20000 "$examples/copy.txt" > copy
repeat 20000 "$examples/printed.txt" > expected
code=0
"$PROGRAM" --style "$examples/courier.style" copy > out 2> err || code=$?
[ "$code" = 1 ]
cmp expected out
[ "$(wc -l < err)" -eq 20000 ]

# Sets one long story, given a scrap, a line of the sheet and how often the scrap is repeated.
check_long() {
  awk -v scrap="$1" -v count="$3" 'BEGIN { while (count--) printf "%s", scrap }' > long
  echo "$2" > sheet
  code=0
  timeout 60 "$PROGRAM" --style sheet --wrapped --column 1000000000 long > out 2> err || code=$?
  if [ "$code" -gt 1 ]; then echo "repeating $1 under $2 ended with code $code"; exit 1; fi
  tr -cd 'A-Za-z0-9' < long > letters
  tr -cd 'A-Za-z0-9' < out | cmp letters -
}

for scrap in 'a-' 'a.' '1-' '1.1-' "a'" 'a@' '<!--' '<a x="' '<a x="<a" ' '"a '"'b " '1" ' \
  'Mr. ' "x.com/='" '\n' '"a\n' '\302\240 ' '\357\273\277@a=[' \
  '1,' 'a1' 'a&' '<a x=""' '<!-- x="' '<a\nb ' '<!a\n' '<a:\\' 'x.com/<wbr>' \
  'a<i>' '1<i>' 'a\357\273\277' 'a<wbr>.' 'a<wbr>@' '1<0x00E9>' \
  '<script>' '<style>a</style ' '<script\na ' '<style></style>' '<script></script x="' \
  ' a\n  a\n' 'a "a\n"' '<b>###</b>' '<b>###</b>\n' '<!-- ###\n' \
  '<a:=' '<a:=<1>' '<a:=\n<b:=>' '<a:<0x1>' '<a:\\<a:<0x1>' \
  '<!DOCTYPE [' '<!DOCTYPE [<?' '<!DOCTYPE ["' '<!DOCTYPE [<!--' '<!DOCTYPE a>' \
  '1"-' '1" x ' "'12 1/2 " '@a:<P>'; do
  check_long "$scrap" 'dashes = as-typed' 500000
done

for dashes in spaced closed; do
  for scrap in 'a--' 'a -- ' ')\342\200\224' ' <i>' '\302\240 --' 'a<i> -- </i>' 'x.com/a) -- ' \
    'May-' 'May - ' '1 - ' '$1 m - $2, ' 'a --\n' '1 - 2 pm - ' 'May 8 - 6-' 'May 8, 2027-' \
    ' -1--' 'a/s--' ")'s--" '&#1;s--' '<0x00E9>s--'; do
    check_long "$scrap" "dashes = $dashes" 200000
  done
done

for scrap in "'\"" "\" '" "\"'a' \" " "'<i>\"<b>"; do
  check_long "$scrap" 'quotes = thin' 200000
done
