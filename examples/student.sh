# A student's attempt at times_table.txt, with one slip of each kind.
echo "The table of ٧"
for i in 2 3 4 5 7 6; do echo "7 x $i = $((7 * i))"; done
echo "debug"
for i in 8 9 10; do echo "7 x $i = $((7 * i))"; done
echo "Dne"
