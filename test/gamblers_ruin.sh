# A helper for the other scripts, which read it with `.`. It has no #! line, so it isn't run as a test.

# Takes a number n, and writes stages.csv and tickets.csv. The work stages s1 to sn cost 1 each, and
# lie between the endings s0 and s(n + 1). A million tickets each make one move, and as many go up as
# down, so this is the gambler's ruin: from stage i, the chance of winning is i / (n + 1), and the
# expected number of visits is i * (n + 1 - i).
write_gamblers_ruin() {
  awk -v n="$1" 'BEGIN {
    print "stage,kind,cost\ns0,ending,0\ns" (n + 1) ",ending,0"
    for (i = 1; i <= n; i++) print "s" i ",work,1"
  }' > stages.csv

  awk -v n="$1" 'BEGIN {
    print "ticket,stage"
    for (t = 0; t < 1000000; t++) {
      i = int(t / 2) % n + 1
      print t ",s" i "\n" t ",s" (t % 2 ? i + 1 : i - 1)
    }
  }' > tickets.csv
}
