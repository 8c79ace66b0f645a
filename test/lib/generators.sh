# Each of these functions writes or edits the file `in`. Those that draw numbers take a seed as $1.
# Some also write the real counts in the file `truth`, and say so.
#
# The scripts' time limits were set for the very files that these seeds give. That's why there are
# two kinds of poll: `sex_age_poll` draws other people than `split_poll` does, and orders its lines
# differently. For a new test, use `split_poll`, which can have any shape.

# What the awk programs below have in common.
common='
function draw(n) { seed = seed * 16807 % 2147483647; return seed % n }

# The share that `count` is of `size`, in whole percents or in tenths of one, with halves up.
function percent(count, size) { return int((200 * count + size) / (2 * size)) }
function tenths(count, size,  t) { t = percent(10 * count, size); return int(t / 10) "." t % 10 }

# Prints a total of `count` parts, whose names have a number between `before` and `after`.
function total(before, count, after, whole,  i) {
  for (i = 0; i < count; i++) printf "%s%s%d%s", i ? " + " : "", before, i, after
  print " = " whole
}
'

# A poll of 1000 people, with ten questions of four answers, by sex and by age. The figure for the
# count called $2 is $3 too high. It writes `truth`.
sex_age_poll() {
  awk -v seed="$1" -v wrong="$2" -v off="$3" "$common"'
  function claim(name, size, base) {
    figure = percent(count[name], size) + (name == wrong ? off : 0)
    print name ": " figure "% of " base " half-up"
  }
  BEGIN {
    split("men women age0 age1 age2 age3", group)
    for (person = 0; person < 1000; person++) {
      count[sex = group[1 + draw(2)]]++
      count[age = group[3 + draw(4)]]++
      for (q = 0; q < 10; q++) {
        count[answer = "q" q "a" draw(7) % 4]++
        count[answer sex]++
        count[answer age]++
      }
    }
    for (name in count) print name, count[name] > "truth"
    for (g = 1; g <= 6; g++) claim(group[g], 1000, 1000)
    print "men + women = 1000"
    total("age", 4, "", 1000)
    for (q = 0; q < 10; q++) {
      for (a = 0; a < 4; a++) {
        claim(x = "q" q "a" a, 1000, 1000)
        for (g = 1; g <= 6; g++) claim(x group[g], count[group[g]], group[g])
        print x "men + " x "women = " x
        total(x "age", 4, "", x)
      }
      for (g = 0; g <= 6; g++) total("q" q "a", 4, group[g], g ? group[g] : 1000)
    }
  }' > in
}

# The true poll by sex and age, if its groups' sizes weren't published. It writes `truth`.
open_poll() {
  sex_age_poll "$1" none 0
  sed -E 's/^(men|women|age[0-3]): .*/\1: at most 1000/' in > edited
  mv edited in
}

# The true poll by sex and age, if it's taken to have been rounded by the mode $2. It writes
# `truth`.
poll_under() {
  sex_age_poll "$1" none 0
  { echo "rounding: $2"; sed 's/ half-up$//' in; } > edited
  mv edited in
}

# A poll of 1000 people whose questions have four answers, from the percentages on standard input.
# $1 lists how many groups each split has. Those groups' sizes come first. Then each question has
# its name, its answers' shares of everyone, and their shares of each group.
lay_out_poll() {
  awk -v splits="$1" "$common"'
  function claim(name, base) { print name ": " word[++at] "% of " base " half-up" }
  function answers(q, group, base,  a) {
    for (a = 0; a < 4; a++) claim(q " a" a group, base)
    total(q " a", 4, group, base)
  }
  { for (i = 1; i <= NF; i++) word[++words] = $i }
  END {
    n = split(splits, groups)
    for (b = 0; b < n; b++) {
      for (g = 0; g < groups[b + 1]; g++) claim("b" b " g" g, 1000)
      total("b" b " g", groups[b + 1], "", 1000)
    }
    while (at < words) {
      answers(q = word[++at], "", 1000)
      for (b = 0; b < n; b++) {
        for (g = 0; g < groups[b + 1]; g++) answers(q, " b" b " g" g, "b" b " g" g)
        for (a = 0; a < 4; a++) total(q " a" a " b" b " g", groups[b + 1], "", q " a" a)
      }
    }
  }' > in
}

# A true poll of $2 questions, with the splits $3, as for `lay_out_poll`.
split_poll() {
  awk -v seed="$1" -v questions="$2" -v splits="$3" "$common"'
  # Puts each person in one of `count` uneven groups of the split or question `of`.
  function assign(of, count,  g, sum, upto, person, ticket) {
    for (g = 0; g < count; g++) upto[g] = sum += 10 + draw(25)
    for (person = 0; person < 1000; person++) {
      ticket = draw(sum)
      for (g = 0; ticket >= upto[g]; g++);
      size[of, group[of, person] = g]++
    }
    for (g = 0; g < count; g++) print percent(size[of, g], 1000)
  }
  BEGIN {
    n = split(splits, groups)
    for (b = 1; b <= n; b++) assign(b, groups[b])
    for (q = 0; q < questions; q++) {
      print "q" q
      assign("q" q, 4)
      for (b = 1; b <= n; b++) {
        split("", cell)
        for (person = 0; person < 1000; person++) cell[group[b, person], group["q" q, person]]++
        for (g = 0; g < groups[b]; g++) {
          for (a = 0; a < 4; a++) print percent(cell[g, a], size[b, g])
        }
      }
    }
  }' | lay_out_poll "$3"
}

# Puts one figure in the file `in` off by up to five points, and prints its line's number. $2 says
# whether it's a group's `size`, an `answer` of everyone's or a group's own answer, its `cell`.
misprint() {
  awk -v seed="$1" -v kind="$2" "$common"'
  { text[NR] = $0 }
  /%/ && kind == (/^b/ ? "size" : / of 1000 / ? "answer" : "cell") { lines[count++] = NR }
  END {
    print wrong = lines[draw(count)]
    split(text[wrong], part, /: |%/)
    off = 1 + draw(5)
    text[wrong] = part[1] ": " part[2] + (draw(2) && part[2] >= off ? -off : off) "%" part[3]
    for (i = 1; i <= NR; i++) print text[i] > "edited"
  }' in
  mv edited in
}

# An election of $2 seats, whose sizes are `exact` or a `turnout`, as $3 says. Each has four
# parties' shares, and each party has a national total. The first party's is $4 too high. It writes
# `truth`.
election() {
  awk -v seed="$1" -v seats="$2" -v size="$3" -v off="$4" "$common"'
  BEGIN {
    print "rounding: half-up"
    for (s = 1; s <= seats; s++) {
      d = "d" s; n = 0; roll = 70000 + draw(10000)
      for (p = 0; p < 4; p++) n += v[p] = 2000 + draw(15000)
      print d ": " (size == "exact" ? "exactly " n : tenths(n, roll) "% of " roll)
      print d, n > "truth"
      for (p = 0; p < 4; p++) {
        print d "p" p, v[p] > "truth"
        print d "p" p ": " tenths(v[p], n) "% of " d
        all[p] += v[p]; sum[p] = sum[p] (s > 1 ? " + " : "") d "p" p
      }
      total(d "p", 4, "", d)
    }
    for (p = 0; p < 4; p++) print sum[p] " = " all[p] + (p ? 0 : off)
  }' > in
}

# A population in $2 regions, each with its share of it and its own percentage of yes. The national
# percentage is $3 too high.
regions() {
  awk -v seed="$1" -v k="$2" -v off="$3" "$common"'
  BEGIN {
    print "rounding: half-up"
    for (i = 1; i <= k; i++) {
      n += r[i] = 1000000 + draw(5000000)
      yes += y[i] = int(r[i] * (30 + draw(40)) / 100) + draw(10000)
    }
    for (i = 1; i <= k; i++) {
      print "r" i ": " percent(r[i], n) "% of " n "\ny" i ": " percent(y[i], r[i]) "% of r" i
      rs = rs (i > 1 ? " + " : "") "r" i; ys = ys (i > 1 ? " + " : "") "y" i
    }
    print rs " = " n "\n" ys " = yes\nyes: " percent(yes, n) + off "% of " n
  }' > in
}
