# Draws a whole room's sheet of `count` exercises. The grade goes round 1 to 9, every 30 lines.
#
#     awk -v count=300000 -f test/room.awk > tmp/room.txt

# This has its own generator, and draws once in a statement, so that every awk prints one sheet.
function draw(low, high) {
  seed = seed * 48271 % 2147483647
  return low + seed % (high - low + 1)
}

function one_of(choices,  list, size) {
  size = split(choices, list, ",")
  return list[draw(1, size)]
}

# Draws what each capital in the form stands for.
function fill(form,  text, at, c) {
  for (at = 1; at <= length(form); at++) {
    c = substr(form, at, 1)
    if (c == "N") c = draw(1, 12)
    else if (c == "D") c = draw(2, 9)
    else if (c == "S") c = one_of("+,-")
    else if (c == "C") c = one_of(",2,3,4,5,6,7,8,9")
    else if (c == "M") c = fill(one_of("Cx^D,Cx^D,Cy^D,Cx^D y^D,Ca^D b^D"))
    text = text c
  }
  return text
}

function sum(size, forms,  text) {
  text = fill(one_of(forms))
  while (--size) {
    text = text one_of(" + , + , - ")
    text = text fill(one_of(forms))
  }
  return text
}

function arithmetic(grade,  size, bracket, at, sign, text) {
  size = draw(3, 5)
  bracket = draw(1, size - 1)
  for (at = 1; at <= size; at++) {
    if (at > 1) sign = one_of(grade < 3 ? " + , + , - " : " + , - , × , × , ÷ ")
    text = text sign (at == bracket ? "(" : "")
    text = text draw(1, sign ~ /×|÷/ ? 12 : grade == 1 ? 20 : 100) (at == bracket + 1 ? ")" : "")
  }
  return text
}

function exercise(grade,  text, more, forms) {
  if (grade <= 3) return arithmetic(grade)
  if (grade == 4) {
    text = "N/" draw(2, 12)
    return sum(draw(3, 4), text "," text "," text ",D")
  }
  if (grade == 5) {
    text = fill(one_of("N/D,N/D,D.N"))
    for (more = draw(1, 3); more; more--) {
      text = text one_of(" + , + , + , - , × , ÷ ")
      text = text fill(one_of("N/D,N/D,D.N"))
    }
    return text
  }
  if (grade == 6) {
    forms = one_of("Cx;Cx;N,Cx;Cy;Cx;N,Ca;Cb;Cc;N")
    gsub(";", ",", forms)
    return sum(draw(4, 12), forms)
  }
  if (grade == 7) {
    forms = "D(Cx S N),Cx S N,D(x S N) S N,x/D S N,(Cx S N)/D"
    text = fill(one_of(forms))
    return text " = " fill(one_of(forms))
  }
  if (grade == 8) return fill(one_of("M * M,M/(M),(M * M)/(M),(M)^2 * M"))
  return fill(one_of("(Cx S N)(Cx S N),(Cx S N)(Cx S N),(Cx S N)^2,(Cx S N)^3"))
}

BEGIN {
  if (!seed) seed = 1
  for (n = 0; n < count; n++) {
    grade = int(n / 30) % 9 + 1
    if (n % 30 == 0) print "grade " grade
    print exercise(grade)
  }
}
