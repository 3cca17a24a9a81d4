import ./outcomes { accepts, complaint }
import ./phrases

test "a part can be used before its line, and in other parts" {
  file =
    "on: <ask> on <Lamp>\n<ask> = [<polite>] turn\n<polite> = please | kindly\n<lamp> = it | all"
  expect accepts(file, each("turn on it", "kindly turn on all"))
  expect not accepts(file, each("all", "please", "please on it"))
}

test "a part is defined once" {
  expect complaint("on: <a>") == "1: <a> isn't defined"
  expect complaint("\n<a> = <b>") == "2: <b> isn't defined"
  expect complaint("<a> = x\n<A> = y") == "2: <a> is already defined on line 1"
  expect complaint("<a> x") == "1: expected `=`"
  expect complaint("on: <a | b>") == "1: expected `>`"
}

test "a pattern that refers to itself is rejected, even if no phrase uses it" {
  expect complaint("<more> = very [<more>]") == "1: <more> refers to itself: <more> -> <more>"
  expect complaint("<z> = <a>\n<a> = x <b>\n<b> = y | (<c>)\n<c> = <a>\non: <z>")
    == "2: <a> refers to itself: <a> -> <b> -> <c> -> <a>"
}

test "a blank that refers to itself is rejected" {
  expect complaint(`{a} = x | {a}`) == `1: {a} refers to itself: {a} -> {a}`
  expect complaint("\{a} = \{b}\n\{b} = x | \{a}") == `1: {a} refers to itself: {a} -> {b} -> {a}`
}

test "of all the ways that three parts can use each other, just those with a loop are rejected" {
  for bits in 0..512 {
    uses = List.filled_by(3, i => List.filled_by(3, j => ((bits >> (3 * i + j)) & 1) == 1))
    var file = "", has_loop = false
    for i in 0..3 {
      file.add("\n<p{i}> = word")
      for j in 0..3 {
        if not uses[i][j] { continue }
        file.add(" [<p{j}>]")
        if uses[j][i] or [0, 1, 2].any(k => uses[j][k] and uses[k][i]) { has_loop = true }
      }
    }

    if has_loop {
      expect phrases.parse(file) fails BadLine { problem: :refers_to_itself(_), .. }
    } else {
      expect phrases.parse(file).is_empty()
    }
  }
}

test "a long chain is accepted, and once it's closed, the whole loop is shown" {
  symbols = List.filled_by(200, i => "s{i}")
  is_blank = each(true, false)
  spelled = symbols.map(label => if is_blank { "\{{label}}" } else { "<{label}>" })
  chain = List.filled_by(199, i => "{spelled[i]} = {spelled[i + 1]}\n").join("")
  expect accepts("{chain}{spelled[199]} = hall\ngo: go {spelled[0]}", "go hall")
  expect complaint("{chain}{spelled[199]} = hall | {spelled[7]}")
    == "8: {spelled[7]} refers to itself: {spelled[7..].join(" -> ")} -> {spelled[7]}"
}
