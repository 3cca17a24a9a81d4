// The inductions behind `names_stay_whole` and `blanks_are_filled_once`.
part of pattern

// Could matching the pattern add this filling to those that came before?
spec fn can_add(pattern: Pattern, sentence: [Word], filling: Filling) -> Bool {
  any from: Progress {
    any to: Progress {
      leads(pattern, sentence, from, to)
        and to.fillings.has(filling)
        and not from.fillings.has(filling)
    }
  }
}

proof fn adds_only_whole_names(pattern: Pattern, sentence: [Word], filling: Filling) {
  claim if can_add(pattern, sentence, filling) { is_whole(filling, pattern, sentence) }

  if pattern is :sequence(parts) {
    some_part_adds(parts, parts.size, sentence, filling)
    prove every part in parts {
      if can_add(part, sentence, filling) { is_whole(filling, part, sentence) }
    } by {
      adds_only_whole_names(part, sentence, filling)
    }
  }

  if pattern is :choice(options) {
    prove every option in options {
      if can_add(option, sentence, filling) { is_whole(filling, option, sentence) }
    } by {
      adds_only_whole_names(option, sentence, filling)
    }
  }
}

proof fn some_part_adds(parts: [Pattern], count: Int, sentence: [Word], filling: Filling) {
  claim every from: Progress {
    every to: Progress {
      if lead_in_turn(parts, count, sentence, from, to) and to.fillings.has(filling) {
        from.fillings.has(filling) or any part in parts { can_add(part, sentence, filling) }
      }
    }
  }

  if count > 0 { some_part_adds(parts, count - 1, sentence, filling) }
}

// Does `to` keep the fillings of `from`, and add no two with one label?
spec fn adds_distinct(from: Progress, to: Progress) -> Bool {
  from.fillings.is_prefix_of(to.fillings) and every j in from.fillings.size..to.fillings.size {
    every i in from.fillings.size..j { to.fillings[i].label != to.fillings[j].label }
  }
}

proof fn adds_each_label_once(pattern: Pattern, sentence: [Word], from: Progress, to: Progress) {
  require leads(pattern, sentence, from, to), not repeats_a_blank(pattern)
  claim adds_distinct(from, to)
  claim every i in from.fillings.size..to.fillings.size { has_blank(pattern, to.fillings[i].label) }

  if pattern is :sequence(parts) {
    parts_add_each_label_once(parts, parts.size, sentence, from, to)
  }

  if pattern is :choice(options) {
    prove every option in options {
      if leads(option, sentence, from, to) {
        adds_distinct(from, to) and every i in from.fillings.size..to.fillings.size {
          has_blank(option, to.fillings[i].label)
        }
      }
    } by {
      adds_each_label_once(option, sentence, from, to)
    }
  }
}

proof fn parts_add_each_label_once(
  parts: List<Pattern>,
  count: Int,
  sentence: [Word],
  from: Progress,
  to: Progress,
) {
  require 0 <= count <= parts.size, lead_in_turn(parts, count, sentence, from, to)
  require not repeats_a_blank(:sequence(parts))
  claim adds_distinct(from, to)
  claim every i in from.fillings.size..to.fillings.size {
    any k in 0..count { has_blank(parts[k], to.fillings[i].label) }
  }

  if count == 0 { return }
  prove every middle: Progress {
    if lead_in_turn(parts, count - 1, sentence, from, middle)
        and leads(parts[count - 1], sentence, middle, to) {
      adds_distinct(from, to) and every i in from.fillings.size..to.fillings.size {
        any k in 0..count { has_blank(parts[k], to.fillings[i].label) }
      }
    }
  } by {
    parts_add_each_label_once(parts, count - 1, sentence, from, middle)
    adds_each_label_once(parts[count - 1], sentence, middle, to)
  }
}
