// The induction behind `names_stay_whole`.
part of pattern

// Could matching the pattern add this filling to those that came before?
spec fn can_add(pattern: Pattern, sentence: [Word], filling: Filling) -> Bool {
  any from: Progress {
    any to: Progress {
      leads(pattern, sentence, from, to)
        and to.fillings.has(filling)
        and not from.fillings.has(filling)
    }
  }
}

proof fn adds_only_whole_names(pattern: Pattern, sentence: [Word], filling: Filling) {
  claim if can_add(pattern, sentence, filling) { is_whole(filling, pattern, sentence) }

  if pattern is :sequence(parts) {
    some_part_adds(parts, parts.size, sentence, filling)
    prove every part in parts {
      if can_add(part, sentence, filling) { is_whole(filling, part, sentence) }
    } by {
      adds_only_whole_names(part, sentence, filling)
    }
  }

  if pattern is :choice(options) {
    prove every option in options {
      if can_add(option, sentence, filling) { is_whole(filling, option, sentence) }
    } by {
      adds_only_whole_names(option, sentence, filling)
    }
  }
}

proof fn some_part_adds(parts: [Pattern], count: Int, sentence: [Word], filling: Filling) {
  claim every from: Progress {
    every to: Progress {
      if lead_in_turn(parts, count, sentence, from, to) and to.fillings.has(filling) {
        from.fillings.has(filling) or any part in parts { can_add(part, sentence, filling) }
      }
    }
  }

  if count > 0 { some_part_adds(parts, count - 1, sentence, filling) }
}
